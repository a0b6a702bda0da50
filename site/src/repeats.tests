import test_tabs { BrowserTab, css }
import ./helpers {
  bubbles, dinners_in_diary, finish, open_party, open_save, prompt_in, scores, serve, standing,
  swap,
}

with test_tabs

const first_four: List<Text> = ["Ada", "Basil", "Clara", "Dev"]
const middle_four: List<Text> = ["Edith", "Felix", "Greta", "Hugo"]
const last_four: List<Text> = ["Iris", "Jasper", "Kit", "Leela"]

fn exchange(tab: BrowserTab, company: [Text], other: [Text]) {
  for at, name in company { swap(tab, name, other[at]) }
}

fn expect_repeat_of(tab: BrowserTab, dinner: Int) {
  expect tab.is_disabled(css("button", showing: "Serve dinner"))
  expect prompt_in(tab)
    == "The aunts reported on these tables at dinner {dinner}. Swap guests for the next."
}

test "the same dinner can't be served twice, even with the chairs changed round" {
  tab = open_party()
  tab.double_click("Serve dinner 1")
  expect dinners_in_diary(tab) == 1
  swap(tab, "Ada", "Basil")
  expect tab.is_disabled("Serve dinner 2")
  swap(tab, "Ada", "Edith")
  expect not tab.is_disabled("Serve dinner 2")
}

test "the same companies under other aunts can't be served" {
  tab = open_party()
  serve(tab)
  exchange(tab, first_four, middle_four)
  expect_repeat_of(tab, 1)
  expect tab.texts(css(".aunt:has(.bubble) .name")) == ["Aunt Winifred"]
  swap(tab, "Ada", "Iris")
  expect prompt_in(tab) == "Pick two guests to swap them, or serve dinner."
  tab.click("Serve dinner 2")
  expect dinners_in_diary(tab) == 2
}

test "the prompt names the dinner that had these tables" {
  tab = open_party()
  serve(tab)
  expect_repeat_of(tab, 1)
  swap(tab, "Ada", "Iris")
  serve(tab)
  expect_repeat_of(tab, 2)
  swap(tab, "Ada", "Iris")
  expect_repeat_of(tab, 1)
}

test "an exchange of tables is served if it changes Odile's company" {
  tab = open_party(:riviera, 7)
  serve(tab)
  expect bubbles(tab) == ["No couples", "Even", "No couples"]
  expect standing(tab) == ["1", "6", "1,800"]
  exchange(tab, first_four, middle_four)
  serve(tab)
  expect bubbles(tab) == ["No couples", "Even", "No couples"]
  expect standing(tab) == ["2", "6", "1,728"]
}

test "an exchange of tables is refused if Odile keeps her company" {
  tab = open_party(:riviera, 7)
  serve(tab)
  exchange(tab, first_four, last_four)
  expect_repeat_of(tab, 1)
}

// An earlier version served this second dinner, which only exchanges Maud's and Prudence's guests.
const save_with_a_repeat: Str = embed "old_saves/save_with_a_repeat.json"

test "a saved game keeps a repeat that it was served, and the prompt names the latest" {
  set_time_limit(120s)
  tab = open_save(save_with_a_repeat)
  expect tab.texts(css(".diary .said"))
    == ["No couples", "1 couple", "No couples", "1 couple", "No couples", "No couples"]
  expect_repeat_of(tab, 2)
  finish(tab)
  expect tab.texts(css(".narrowing")) == ["13,860 → 1,920 possible", "1,920 → 1,920 possible"]
  expect scores(tab) == ["100", "0"]
}

test "trying again keeps an older save's repeat, but doesn't serve one again" {
  set_time_limit(120s)
  tab = open_save(save_with_a_repeat)
  tab.click("Shuffle")
  serve(tab)
  for dinner in [3, 2] {
    finish(tab)
    tab.click("Try again from here, dinner {dinner}")
    expect standing(tab) == ["{dinner - 1}", "6", "1,920"]
  }

  expect_repeat_of(tab, 1)
}
