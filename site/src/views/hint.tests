import test_tabs { BrowserTab, css, open_tab, wait }
import ../helpers {
  dance, draw_heart, mark_vicarage_couples, notebook_row, open_party, serve, serve_three_dinners,
  serve_two_dinners,
}

with test_tabs

const nothing_more = "Nothing more follows from these reports."
const enough = "Your notebook is enough."
const only_guesses = "The outlined marks are only guesses."
const maud_at_two = "Dinner 2 Maud: 2 couples Ada Clara Greta Hugo"
const prudence_at_two = "Dinner 2 Prudence: 1 couple Basil Dev Edith Leela"

// Each of the hint's sentences and reports, in order.
fn hint_lines(tab: BrowserTab) -> List<Text> {
  tab.texts(css(".hint [role=status] > p, .hint [role=status] li"))
}

fn ask(tab: BrowserTab) -> List<Text> {
  tab.click("Hint")
  hint_lines(tab)
}

// Returns all that the step said.
fn take_step(tab: BrowserTab) -> List<Text> {
  tab.click("Hint")
  tab.click("Tell me")
  said = hint_lines(tab)
  tab.click("Pencil it in")
  expect hint_lines(tab) == []
  said
}

test "there's no hint before a dinner, or while the butler is present" {
  tab = open_party()
  expect tab.is_disabled("Hint")
  serve(tab)
  expect ask(tab) == [nothing_more]
  tab.click("Ring for the butler")
  expect hint_lines(tab) == [] and tab.is_disabled("Hint")
  tab.click("That will be all")
  expect hint_lines(tab) == [] and ask(tab) == [nothing_more]
}

test "a step is shown, then told, then pencilled in, until nothing more follows" {
  set_time_limit(120s)
  tab = open_party()
  serve_two_dinners(tab)
  expect ask(tab) == ["Look at Ada.", maud_at_two] and tab.texts(css("tr.hinted th")) == ["Ada"]
  expect not tab.is_visible("Pencil it in")
  tab.click("Tell me")
  expect hint_lines(tab) == ["Look at Ada.", maud_at_two, "Ada’s sweetheart is Greta or Hugo."]
  expect notebook_row(tab, 0) == ".XXX........"
  tab.click("Pencil it in")
  expect notebook_row(tab, 0) == "xXXXxx..xxxx" and tab.count(css("tr.hinted")) == 0

  expect take_step(tab) == ["Look at Clara.", maud_at_two, "Clara’s sweetheart is Greta or Hugo."]
  for name in ["Greta", "Hugo"] {
    expect take_step(tab) == ["Look at {name}.", enough, "{name}’s sweetheart is Ada or Clara."]
  }

  for name in ["Felix", "Iris", "Jasper", "Kit"] {
    expect take_step(tab) == ["Look at {name}.", prudence_at_two, "{name} is unattached."]
  }

  expect ask(tab) == [nothing_more] and notebook_row(tab, 10)[10] == 'h'
}

test "a heart that can't be right is lit, and is rubbed out" {
  tab = open_party()
  serve_two_dinners(tab)
  tab.click("Basil and Edith")
  draw_heart(tab, "Basil and Iris")
  expect ask(tab)
    == ["Your heart for Basil and Iris can’t be right.", maud_at_two, prudence_at_two, only_guesses]
  expect tab.count(css(".mistake")) == 2
    and tab.count(css("#square-1-8.mistake, #square-8-1.mistake")) == 2
  tab.click("Rub it out")
  expect notebook_row(tab, 1) == "X.XXx......." and tab.count(css(".mistake")) == 0
  tab.click("Basil and Edith")
  tab.click("Basil and Edith")
  expect ask(tab) == ["Look at Ada.", maud_at_two]
}

test "a ring comes before a cross, and each is named" {
  tab = open_party()
  serve_two_dinners(tab)
  tab.click("Felix unattached")
  draw_heart(tab, "Hugo unattached")
  expect ask(tab) == ["Your ring for Hugo can’t be right.", maud_at_two]
  tab.click("Rub it out")
  expect ask(tab)
    == ["Your cross for Felix being unattached can’t be right.", maud_at_two, prudence_at_two]
}

test "a guess is outlined and never rested on, whether it's true or false" {
  tab = open_party()
  serve_two_dinners(tab)
  (loved, column) = each(("Hugo", 7), ("Greta", 6))
  draw_heart(tab, "Ada and {loved}")
  expect ask(tab) == ["Look at Ada.", maud_at_two, only_guesses]
  expect tab.count(css(".guess")) == 2
    and tab.count(css("#square-0-{column}.guess, #square-{column}-0.guess")) == 2
  expect tab.attribute("Ada and {loved}", "aria-description")
    == "you think so, but it’s only a guess"
  expect take_step(tab).last() == "Ada’s sweetheart is Greta or Hugo."
  expect notebook_row(tab, 0)[column] == 'h' and tab.count(css(".guess")) == 0
  expect ask(tab) == ["Look at Clara.", maud_at_two, only_guesses]
}

test "hints complete the notebook, and cost nothing but the Unaided record" {
  set_time_limit(120s)
  tab = open_party()
  serve_three_dinners(tab)
  expect take_step(tab) == ["Look at Ada.", maud_at_two, "Ada’s sweetheart is Greta or Hugo."]
  expect take_step(tab) == [
    "Look at Ada.",
    "Dinner 3 Prudence: 2 couples Clara Edith Hugo Leela",
    "Ada’s sweetheart is Greta.",
  ]
  for name in ["Basil", "Clara", "Dev", "Edith", "Felix", "Iris", "Jasper", "Kit"] {
    expect take_step(tab)[0] == "Look at {name}."
  }

  expect ask(tab) == ["Your notebook is complete."]
  dance(tab)
  expect tab.is_visible("It took 3 dinners, 3 under par, with hints.")
  expect tab.attribute(css(".outcome .bouquet"), "aria-label") == "3 of 3 roses"
  expect not tab.is_visible("Hint") and hint_lines(tab) == []
  tab.click("Parties")
  expect tab.texts(css(".progress"))[0] == "Par 6 · Best 3"
}

test "a hint is remembered after erasing and a reload" {
  tab = open_party()
  serve_three_dinners(tab)
  tab.click("Ada and Greta")
  said = ask(tab)
  expect said.size == 3
    and said[..2] == ["Your cross for Ada and Greta can’t be right.", maud_at_two]
  expect said[2].starts_with("Dinner 3 Maud") or said[2].starts_with("Dinner 3 Prudence")
  tab.click("Erase my marks")
  tab.click("Erase")
  expect hint_lines(tab) == []
  tab.reload()
  mark_vicarage_couples(tab)
  dance(tab)
  expect tab.is_visible("It took 3 dinners, 3 under par, with hints.")
}

test "hints leave the offer to undo a shuffle, and a mark in another tab closes one" {
  tab = open_party()
  serve_two_dinners(tab)
  tab.click("Shuffle")
  _ = take_step(tab)
  tab.click("Hint")
  tab.click("Undo shuffle")
  expect hint_lines(tab) == ["Look at Clara.", maud_at_two]
  open_tab("/").click("Basil and Edith")
  expect hint_lines(tab) == []
}

test "Odile's reports give hints too" {
  tab = open_party(:riviera, 3)
  serve(tab)
  odile = "Dinner 1 Odile: Even Edith Felix Greta Hugo"
  choices = "sweetheart is Ada, Basil, Clara, Dev, Iris, Jasper, Kit or Leela."
  expect take_step(tab)
    == ["Look at Edith.", "Dinner 1 Maud: 1 couple Ada Basil Clara Dev", odile, "Edith’s {choices}"]
  for name in ["Felix", "Greta"] {
    expect take_step(tab) == ["Look at {name}.", odile, "{name}’s {choices}"]
  }

  expect ask(tab) == [nothing_more]
}
