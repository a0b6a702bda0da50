// Two tabs that share a game, and one that has missed the other's moves.
import test_tabs { BrowserTab, css, open_tab, wait }
import ./helpers {
  company_of, dance, dinners_in_diary, figure, finish, mark_vicarage_couples, notebook_row,
  open_party, open_save, overwrite_save, save_in, serve, serve_two_dinners, standing, swap,
}

with test_tabs

// Saves what `steps` do in another tab, as if this one were frozen and missed it. Returns the save.
fn behind_the_back_of(tab: BrowserTab, steps: fn(BrowserTab)) -> Text? {
  other = open_save(save_in(tab), browser: "other")
  steps(other)
  saved = save_in(other)
  overwrite_save(tab, saved, is_heard: false)
  saved
}

test "two tabs play one game between them" {
  first = open_party()
  second = open_tab("/")
  second.click(figure("Dev"))
  swap(first, "Ada", "Kit")
  serve(first)
  swap(second, "Basil", "Greta")
  serve(second)
  expect company_of(first, "Maud") == "CDGK" and dinners_in_diary(first) == 2
}

test "the eraser spares a party that another tab went to while it was asking" {
  tab = open_party(:regatta)
  tab.click("Ada and Kit")
  tab.visit("/?party=vicarage&invitation=1")
  tab.click("Ada and Dev")
  tab.click("Erase my marks")
  other = open_party(:regatta)
  tab.click("Erase")
  expect notebook_row(other, 0) == "..........x."
}

test "a tab that's behind doesn't serve dinner at a party that it isn't showing" {
  tab = open_party()
  saved = behind_the_back_of(tab, other => other.visit("/?party=hunt&invitation=1"))
  serve(tab)
  expect save_in(tab) == saved
  expect tab.is_visible("That wasn’t done, since the game had moved on in another tab.")

  // Now it has caught up.
  expect tab.texts(css("h2")) == ["The Hunt Ball Party 5 of 6"]
  serve(tab)
  expect dinners_in_diary(tab) == 1
}

test "a tab that's behind doesn't dance with a line-up that it isn't showing" {
  tab = open_party()
  serve(tab)
  tab.click("To the dance")
  saved = behind_the_back_of(tab, other => swap(other, "Ada", "Kit"))
  tab.click("Strike up the band")
  expect save_in(tab) == saved
}

test "a tab that hasn't heard of a lost dance can't dance again and win" {
  stale = open_party()
  other = open_tab("/?party=vicarage&invitation=1", browser: "other")
  for tab in [stale, other] { serve(tab) }

  mark_vicarage_couples(stale)
  stale.click("To the dance")
  dance(other)
  overwrite_save(stale, save_in(other), is_heard: false)
  stale.click("Strike up the band")
  expect stale.is_visible("The aunts are disappointed.")
  expect save_in(stale) == save_in(other)
}

test "a tab that's behind doesn't start over on dinners that it hasn't heard of" {
  tab = open_party()
  saved = behind_the_back_of(tab, serve_two_dinners)
  tab.click("Start over")
  expect save_in(tab) == saved
  expect standing(tab) == ["2", "6", "10"]
}

test "sharing from a tab that's behind doesn't undo the other tab's dinners" {
  tab = open_party()
  saved = behind_the_back_of(tab, serve_two_dinners)
  tab.click("Share")
  expect save_in(tab) == saved
}

test "a tab that's behind doesn't undo a shuffle over the other tab's swap" {
  tab = open_party()
  tab.click("Shuffle")
  saved = behind_the_back_of(tab, other => swap(other, "Ada", "Kit"))
  tab.click(each("Undo shuffle", "Shuffle", "Share"))
  expect save_in(tab) == saved and not tab.is_visible("Undo shuffle")
}

test "a tab that's behind neither gives a hint nor follows one" {
  tab = open_party()
  serve_two_dinners(tab)
  is_open = each(false, true)
  if is_open {
    for button in ["Hint", "Tell me"] { tab.click(button) }
  }

  saved = behind_the_back_of(tab, other => other.click("Basil and Edith"))
  tab.click(if is_open { "Pencil it in" } else { "Hint" })
  expect save_in(tab) == saved and not tab.is_visible("Look at Ada.")
  tab.click("Hint")
  expect tab.is_visible("Look at Ada.")
}

test "a tab that's behind doesn't dance unaided after a hint that it hasn't heard of" {
  tab = open_party()
  serve(tab)
  mark_vicarage_couples(tab)
  tab.click("To the dance")
  saved = behind_the_back_of(tab, other => other.click("Hint"))
  tab.click("Strike up the band")
  expect save_in(tab) == saved
  tab.click("Strike up the band")
  expect tab.is_visible("It took 1 dinner, 5 under par, with hints.")
}

test "a tab that's behind doesn't try again in a game that the other tab has left or tried again" {
  set_time_limit(120s)
  tab = open_party()
  serve(tab)
  finish(tab)
  plays_again = each(false, true)
  saved = behind_the_back_of(tab, other => {
    wait(1s)
    other.click(if plays_again { "Play again" } else { "Try again from here, dinner 1" })
    other.click("Shuffle")
    serve(other)
    dance(other)
  })

  tab.click("Try again from here, dinner 1")
  expect save_in(tab) == saved
  expect tab.is_visible("That wasn’t done, since the game had moved on in another tab.")
}

test "a tab that can't save isn't taken to be behind" {
  tab = open_party()
  tab.set_storage_full(true)
  serve_two_dinners(tab)
  expect standing(tab) == ["2", "6", "10"]
}
