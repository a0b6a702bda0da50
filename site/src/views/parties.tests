// Going from party to party, the records that Parties shows, and starting over.
import test_tabs { css }
import ../helpers {
  company_of, dance, dinners_in_diary, figure, go_to, mark_vicarage_couples, notebook_row,
  open_party, picked, records, save_in, serve, serve_two_dinners, standing, swap,
}

with test_tabs

test "a party that's left half played is found as it was" {
  tab = open_party()
  serve(tab)
  tab.click("Ada and Kit")
  tab.click(figure("Ada"))
  go_to(tab, "Regatta Week")
  expect standing(tab) == ["0", "7", "51,975"]
  expect tab.count(css(".aunt")) == 4 and company_of(tab, "Tabitha") == "JKL"
  expect picked(tab) == []
  go_to(tab, "Supper at the Vicarage")
  expect standing(tab) == ["1", "6", "5,472"]
  expect notebook_row(tab, 0) == ".XXX......x."
}

test "a win is recorded, and leads to the next party" {
  tab = open_party()
  serve_two_dinners(tab)
  mark_vicarage_couples(tab)
  dance(tab)
  tab.click("Next party")
  expect tab.texts(css("h2")) == ["The Harvest Home Party 2 of 6"]
  serve(tab)
  expect records(tab) == ("Par 6 · Best 2 · Unaided 2", 3)
  expect records(tab, :harvest).0 == "Par 6 · Under way" and records(tab, :regatta).0 == "Par 7"
}

test "a loss isn't recorded, and the party can be played again" {
  tab = open_party()
  serve(tab)
  dance(tab)
  expect not tab.is_visible("Next party")
  tab.click("Play again")
  expect standing(tab) == ["0", "6", "13,860"]
  expect records(tab) == ("Par 6", 0)
}

test "starting over asks first, once a dinner has been served" {
  tab = open_party()
  serve(tab)
  tab.click("Start over")
  tab.click("Cancel")
  expect dinners_in_diary(tab) == 1
  tab.click("Start over")
  tab.click(css("dialog button", text: "Start over"))
  expect dinners_in_diary(tab) == 0
}

test "starting over asks before the first dinner too, if anything would be lost" {
  tab = open_party()
  tab.click("Start over")
  expect tab.count(css("dialog")) == 0
  if each(false, true) { tab.click("Ada and Kit") } else { swap(tab, "Ada", "Kit") }
  saved = save_in(tab)
  tab.click("Start over")
  tab.click("Cancel")
  expect save_in(tab) == saved
}
