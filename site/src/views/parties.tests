import json
import test_tabs { css, open_tab }
import ../helpers {
  company_of, dance, dinners_in_diary, draw_heart, erase_marks, figure, first_save, go_to,
  mark_vicarage_couples, notebook_row, open_party, open_save, outcome_lines, overwrite_save, picked,
  records, save_in, serve, serve_two_dinners, standing, swap,
}
import ../rules/game { secret_of }
import ../rules/season { Season }
import ../words { couple_names }

with test_tabs

test "a party that's left half played is found as it was" {
  tab = open_party()
  serve(tab)
  tab.click("Ada and Kit")
  tab.click(figure("Ada"))
  go_to(tab, "Regatta Week")
  expect standing(tab) == ["0", "7", "51,975"]
  expect tab.count(css(".aunt")) == 4 and company_of(tab, "Tabitha") == "JKL"
  expect picked(tab) == []
  go_to(tab, "Supper at the Vicarage")
  expect standing(tab) == ["1", "6", "5,472"]
  expect notebook_row(tab, 0) == ".XXX......x."
}

test "a win is recorded, and leads to the next party" {
  tab = open_party()
  serve_two_dinners(tab)
  mark_vicarage_couples(tab)
  dance(tab)
  tab.click("Next party")
  expect tab.texts(css("h2")) == ["The Harvest Home Party 2 of 6"]
  serve(tab)
  expect records(tab) == ("Par 6 · Best 2 · Unaided 2", 3)
  expect records(tab, :harvest).0 == "Par 6 · Under way" and records(tab, :regatta).0 == "Par 7"
}

test "a win is no unaided record if the butler was called, even for a moment" {
  tab = open_party()
  tab.click("Ring for the butler")
  tab.click("That will be all")
  serve_two_dinners(tab)
  mark_vicarage_couples(tab)
  dance(tab)
  expect records(tab) == ("Par 6 · Best 2", 3)
}

test "a tab that hasn't heard of a lost dance can't dance again and win" {
  stale = open_party()
  other = open_tab("/?party=vicarage&invitation=1", browser: "other")
  for tab in [stale, other] { serve(tab) }

  mark_vicarage_couples(stale)
  stale.click("To the dance")
  dance(other)
  overwrite_save(stale, save_in(other), is_heard: false)
  stale.click("Strike up the band")
  expect stale.is_visible("The aunts are disappointed.")
  expect save_in(stale) == save_in(other)
}

test "a loss isn't recorded, and the party can be played again" {
  tab = open_party()
  serve(tab)
  dance(tab)
  expect not tab.is_visible("Next party")
  tab.click("Play again")
  expect standing(tab) == ["0", "6", "13,860"]
  expect records(tab) == ("Par 6", 0)
}

test "starting over asks first, once a dinner has been served" {
  tab = open_party()
  serve(tab)
  tab.click("Start over")
  tab.click("Cancel")
  expect dinners_in_diary(tab) == 1
  tab.click("Start over")
  tab.click(css("dialog button", text: "Start over"))
  expect dinners_in_diary(tab) == 0
}

test "starting over asks before the first dinner too, if anything would be lost" {
  tab = open_party()
  tab.click("Start over")
  expect tab.count(css("dialog")) == 0
  if each(false, true) { tab.click("Ada and Kit") } else { swap(tab, "Ada", "Kit") }
  saved = save_in(tab)
  tab.click("Start over")
  tab.click("Cancel")
  expect save_in(tab) == saved
}

test "two tabs play one game between them" {
  first = open_party()
  second = open_tab("/")
  second.click(figure("Dev"))
  swap(first, "Ada", "Kit")
  serve(first)
  swap(second, "Basil", "Greta")
  serve(second)
  expect company_of(first, "Maud") == "CDGK" and dinners_in_diary(first) == 2
}

test "a damaged save gives way to a new season" {
  tab = open_party(:harvest)
  overwrite_save(tab, (save_in(tab) else "").replace("[0,1,", "[1,1,"))
  tab.reload()
  expect tab.texts(css("h2")) == ["Supper at the Vicarage Party 1 of 6"]
}

test "a player whose save can't be read is told so, and its text is kept" {
  damaged = each(first_save[..200], first_save.replace("harvest", "wake"))
  tab = open_save(damaged, address: each("/", "/?party=hunt&invitation=1"))
  notice = "Your saved games couldn’t be read, so this is a new season."
  expect tab.is_visible(notice)
  serve(tab)
  expect tab.stored(:local, "season.unread") == damaged
  tab.reload()
  expect not tab.is_visible(notice)
}

// Only seeds and seatings are saved, so a change to the rules could alter the reports of a game
// that's under way.
test "a season that the first version saved has the same reports and records" {
  tab = open_save(first_save)
  expect standing(tab) == ["1", "6", "216"]
  expect tab.texts(css(".diary .said")) == ["1 couple", "2 couples", "1 couple"]
  expect tab.is_visible("Strike up the band") and notebook_row(tab, 0) == "X.........x."
  go_to(tab, "Supper at the Vicarage")
  expect outcome_lines(tab)[0] == "It took 2 dinners, 4 under par, with the butler’s help."
  expect records(tab) == ("Par 6 · Best 2", 3) and records(tab, :harvest).0 == "Par 6 · Under way"
}

test "a game that the first version saved has had no hints" {
  tab = open_save(first_save)
  erase_marks(tab)
  season = json.decode<Season>(first_save)
  for couple in secret_of(:harvest, season.current.seed).couples {
    draw_heart(tab, couple_names(couple))
  }

  tab.click("Strike up the band")
  expect tab.is_visible("It took 1 dinner, 5 under par, without the butler.")
}
