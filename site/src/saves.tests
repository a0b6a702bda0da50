// Saves that are damaged, or that the first version wrote. repeats.tests has one with a repeat.
import json
import test_tabs { css }
import ./helpers {
  draw_heart, erase_marks, first_save, go_to, notebook_row, open_party, open_save, outcome_lines,
  overwrite_save, records, save_in, serve, standing,
}
import ./rules/game { secret_of }
import ./rules/season { Season }
import ./words { couple_names }

with test_tabs

test "a damaged save gives way to a new season" {
  tab = open_party(:harvest)
  overwrite_save(tab, (save_in(tab) else "").replace("[0,1,", "[1,1,"))
  tab.reload()
  expect tab.texts(css("h2")) == ["Supper at the Vicarage Party 1 of 6"]
}

test "a player whose save can't be read is told so, and its text is kept" {
  damaged = each(first_save[..200], first_save.replace("harvest", "wake"))
  tab = open_save(damaged, address: each("/", "/?party=hunt&invitation=1"))
  notice = "Your saved games couldn’t be read, so this is a new season."
  expect tab.is_visible(notice)
  serve(tab)
  expect tab.stored(:local, "season.unread") == damaged
  tab.reload()
  expect not tab.is_visible(notice)
}

// Only seeds and seatings are saved, so a change to the rules could alter the reports of a game
// that's under way.
test "a season that the first version saved has the same reports and records" {
  tab = open_save(first_save)
  expect standing(tab) == ["1", "6", "216"]
  expect tab.texts(css(".diary .said")) == ["1 couple", "2 couples", "1 couple"]
  expect tab.is_visible("Strike up the band") and notebook_row(tab, 0) == "X.........x."
  go_to(tab, "Supper at the Vicarage")
  expect outcome_lines(tab)[0] == "It took 2 dinners, 4 under par, with the butler’s help."
  expect records(tab) == ("Par 6 · Best 2", 3) and records(tab, :harvest).0 == "Par 6 · Under way"
}

test "a game that the first version saved has had no hints" {
  tab = open_save(first_save)
  erase_marks(tab)
  season = json.decode<Season>(first_save)
  for couple in secret_of(:harvest, season.current.seed).couples {
    draw_heart(tab, couple_names(couple))
  }

  tab.click("Strike up the band")
  expect tab.is_visible("It took 1 dinner, 5 under par, without the butler.")
}
