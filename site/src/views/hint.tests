// Asking for hints and following them. What they cost is in cost_of_help.tests.
import json
import test_tabs { BrowserTab, css, open_tab, wait }
import ../helpers {
  abandon, ask, dance, draw_heart, go_to, hint_lines, maud_at_two, notebook_row, open_party,
  open_save, records, serve, serve_three_dinners, serve_two_dinners, swap, take_step,
}
import ../rules/dinner { reports_for }
import ../rules/evening { Evening }
import ../rules/game { secret_of }
import ../rules/party { Party }
import ../rules/season { Season }

with test_tabs

const nothing_more = "Nothing more follows from these reports."
const enough = "Your notebook is enough."
const only_guesses = "The outlined marks are only guesses."
const prudence_at_two = "Dinner 2 Prudence: 1 couple Basil Dev Edith Leela"

test "there's no hint before a dinner, or while the butler is present" {
  tab = open_party()
  expect tab.is_disabled("Hint")
  serve(tab)
  expect ask(tab) == [nothing_more]
  tab.click("Ring for the butler")
  expect hint_lines(tab) == [] and tab.is_disabled("Hint")
  tab.click("That will be all")
  expect hint_lines(tab) == [] and ask(tab) == [nothing_more]
}

test "a step is shown, then told, then pencilled in, until nothing more follows" {
  set_time_limit(120s)
  tab = open_party()
  serve_two_dinners(tab)
  expect ask(tab) == ["Look at Ada.", maud_at_two] and tab.texts(css("tr.hinted th")) == ["Ada"]
  expect not tab.is_visible("Pencil it in")
  tab.click("Tell me")
  expect hint_lines(tab) == ["Look at Ada.", maud_at_two, "Ada’s sweetheart is Greta or Hugo."]
  expect notebook_row(tab, 0) == ".XXX........"
  tab.click("Pencil it in")
  expect notebook_row(tab, 0) == "xXXXxx..xxxx" and tab.count(css("tr.hinted")) == 0

  expect take_step(tab) == ["Look at Clara.", maud_at_two, "Clara’s sweetheart is Greta or Hugo."]
  for name in ["Greta", "Hugo"] {
    expect take_step(tab) == ["Look at {name}.", enough, "{name}’s sweetheart is Ada or Clara."]
  }

  for name in ["Felix", "Iris", "Jasper", "Kit"] {
    expect take_step(tab) == ["Look at {name}.", prudence_at_two, "{name} is unattached."]
  }

  expect ask(tab) == [nothing_more] and notebook_row(tab, 10)[10] == 'h'
}

test "a heart that can't be right is lit, and is rubbed out" {
  tab = open_party()
  serve_two_dinners(tab)
  tab.click("Basil and Edith")
  draw_heart(tab, "Basil and Iris")
  expect ask(tab)
    == ["Your heart for Basil and Iris can’t be right.", maud_at_two, prudence_at_two, only_guesses]
  expect tab.count(css(".mistake")) == 2
    and tab.count(css("#square-1-8.mistake, #square-8-1.mistake")) == 2
  tab.click("Rub it out")
  expect notebook_row(tab, 1) == "X.XXx......." and tab.count(css(".mistake")) == 0
  tab.click("Basil and Edith")
  tab.click("Basil and Edith")
  expect ask(tab) == ["Look at Ada.", maud_at_two]
}

test "a ring comes before a cross, and each is named" {
  tab = open_party()
  serve_two_dinners(tab)
  tab.click("Felix unattached")
  draw_heart(tab, "Hugo unattached")
  expect ask(tab) == ["Your ring for Hugo can’t be right.", maud_at_two]
  tab.click("Rub it out")
  expect ask(tab)
    == ["Your cross for Felix being unattached can’t be right.", maud_at_two, prudence_at_two]
}

test "a guess is outlined and never rested on, whether it's true or false" {
  tab = open_party()
  serve_two_dinners(tab)
  (loved, column) = each(("Hugo", 7), ("Greta", 6))
  draw_heart(tab, "Ada and {loved}")
  expect ask(tab) == ["Look at Ada.", maud_at_two, only_guesses]
  expect tab.count(css(".guess")) == 2
    and tab.count(css("#square-0-{column}.guess, #square-{column}-0.guess")) == 2
  expect tab.attribute("Ada and {loved}", "aria-description")
    == "you think so, but it’s only a guess"
  expect take_step(tab).last() == "Ada’s sweetheart is Greta or Hugo."
  expect notebook_row(tab, 0)[column] == 'h' and tab.count(css(".guess")) == 0
  expect ask(tab) == ["Look at Clara.", maud_at_two, only_guesses]
}

test "hints complete the notebook, and cost nothing but the Unaided record" {
  set_time_limit(120s)
  tab = open_party()
  serve_three_dinners(tab)
  expect take_step(tab) == ["Look at Ada.", maud_at_two, "Ada’s sweetheart is Greta or Hugo."]
  expect take_step(tab) == [
    "Look at Ada.",
    "Dinner 3 Prudence: 2 couples Clara Edith Hugo Leela",
    "Ada’s sweetheart is Greta.",
  ]
  for name in ["Basil", "Clara", "Dev", "Edith", "Felix", "Iris", "Jasper", "Kit"] {
    expect take_step(tab)[0] == "Look at {name}."
  }

  expect ask(tab) == ["Your notebook is complete."]
  dance(tab)
  expect tab.is_visible("It took 3 dinners, 3 under par, with hints.")
  expect tab.attribute(css(".outcome .bouquet"), "aria-label") == "3 of 3 roses"
  expect not tab.is_visible("Hint") and hint_lines(tab) == []
  expect records(tab) == ("Par 6 · Best 3", 3)
}

test "hints leave the offer to undo a shuffle, and a mark in another tab closes one" {
  tab = open_party()
  serve_two_dinners(tab)
  tab.click("Shuffle")
  _ = take_step(tab)
  tab.click("Hint")
  tab.click("Undo shuffle")
  expect hint_lines(tab) == ["Look at Clara.", maud_at_two]
  open_tab("/").click("Basil and Edith")
  expect hint_lines(tab) == []
}

test "Odile's reports give hints too" {
  tab = open_party(:riviera, 3)
  serve(tab)
  odile = "Dinner 1 Odile: Even Edith Felix Greta Hugo"
  choices = "sweetheart is Ada, Basil, Clara, Dev, Iris, Jasper, Kit or Leela."
  expect take_step(tab)
    == ["Look at Edith.", "Dinner 1 Maud: 1 couple Ada Basil Clara Dev", odile, "Edith’s {choices}"]
  for name in ["Felix", "Greta"] {
    expect take_step(tab) == ["Look at {name}.", odile, "{name}’s {choices}"]
  }

  expect ask(tab) == [nothing_more]
}

type Ending = mark | dinner | butler | dance | other_party | fresh_start

test "a hint closes for good when the marks, dinners or game change, or at the butler or the dance" {
  set_time_limit(5m)
  tab = open_party()
  serve_two_dinners(tab)
  tab.click("Shuffle")
  expect ask(tab) == ["Look at Ada.", maud_at_two]
  mover = if each(false, true) { open_tab("/") } else { tab }
  match each(Ending.all) {
    :mark => for _ in 0..3 { mover.click("Basil and Edith") }
    :dinner => serve(mover)
    :butler => for button in ["Ring for the butler", "That will be all"] { mover.click(button) }
    :dance => dance(mover)
    :other_party => for title in ["Regatta Week", "Supper at the Vicarage"] { go_to(mover, title) }
    :fresh_start => abandon(mover)
  }

  expect hint_lines(tab) == [] and tab.count(css("tr.hinted")) == 0
}

test "a hint stays as it is through swaps, shuffles, the floor and another hint, in any tab" {
  set_time_limit(120s)
  tab = open_party()
  serve_two_dinners(tab)
  for button in ["Hint", "Tell me"] { tab.click(button) }

  mover = if each(false, true) { open_tab("/") } else { tab }
  swap(mover, "Ada", "Kit")
  for button in ["Shuffle", "Hint", "To the dance"] { mover.click(button) }

  swap(mover, "Ada", "Kit")
  expect hint_lines(tab) == ["Look at Ada.", maud_at_two, "Ada’s sweetheart is Greta or Hugo."]
}

test "hints can be taken and closed with the keyboard alone" {
  tab = open_party()
  serve_two_dinners(tab)

  // The region is there beforehand, or a screen reader wouldn't announce what comes into it.
  expect tab.count(css(".hint [role=status]")) == 1
  tab.focus("Hint")
  for key in ["enter", "tab", "enter"] { tab.press(key) }

  expect tab.is_focused("Pencil it in")
  tab.press("enter")
  expect tab.is_focused("Hint") and notebook_row(tab, 0) == "xXXXxx..xxxx"
  for keys in [["escape"][..], ["tab", "escape"], ["tab", "tab", "enter"]] {
    tab.press("enter")
    expect hint_lines(tab) == ["Look at Clara.", maud_at_two]
    for key in keys { tab.press(key) }

    expect hint_lines(tab) == [] and tab.is_focused("Hint")
  }
}

// Ten dinners at which every table has a couple, so that nothing is in ink and the most pairings
// have to be sifted.
fn hard_game(party: Party) -> BrowserTab {
  var evening = Evening(party, 1), luck = 0
  secret = secret_of(party, 1)
  while evening.served.size < 10 {
    evening.shuffle(luck)
    luck += 1
    if not reports_for(party.tables(), evening.seating, secret).has(:exactly(0)) { evening.serve() }
  }

  open_save(json.encode(Season(evening)))
}

test "a hint after ten dinners fits a phone, and its buttons are in view in a low window" {
  set_time_limit(120s)
  tab = hard_game(each(Party.regatta, Party.masquerade))
  (width, height) = each((320, 568), (1100, 600))
  tab.resize(width, height)
  tab.click("Hint")
  for button in ["Tell me", "Pencil it in"] {
    box = tab.bounding_box(button)
    expect 0.0 <= box.y and box.y + box.height <= F64(height)
    expect not tab.overflows_horizontally(css("html"))
      and not tab.overflows_horizontally(css(".hint"))
    expect tab.is_visible(css(".hint li:first-child .teller"))
    tab.click(button)
    wait(1s)
  }
}
