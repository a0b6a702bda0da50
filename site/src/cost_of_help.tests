// A hint or the butler costs the Unaided record, and the note beside each button says so.
import test_tabs { BrowserTab, css, open_tab }
import ./helpers {
  ask, dance, draw_heart, erase_marks, finish, hint_lines, lose_and_play_again,
  mark_vicarage_couples, maud_at_two, open_party, open_save, records, save_in, serve,
  serve_three_dinners, serve_two_dinners,
}
import ./rules/game { secret_of }
import ./words { couple_names }

with test_tabs

const warning = "costs no dinners or roses, but this game then can’t set an Unaided record."
const no_cost = "Help costs nothing in practice."

// The note that shows beside a button, and that a screen reader hears with it.
fn note_for(tab: BrowserTab, button: Str) -> Text {
  id = tab.attribute(button, "aria-describedby") else return ""
  tab.texts(css("#{id}")).join(" ")
}

test "a hint's cost is given beside its button" {
  tab = open_party()
  expect tab.attribute("Hint", "aria-describedby") == "hint-cost"
  expect note_for(tab, "Hint") == "A hint {warning}"
}

test "the butler says that he costs the Unaided record, and in practice neither note does" {
  set_time_limit(120s)
  tab = open_party()
  expect note_for(tab, "Ring for the butler").contains(warning)
  for button in ["Ring for the butler", "That will be all"] { tab.click(button) }

  serve_two_dinners(tab)
  finish(tab)
  expect tab.is_visible("It took 2 dinners, 4 under par, with the butler’s help.")
  expect records(tab) == ("Par 6 · Best 2", 3)
  tab.click("Try again from here, dinner 2")
  expect note_for(tab, "Hint") == no_cost
  expect note_for(tab, "Ring for the butler")
    == "Stuck? Hobbs can work out all that follows from the reports so far. {no_cost}"

  tab.click("Ring for the butler")
  expect note_for(tab, "That will be all").ends_with(no_cost)
}

fn wins_unaided(tab: BrowserTab) -> Bool {
  if tab.is_visible("To the dance") { tab.click("To the dance") }
  tab.click("Strike up the band")
  expect tab.is_visible("Every couple danced together!")
  records(tab).0.contains("Unaided")
}

// It finds the buttons on the page, and their costs by playing, so a new kind of help is covered.
test "a button in the notebook warns of the Unaided record just when pressing it would cost that" {
  set_time_limit(120s)
  tab = open_party()
  if each(false, true) {
    lose_and_play_again(tab)
    tab.visit("/?party=vicarage&invitation=1")
  }

  serve_two_dinners(tab)
  if each(false, true) { tab.click("To the dance") }
  buttons = tab.texts(css(".notebook button:not(.square, .icon)"))
  notes = buttons.map(button => note_for(tab, button))
  saved = save_in(tab)
  has_record_to_lose = wins_unaided(tab)
  expect buttons.size >= 2
  for at, button in buttons {
    helped = open_save(saved, browser: button)
    helped.click(button)
    expect notes[at].contains("Unaided") == (has_record_to_lose and not wins_unaided(helped))
    expect notes[at].contains(no_cost) == not has_record_to_lose
  }
}

test "a win is no unaided record if the butler was called, even for a moment" {
  tab = open_party()
  tab.click("Ring for the butler")
  tab.click("That will be all")
  serve_two_dinners(tab)
  mark_vicarage_couples(tab)
  dance(tab)
  expect records(tab) == ("Par 6 · Best 2", 3)
}

test "a hint is remembered after erasing and a reload" {
  tab = open_party()
  serve_three_dinners(tab)
  tab.click("Ada and Greta")
  said = ask(tab)
  expect said.size == 3
    and said[..2] == ["Your cross for Ada and Greta can’t be right.", maud_at_two]
  expect said[2].starts_with("Dinner 3 Maud") or said[2].starts_with("Dinner 3 Prudence")
  erase_marks(tab)
  expect hint_lines(tab) == []
  tab.reload()
  mark_vicarage_couples(tab)
  dance(tab)
  expect tab.is_visible("It took 3 dinners, 3 under par, with hints.")
}

test "even a hint that says nothing counts, in every tab, and only for its own game" {
  set_time_limit(120s)
  tab = open_party()
  serve(tab)
  other = open_tab("/")
  expect ask(other) == ["Nothing more follows from these reports."]
  expect hint_lines(tab) == []
  rings = each(false, true)
  mark_vicarage_couples(tab)
  if rings { tab.click("Ring for the butler") }
  dance(tab)
  expect tab.is_visible(
    "It took 1 dinner, 5 under par, {if rings { "with the butler’s help" } else { "with hints" }}."
  )

  tab.visit("/?party=vicarage&invitation=2")
  tab.click("Accept")
  serve(tab)
  for couple in secret_of(:vicarage, 2).couples { draw_heart(tab, couple_names(couple)) }

  dance(tab)
  expect tab.is_visible("It took 1 dinner, 5 under par, without the butler.")
}
