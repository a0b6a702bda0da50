// Hearts that are drawn on the dance floor, by hand or from a hint, and taking one back.
import random
import test_tabs { BrowserTab, css, open_tab }
import ./cast { name_of }
import ./helpers {
  ask, dances_with, draw_heart, erase_marks, figure, go_to, notebook_row, open_party, records,
  save_in, serve, serve_three_dinners, serve_two_dinners, swap, take_step,
}
import ./rules/pairing { guest_count, guests }

with test_tabs

// Where each guest stands.
fn places(tab: BrowserTab) -> List<Text> {
  guests.map(guest => tab.attribute(figure(name_of(guest)), "style") else panic("it has no place"))
}

// The line-up would win, and one more press makes a heart for Ada and Iris.
fn open_floor_with_a_cross() -> BrowserTab {
  tab = open_party()
  serve_two_dinners(tab)
  tab.click("Ada and Iris")
  tab.click("To the dance")
  tab
}

test "a heart that's drawn on the dance floor brings its couple together" {
  tab = open_party()
  serve(tab)
  tab.click("To the dance")
  draw_heart(tab, "Ada and Kit")
  expect dances_with(tab, "Kit", "Ada")
}

test "on the floor, a heart that's pencilled in brings its couple together" {
  tab = open_party()
  serve_three_dinners(tab)
  tab.click("To the dance")
  swap(tab, "Greta", "Kit")
  _ = take_step(tab)
  expect dances_with(tab, "Ada", "Kit")
  _ = take_step(tab)
  expect dances_with(tab, "Ada", "Greta")
}

test "rubbing out a cross on the floor leaves a winning line-up as it was" {
  set_time_limit(120s)
  tab = open_floor_with_a_cross()
  before = places(tab)
  expect dances_with(tab, "Ada", "Greta") and dances_with(tab, "Iris", "Jasper")
  tab.click("Ada and Iris")
  expect notebook_row(tab, 0) == "-XXX----h---" and places(tab) != before
  expect dances_with(tab, "Ada", "Iris") and dances_with(tab, "Greta", "Jasper")
  tab.click(each("Ada and Iris", "Iris and Ada"))
  expect notebook_row(tab, 0) == ".XXX........" and places(tab) == before
  tab.click("Strike up the band")
  expect tab.is_visible("It took 2 dinners, 4 under par, without the butler.")
  expect records(tab) == ("Par 6 · Best 2 · Unaided 2", 3)
}

test "a heart that's pressed away after a swap moves nobody" {
  tab = open_floor_with_a_cross()
  tab.click("Ada and Iris")
  swap(tab, "Basil", "Kit")
  tab.click("Ada and Iris")
  for (one, other) in [("Ada", "Iris"), ("Greta", "Jasper"), ("Basil", "Felix"), ("Dev", "Kit")] {
    expect dances_with(tab, one, other)
  }
}

test "a heart that's pressed away after another heart moves nobody" {
  tab = open_floor_with_a_cross()
  tab.click("Ada and Iris")
  draw_heart(tab, "Greta and Jasper")
  tab.click("Ada and Iris")
  expect dances_with(tab, "Ada", "Iris") and dances_with(tab, "Greta", "Jasper")
}

// A third of the hearts are kept, so that later ones are drawn among others.
test "whatever the line-up and the square, a heart that's pressed straight away leaves no trace" {
  set_time_limit(5m)
  var rng = random.new(each(0..3))
  tab = open_party(:regatta)
  serve(tab)
  for button in ["Shuffle", "To the dance"] { tab.click(button) }

  for _ in 0..20 {
    (row, column) = (rng.below(guest_count), rng.below(guest_count))
    squares = [css("#square-{row}-{column}"), css("#square-{column}-{row}")]
    if tab.attribute(squares[0], "data-mark") != "blank" { continue }
    before = (places(tab), save_in(tab))
    for _ in 0..2 { tab.click(squares[rng.below(2)]) }

    expect row == column or dances_with(tab, name_of(row), name_of(column))
    if rng.below(3) == 0 { continue }
    tab.click(squares[rng.below(2)])
    expect (places(tab), save_in(tab)) == before
  }
}

test "a heart from a hint can be pressed straight away too" {
  set_time_limit(120s)
  tab = open_party()
  serve_three_dinners(tab)
  tab.click("To the dance")
  swap(tab, "Greta", "Kit")
  before = places(tab)
  for _ in 0..2 { _ = take_step(tab) }

  expect dances_with(tab, "Ada", "Greta")
  tab.click("Greta and Ada")
  expect places(tab) == before
}

test "what doesn't change the game doesn't stop a heart from being taken back" {
  set_time_limit(120s)
  tab = open_floor_with_a_cross()
  before = places(tab)
  tab.click("Ada and Iris")
  _ = open_party()
  for button in ["Erase my marks", "Cancel", "Share"] { tab.click(button) }

  tab.press_in("Ada and Kit", "enter")
  swap(tab, "Kit", "Kit")
  tab.click(figure("Dev"))
  tab.click("Ada and Iris")
  expect places(tab) == before
}

type Change = swaps | marks | hint | butler | dinner | other_party

test "after any change to the game, in any tab and even if it's reversed, the heart moves nobody" {
  set_time_limit(120s)
  tab = open_floor_with_a_cross()
  tab.click("Ada and Iris")
  with_heart = places(tab)
  mover = if each(false, true) { open_tab("/") } else { tab }
  match each(Change.all) {
    :swaps => for _ in 0..2 { swap(mover, "Basil", "Kit") }
    :marks => for _ in 0..3 { mover.click("Basil and Kit") }
    :hint => mover.click("Hint")
    :butler => for button in ["Ring for the butler", "That will be all"] { mover.click(button) }
    :dinner => for button in ["Back to dinner", "To the dance"] { mover.click(button) }
    :other_party => for title in ["Regatta Week", "Supper at the Vicarage"] { go_to(mover, title) }
  }

  tab.click("Ada and Iris")
  expect notebook_row(tab, 0) == ".XXX........" and places(tab) == with_heart
}

type Removal = after_a_reload | in_another_tab | by_erasing

test "a heart that goes after a reload, in another tab or by erasing moves nobody" {
  set_time_limit(120s)
  tab = open_party()
  serve_two_dinners(tab)
  tab.click("To the dance")
  draw_heart(tab, "Ada and Iris")
  match each(Removal.all) {
    :after_a_reload => {
      tab.reload()
      tab.click("Ada and Iris")
    }
    :in_another_tab => open_tab("/").click("Ada and Iris")
    :by_erasing => erase_marks(tab)
  }

  expect notebook_row(tab, 0) == ".XXX........"
  expect dances_with(tab, "Ada", "Iris") and dances_with(tab, "Greta", "Jasper")
}

test "a game's second hint doesn't stop a heart from being taken back, but Rub it out moves nobody" {
  set_time_limit(120s)
  tab = open_party()
  serve_two_dinners(tab)
  for button in ["To the dance", "Hint", "Close the hint"] { tab.click(button) }

  draw_heart(tab, "Ada and Iris")
  expect ask(tab)[0] == "Your heart for Ada and Iris can’t be right."
  (button, partner) = each(("Rub it out", "Iris"), ("Ada and Iris", "Greta"))
  tab.click(button)
  expect notebook_row(tab, 0) == ".XXX........" and dances_with(tab, "Ada", partner)
}
