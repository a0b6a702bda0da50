// Shuffle, and the offer to undo it.
import test_tabs { BrowserTab, css, open_tab, wait }
import ./helpers {
  abandon, company_of, dances_with, dinners_in_diary, figure, go_to, hint_lines, notebook_row,
  open_party, picked, save_in, serve, serve_two_dinners, swap,
}

with test_tabs

const undo = "Undo shuffle"

test "a shuffle moves the guests, and forgets who was picked" {
  tab = open_tab("/")
  tab.click(figure("Ada"))
  tab.click("Shuffle")
  expect company_of(tab, "Maud") != "ABCD" and company_of(tab, "Maud").size == 4
  expect picked(tab) == []
}

test "Undo shuffle brings back the chairs from before several shuffles, once" {
  tab = open_party()
  swap(tab, "Basil", "Greta")
  planned = save_in(tab)
  expect not tab.is_visible(undo)
  for _ in 0..2 { tab.click("Shuffle") }

  expect company_of(tab, "Maud") != "ACDG"
  tab.click(undo)
  expect company_of(tab, "Maud") == "ACDG" and not tab.is_visible(undo)
  expect save_in(tab) == planned
}

test "a shuffle that follows a swap is undone only as far as that swap" {
  tab = open_party()
  tab.click("Shuffle")
  swap(tab, "Basil", "Greta")
  planned = save_in(tab)
  tab.click("Shuffle")
  tab.click(undo)
  expect save_in(tab) == planned
}

type Ending = swap | dinner | dance | other_party | fresh_start

test "the offer ends for good with a swap, a dinner, the dance or a change of game, in any tab" {
  set_time_limit(120s)
  tab = open_party()
  tab.click("Shuffle")
  serve(tab)
  tab.click("Shuffle")
  mover = if each(false, true) { open_tab("/") } else { tab }
  expect tab.is_visible(undo)
  match each(Ending.all) {
    :swap => for _ in 0..2 {
      swap(mover, "Ada", "Kit")
      expect not tab.is_visible(undo)
    }
    :dinner => serve(mover)
    :dance => for button in ["To the dance", "Back to dinner"] { mover.click(button) }
    :other_party => for title in ["Regatta Week", "Supper at the Vicarage"] { go_to(mover, title) }
    :fresh_start => abandon(mover)
  }

  expect tab.is_visible("Shuffle") and not tab.is_visible(undo)
}

test "the offer outlasts whatever moves nobody, and leaves the dinners, marks and line-up" {
  set_time_limit(120s)
  tab = open_party()
  serve(tab)
  tab.click("To the dance")
  swap(tab, "Basil", "Greta")
  tab.click("Back to dinner")
  wait(1s)
  tab.click("Shuffle")

  mover = if each(false, true) { open_tab("/") } else { tab }
  for button in ["Ada and Kit", "Ring for the butler", "Start over", "Cancel"] {
    mover.click(button)
  }

  swap(mover, "Ada", "Ada")
  go_to(mover, "Supper at the Vicarage")
  tab.click(undo)
  expect company_of(tab, "Maud") == "ABCD" and dinners_in_diary(tab) == 1
  expect notebook_row(tab, 0) == ".XXX......x." and tab.is_visible("That will be all")
  tab.click("To the dance")
  expect dances_with(tab, "Ada", "Greta")
}

fn companies(tab: BrowserTab) -> List<Text> {
  ["Maud", "Prudence", "Winifred"].map(aunt => company_of(tab, aunt))
}

test "the offer and a hint are only in the tab that made them, until a reload" {
  set_time_limit(120s)
  tab = open_party()
  serve_two_dinners(tab)
  planned = companies(tab)
  for button in ["Shuffle", "Hint"] { tab.click(button) }

  shuffled = companies(tab)
  expect shuffled != planned and tab.is_visible(undo) and tab.is_visible("Look at Ada.")
  second = open_tab("/")
  expect companies(second) == shuffled and not second.is_visible(undo) and hint_lines(second) == []
  tab.reload()
  expect companies(tab) == shuffled and not tab.is_visible(undo) and hint_lines(tab) == []
}

test "another tab's shuffle takes the offer over, and is undone only as far as this tab's" {
  first = open_party()
  second = open_tab("/")
  first.click("Shuffle")
  shuffled = save_in(first)
  second.click("Shuffle")
  expect save_in(first) != shuffled and second.is_visible(undo) and not first.is_visible(undo)
  second.click(undo)
  expect save_in(first) == shuffled and companies(first) == companies(second)
  expect not first.is_visible(undo) and not second.is_visible(undo)
}

test "the offer moves and covers no other button, and fits a phone" {
  set_time_limit(120s)
  width = each(320, 340, 390, 660, 740, 1060, 1280)
  tab = open_party()
  tab.resize(width, 1600)

  // The shuffle then also changes the longest prompt for a short one.
  serve(tab)
  others = css("button:not(.undo)")
  boxes = tab.bounding_boxes(others)
  tab.click("Shuffle")
  offer = tab.bounding_box(undo)
  expect tab.bounding_boxes(others) == boxes and not boxes.any(box => box.overlaps(offer))
  expect 0.0 <= offer.x and offer.x + offer.width <= F64(width)
  expect not tab.overflows_horizontally(css("html"))
}
