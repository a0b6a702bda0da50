import test_tabs { BoundingBox, BrowserTab, css, role, wait }
import ../helpers {
  company_of, dance, dances_with, draw_heart, finish, mark_vicarage_couples, notebook_row,
  open_party, outcome_lines, serve, serve_three_dinners, serve_two_dinners, swap,
}
import ../rules/game { secret_of }
import ../rules/party { Party }

with test_tabs

test "the marked couples are lined up, and win if they're right" {
  tab = open_party()
  serve_two_dinners(tab)
  mark_vicarage_couples(tab)
  dance(tab)
  expect tab.is_visible("Every couple danced together!")

  // notebook.tests lists the ten pairings that were left.
  expect outcome_lines(tab) == [
    "It took 2 dinners, 4 under par, without the butler.",
    "It was a gamble: your line-up suited 1 of the 10 pairings still possible.",
  ]
  expect tab.is_visible(role(:img, "3 of 3 roses")) and tab.count(css(".outcome .won")) == 3
  expect tab.texts(css(".guest.waltzing")) == ["Ada", "Clara", "Edith", "Greta", "Hugo", "Leela"]
  expect tab.count(css(".gossip", text: "Just friends")) == 3
}

test "a wrong line-up shows who was parted, and can't be mended afterward" {
  tab = open_party()
  serve_two_dinners(tab)
  mark_vicarage_couples(tab)
  tab.click("To the dance")
  swap(tab, "Greta", "Clara")
  tab.click("Strike up the band")
  swap(tab, "Greta", "Clara")
  tab.reload()
  expect outcome_lines(tab) == [
    "You parted Ada and Greta; Clara and Hugo.",
    "The reports had already ruled that line-up out.",
  ]
  expect tab.is_visible(role(:img, "0 of 3 roses")) and tab.count(css(".longing")) == 2
  expect tab.count(css(".gossip", text: "Wrong partner")) == 2
  expect tab.texts(css(".guest.waltzing")) == ["Edith", "Leela"]
  expect notebook_row(tab, 0) == "XXXXXXHXXXXX"

  // Ada dances first in the first pool of light, and Greta first in the second.
  expect tab.count(css(`.longing[d^="M108 105Q"][d$=" 408 105"]`)) == 1
}

test "a third dinner settles it, and the butler lines the couples up" {
  tab = open_party()
  serve_three_dinners(tab)
  expect tab.is_visible("Only one pairing fits the reports now. Find it, and go to the dance.")
  tab.click("To the dance")
  tab.click("Ring for the butler")
  tab.click("That will be all")
  tab.click("Strike up the band")
  expect outcome_lines(tab)
    == ["It took 3 dinners, 3 under par, with the butler’s help.", "You left nothing to chance."]
}

test "the floor gives nothing away before the music, and the player can go back to dinner" {
  tab = open_party()
  expect tab.is_disabled("To the dance")
  serve(tab)
  tab.click("To the dance")
  swap(tab, "Basil", "Greta")
  expect dances_with(tab, "Ada", "Greta")
  expect tab.count(css(".waltzing, .spotlight.lit, .gossip, .longing")) == 0
  tab.click("Back to dinner")
  expect company_of(tab, "Maud") == "ABCD"
}

test "a line-up that's made by hand is still there after another dinner" {
  tab = open_party()
  serve(tab)
  tab.click("To the dance")
  swap(tab, "Basil", "Greta")
  tab.click("Back to dinner")
  swap(tab, "Ada", "Kit")
  serve(tab)
  tab.reload()
  tab.click("To the dance")
  expect dances_with(tab, "Ada", "Greta")
}

test "the butler doesn't go back to a pencilled couple that the host has since parted" {
  tab = open_party()
  serve(tab)
  draw_heart(tab, "Ada and Kit")
  tab.click("To the dance")
  swap(tab, "Kit", "Greta")
  tab.click("Ring for the butler")
  expect dances_with(tab, "Ada", "Greta")
}

test "a heart that's drawn on the dance floor brings its couple together" {
  tab = open_party()
  serve(tab)
  tab.click("To the dance")
  draw_heart(tab, "Ada and Kit")
  expect dances_with(tab, "Kit", "Ada")
}

test "a double click on the way to the dance doesn't start it" {
  tab = open_party()
  serve(tab)
  tab.double_click("To the dance")
  expect tab.is_visible("Strike up the band")
}

test "a host who goes over par gets fewer roses" {
  set_time_limit(120s)
  tab = open_party()
  serve_two_dinners(tab)
  for _ in 0..5 {
    tab.click("Shuffle")
    serve(tab)
  }

  mark_vicarage_couples(tab)
  dance(tab)
  expect outcome_lines(tab)[0] == "It took 7 dinners, 1 over par, without the butler."
  expect tab.count(css(".outcome .won")) == 2
}

fn encloses(outer: BoundingBox, inner: BoundingBox) -> Bool {
  outer.x <= inner.x
    and inner.x + inner.width <= outer.x + outer.width
    and outer.y <= inner.y
    and inner.y + inner.height <= outer.y + outer.height
}

// Words are clear if no dotted line comes near, or they're on a card that's drawn over all the
// lines.
fn expect_clear_words(tab: BrowserTab, words: Str) {
  lines = tab.bounding_boxes(css(".longing"))
  cards = tab.bounding_boxes(css(".longing ~ g:not(:has(~ .longing)) rect:has(+ text)"))
  for box in tab.bounding_boxes(words) {
    expect not lines.any(line => line.overlaps(box)) or cards.any(card => encloses(card, box))
  }
}

test "a parted couple's line doesn't run through the words Wrong partner" {
  set_time_limit(120s)
  tab = open_party()
  serve(tab)
  finish(tab)
  expect_clear_words(tab, css("#room text", text: "Wrong partner"))
}

test "no words on the floor are crossed by a line, whoever is parted, and on a phone too" {
  set_time_limit(120s)
  party = each(Party.harvest, Party.regatta, Party.hunt)
  tab = open_party(party)
  serve(tab)
  draw_heart(tab, couple_names(secret_of(party, 1).couples[0]))
  dance(tab)
  for width in [1280, 340] {
    tab.resize(width, 800)
    wait(1s)
    expect_clear_words(tab, css("#room text:not(.guest text)"))
  }
}
