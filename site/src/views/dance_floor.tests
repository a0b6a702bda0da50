// The line-up on the floor, and the words that are drawn there. Hearts are in floor_hearts.tests.
import test_tabs { BoundingBox, BrowserTab, css, wait }
import ../helpers {
  company_of, dance, dances_with, draw_heart, finish, open_party, outcome_lines, serve,
  serve_three_dinners, swap,
}
import ../rules/game { secret_of }
import ../rules/party { Party }
import ../words { couple_names }

with test_tabs

test "the floor gives nothing away before the music, and the player can return to dinner" {
  tab = open_party()
  expect tab.is_disabled("To the dance")
  serve(tab)
  tab.click("To the dance")
  swap(tab, "Basil", "Greta")
  expect dances_with(tab, "Ada", "Greta")
  expect tab.count(css(".waltzing, .spotlight.lit, .gossip, .longing")) == 0
  tab.click("Back to dinner")
  expect company_of(tab, "Maud") == "ABCD"
}

test "a line-up that's made by hand is still there after another dinner" {
  tab = open_party()
  serve(tab)
  tab.click("To the dance")
  swap(tab, "Basil", "Greta")
  tab.click("Back to dinner")
  swap(tab, "Ada", "Kit")
  serve(tab)
  tab.reload()
  tab.click("To the dance")
  expect dances_with(tab, "Ada", "Greta")
}

test "a third dinner settles it, and the butler lines the couples up" {
  tab = open_party()
  serve_three_dinners(tab)
  expect tab.is_visible("Only one pairing fits the reports now. Find it, and go to the dance.")
  tab.click("To the dance")
  tab.click("Ring for the butler")
  tab.click("That will be all")
  tab.click("Strike up the band")
  expect outcome_lines(tab)
    == ["It took 3 dinners, 3 under par, with the butler’s help.", "You left nothing to chance."]
}

test "the butler doesn't reunite a pencilled couple that the host has since parted" {
  tab = open_party()
  serve(tab)
  draw_heart(tab, "Ada and Kit")
  tab.click("To the dance")
  swap(tab, "Kit", "Greta")
  tab.click("Ring for the butler")
  expect dances_with(tab, "Ada", "Greta")
}

fn encloses(outer: BoundingBox, inner: BoundingBox) -> Bool {
  outer.x <= inner.x
    and inner.x + inner.width <= outer.x + outer.width
    and outer.y <= inner.y
    and inner.y + inner.height <= outer.y + outer.height
}

// Words are clear if no dotted line comes near, or they're on a card that's drawn over all the
// lines.
fn expect_clear_words(tab: BrowserTab, words: Str) {
  lines = tab.bounding_boxes(css(".longing"))
  cards = tab.bounding_boxes(css(".longing ~ g:not(:has(~ .longing)) rect:has(+ text)"))
  for box in tab.bounding_boxes(words) {
    expect not lines.any(line => line.overlaps(box)) or cards.any(card => encloses(card, box))
  }
}

test "a parted couple's line doesn't run through the words Wrong partner" {
  set_time_limit(120s)
  tab = open_party()
  serve(tab)
  finish(tab)
  expect_clear_words(tab, css("#room text", text: "Wrong partner"))
}

test "no words on the floor are crossed by a line, whoever is parted, and on a phone too" {
  set_time_limit(120s)
  party = each(Party.harvest, Party.regatta, Party.hunt)
  tab = open_party(party)
  serve(tab)
  draw_heart(tab, couple_names(secret_of(party, 1).couples[0]))
  dance(tab)
  for width in [1280, 340] {
    tab.resize(width, 800)
    wait(1s)
    expect_clear_words(tab, css("#room text:not(.guest text)"))
  }
}
