// What the outcome says of a dance, and its roses.
import test_tabs { css, role }
import ../helpers {
  bubbles, dance, draw_heart, mark_vicarage_couples, notebook_row, open_party, outcome_lines, serve,
  serve_moving_ada, serve_two_dinners, swap,
}

with test_tabs

test "the marked couples are lined up, and win if they're right" {
  tab = open_party()
  serve_two_dinners(tab)
  mark_vicarage_couples(tab)
  dance(tab)
  expect tab.is_visible("Every couple danced together!")

  // notebook.tests lists the ten pairings that were left.
  expect outcome_lines(tab) == [
    "It took 2 dinners, 4 under par, without the butler.",
    "It was a gamble: your line-up suited 1 of the 10 pairings still possible.",
  ]
  expect tab.is_visible(role(:img, "3 of 3 roses")) and tab.count(css(".outcome .won")) == 3
  expect tab.texts(css(".guest.waltzing")) == ["Ada", "Clara", "Edith", "Greta", "Hugo", "Leela"]
  expect tab.count(css(".gossip", text: "Just friends")) == 3
}

test "a wrong line-up shows who was parted, and can't be mended afterward" {
  tab = open_party()
  serve_two_dinners(tab)
  mark_vicarage_couples(tab)
  tab.click("To the dance")
  swap(tab, "Greta", "Clara")
  tab.click("Strike up the band")
  swap(tab, "Greta", "Clara")
  tab.reload()
  expect outcome_lines(tab) == [
    "You parted Ada and Greta; Clara and Hugo.",
    "The reports had already ruled that line-up out.",
  ]
  expect tab.is_visible(role(:img, "0 of 3 roses")) and tab.count(css(".longing")) == 2
  expect tab.count(css(".gossip", text: "Wrong partner")) == 2
  expect tab.texts(css(".guest.waltzing")) == ["Edith", "Leela"]
  expect notebook_row(tab, 0) == "XXXXXXHXXXXX"

  // Ada dances first in the first pool of light, and Greta first in the second.
  expect tab.count(css(`.longing[d^="M108 105Q"][d$=" 408 105"]`)) == 1
}

test "a host who is level with par gets three roses, and one who is three over gets one" {
  set_time_limit(120s)
  tab = open_party()
  serve_two_dinners(tab)
  serve_moving_ada(tab, ["Felix", "Basil", "Iris", "Dev"])
  is_over_par = each(false, true)
  if is_over_par { serve_moving_ada(tab, ["Jasper", "Edith", "Kit"]) }
  mark_vicarage_couples(tab)
  dance(tab)
  expect (outcome_lines(tab)[0], tab.count(css(".outcome .won")))
    == if is_over_par {
      ("It took 9 dinners, 3 over par, without the butler.", 1)
    } else {
      ("It took 6 dinners, level with par, without the butler.", 3)
    }
}

test "a host who goes over par gets fewer roses" {
  set_time_limit(120s)
  tab = open_party()
  serve_two_dinners(tab)
  for _ in 0..5 {
    tab.click("Shuffle")
    serve(tab)
  }

  mark_vicarage_couples(tab)
  dance(tab)
  expect outcome_lines(tab)[0] == "It took 7 dinners, 1 over par, without the butler."
  expect tab.count(css(".outcome .won")) == 2
}

test "a lucky win at the last party can be played again, and leads to no other" {
  set_time_limit(120s)
  tab = open_party(:masquerade)
  serve(tab)
  expect bubbles(tab) == ["1 couple", "Even", "No couples"]
  expect tab.texts(css(".bubble .remark"))
    == ["I shan’t say who.", "Which may be none.", "Quite proper."]
  for couple in [
    "Ada and Clara", "Basil and Kit", "Edith and Hugo", "Felix and Iris", "Greta and Jasper",
  ] {
    draw_heart(tab, couple)
  }

  dance(tab)
  expect tab.is_visible("Every couple danced together!")
  expect outcome_lines(tab)[1]
    == "It was a gamble: your line-up suited 3 of the 4,320 pairings still possible."
  expect tab.texts(css(".outcome button")) == ["Play again"]
}
