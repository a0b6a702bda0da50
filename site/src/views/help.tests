import test_tabs { css }
import ../helpers { bubbles, company_of, notebook_row, open_party, serve }
import ../rules/party { Party }

with test_tabs

test "the steps show until the first dinner, and can be looked up afterward" {
  tab = open_party()
  expect tab.is_visible("Hear the aunts")
  serve(tab)
  expect not tab.is_visible("Hear the aunts")
  tab.click("How to play")
  expect tab.is_visible("Hear the aunts")
  tab.press("escape")
  expect not tab.is_visible("Hear the aunts")
}

test "How to play explains hints and practice" {
  tab = open_party()
  tab.click("How to play")
  expect ["Hints", "Practice"].all(topic => tab.texts(css("dialog dt")).has(topic))
}

test "Odile's table isn't crossed out though it has no couples, and How to play says why" {
  tab = open_party(:riviera, seed: 7)
  serve(tab)
  expect bubbles(tab) == ["No couples", "Even", "No couples"]
  expect company_of(tab, "Odile") == "EFGH"
  expect [4, 5, 6, 7].map(row => "{notebook_row(tab, row)[4..8]}")
    == ["X...", ".X..", "..X.", "...X"]
  tab.click("How to play")
  expect tab.has_text(
    css("dialog dd"),
    "A table is crossed out when its aunt says “No couples”. Odile never says so, even when she has none.",
  )
}

// At the Riviera, invitation 7 gives Odile a table with no couples.
test "at every party, a table is crossed out just when its aunt says what How to play quotes" {
  set_time_limit(120s)
  party = each(Party.all)
  tab = open_party(party, seed: each(1, 7))
  tab.click("How to play")
  help = tab.texts(css("dialog dd")).join(" ")
  rule = help.cut_text("crossed out when its aunt says “").1 else ""
  tab.press("escape")
  serve(tab)
  for at, said in bubbles(tab) {
    circle = party.tables()[at].circle
    (from, to) = (circle.first_chair, circle.first_chair + circle.size)
    for row in from..to {
      for column in from..row {
        mark = tab.attribute(css("#square-{row}-{column}"), "data-mark")
        expect mark == if rule.starts_with("{said}”") { "ink_cross" } else { "blank" }
      }
    }
  }
}
