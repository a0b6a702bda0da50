import test_tabs { css }
import ../helpers { company_of, notebook_row, open_party, serve }

with test_tabs

test "Odile's table isn't crossed out though it has no couples, and How to play says why" {
  tab = open_party(:riviera, seed: 7)
  serve(tab)
  expect tab.texts(css(".bubble .report")) == ["No couples", "Even", "No couples"]
  expect company_of(tab, "Odile") == "EFGH"
  expect [4, 5, 6, 7].map(row => "{notebook_row(tab, row)[4..8]}")
    == ["X...", ".X..", "..X.", "...X"]
  tab.click("How to play")
  expect tab.has_text(
    css("dialog dd"),
    "A table is crossed out when its aunt says “No couples”. Odile never says so, even when she has none.",
  )
}
