import test_tabs { css, open_tab }
import ../helpers { company_of, figure, swap }

with test_tabs

test "two guests change places when one is picked and then the other" {
  tab = open_tab("/")
  expect company_of(tab, "Maud") == "ABCD"
  swap(tab, "Basil", "Kit")
  expect company_of(tab, "Maud") == "ACDK" and company_of(tab, "Winifred") == "BIJL"
  tab.reload()
  expect company_of(tab, "Maud") == "ACDK"
}

test "a guest who was picked by mistake can be put down" {
  tab = open_tab("/")
  tab.click(figure("Ada"))
  expect tab.texts(css(".guest[aria-pressed=true]")) == ["Ada"]
  tab.click(figure("Ada"))
  expect tab.count(css(".guest[aria-pressed=true]")) == 0
  tab.click(figure("Ada"))
  tab.press("escape")
  tab.click(figure("Kit"))
  expect company_of(tab, "Maud") == "ABCD"
}

test "guests can be moved with the keyboard" {
  tab = open_tab("/")
  tab.press_in(figure("Ada"), "enter")
  tab.press_in(figure("Hugo"), "space")
  expect company_of(tab, "Maud") == "BCDH"
}

test "a shuffle moves the guests, and forgets who was picked" {
  tab = open_tab("/")
  tab.click(figure("Ada"))
  tab.click("Shuffle")
  expect company_of(tab, "Maud") != "ABCD" and company_of(tab, "Maud").size == 4
  expect tab.count(css(".guest[aria-pressed=true]")) == 0
}
