import test_tabs { BrowserTab, css }
import ../cast { name_of }
import ../helpers { draw_heart, figure, notebook_row, open_party, serve_two_dinners, swap }
import ../rules/pairing { guests }

with test_tabs

fn dances_with(tab: BrowserTab, one: Str, other: Str) -> Bool {
  tab.attribute(figure(one), "aria-description") == "Dancing with {other}"
}

// Where each guest stands.
fn places(tab: BrowserTab) -> List<Text> {
  guests.map(guest => tab.attribute(figure(name_of(guest)), "style") else panic("it has no place"))
}

// The line-up would win, and one more press makes a heart for Ada and Iris.
fn open_floor_with_a_cross() -> BrowserTab {
  tab = open_party()
  serve_two_dinners(tab)
  tab.click("Ada and Iris")
  tab.click("To the dance")
  tab
}

test "rubbing out a cross on the floor leaves a winning line-up as it was" {
  set_time_limit(120s)
  tab = open_floor_with_a_cross()
  before = places(tab)
  expect dances_with(tab, "Ada", "Greta") and dances_with(tab, "Iris", "Jasper")
  tab.click("Ada and Iris")
  expect notebook_row(tab, 0) == "-XXX----h---" and places(tab) != before
  expect dances_with(tab, "Ada", "Iris") and dances_with(tab, "Greta", "Jasper")
  tab.click(each("Ada and Iris", "Iris and Ada"))
  expect notebook_row(tab, 0) == ".XXX........" and places(tab) == before
  tab.click("Strike up the band")
  expect tab.is_visible("It took 2 dinners, 4 under par, without the butler.")
  tab.click("Parties")
  expect tab.texts(css(".progress"))[0] == "Par 6 · Best 2 · Unaided 2"
}

test "a heart that's pressed away after a swap moves nobody" {
  tab = open_floor_with_a_cross()
  tab.click("Ada and Iris")
  swap(tab, "Basil", "Kit")
  tab.click("Ada and Iris")
  for (one, other) in [("Ada", "Iris"), ("Greta", "Jasper"), ("Basil", "Felix"), ("Dev", "Kit")] {
    expect dances_with(tab, one, other)
  }
}

test "a heart that's pressed away after another heart moves nobody" {
  tab = open_floor_with_a_cross()
  tab.click("Ada and Iris")
  draw_heart(tab, "Greta and Jasper")
  tab.click("Ada and Iris")
  expect dances_with(tab, "Ada", "Iris") and dances_with(tab, "Greta", "Jasper")
}
