// The prompt and the buttons below the room, such as pressing To the dance twice.
import test_tabs { BoundingBox, BrowserTab, css, wait }
import ../helpers {
  draw_heart, figure, mark_vicarage_couples, notebook_row, open_party, press_along, prompt_in,
  serve, serve_two_dinners, standing,
}
import ../rules/party { Party }

with test_tabs

test "the prompt names the guest who is picked" {
  tab = open_party()
  tab.click(figure("Ada"))
  expect prompt_in(tab) == "Who should change places with Ada?"
  tab.click(figure("Ada"))
  expect prompt_in(tab)
    == "Any seating will do to begin. Serve dinner, and hear what the aunts saw."
}

test "To the dance is highlighted just when as many couples are marked as the party has" {
  tab = open_party()
  highlighted = css(".controls button.primary")
  serve_two_dinners(tab)
  expect tab.texts(highlighted) == ["Serve dinner 3"]
  mark_vicarage_couples(tab)
  expect tab.texts(highlighted) == ["To the dance"]
  draw_heart(tab, "Basil and Iris")
  expect tab.texts(highlighted) == ["Serve dinner 3"]
}

test "a double click on the way to the dance doesn't start it" {
  tab = open_party()
  serve(tab)
  tab.double_click("To the dance")
  expect tab.is_visible("Strike up the band")
}

test "a slow second press where To the dance was doesn't end the game" {
  set_time_limit(120s)
  (width, height) = each((360, 760), (800, 1100), (1280, 900))
  tab = open_party()
  tab.resize(width, height)
  serve(tab)
  tab.hover("To the dance")
  box = tab.bounding_box("To the dance")
  spot = (each(-0.47, 0.0, 0.47) * box.width, 0.0)
  press_along(tab, box, [spot])
  expect tab.is_visible("Strike up the band")
  wait(each(600ms, 3s))
  press_along(tab, box, [spot])
  expect tab.count(css(".outcome, .gossip")) == 0 and notebook_row(tab, 0) == ".XXX........"
  expect standing(tab) == ["1", "6", "5,472"]
}

// The room changes its height for the dance, and the page may scroll or lose its scroll bar. So the
// two buttons are only safely apart if they're further apart across the window than that bar is
// wide.
test "at any width, Strike up the band is well to one side of where To the dance was" {
  set_time_limit(120s)
  scroll_bar = 17.0
  widths = [200, 240, 280, 300, 320, 360, 384, 430, 540, 640, 641, 700, 800, 1055, 1056, 1280, 2560]
  tab = open_party(each(Party.vicarage, Party.regatta))
  serve(tab)
  before = boxes_at(tab, widths, "To the dance")
  tab.click("To the dance")
  for at, band in boxes_at(tab, widths, "Strike up the band") {
    was = before[at]
    expect max(was.x - (band.x + band.width), band.x - (was.x + was.width)) > scroll_bar
  }
}

fn boxes_at(tab: BrowserTab, widths: [Int], button: Str) -> List<BoundingBox> {
  widths.map(width => {
    tab.resize(width, 800)
    tab.bounding_box(button)
  })
}

test "a second press of the key that went to the dance doesn't end the game" {
  key = each("enter", "space")
  tab = open_party()
  serve(tab)
  tab.press_in("To the dance", key)
  wait(1s)
  tab.press(key)
  expect tab.is_visible("Strike up the band")
}
