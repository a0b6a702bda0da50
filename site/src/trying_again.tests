// Try again from here and Try this seating, which the review offers for each dinner.
import test_tabs { BrowserTab, css, open_tab, wait }
import ./helpers {
  ask, bubbles, company_of, dance, figure, finish, mark_vicarage_couples, maud_at_two, notebook_row,
  open_party, scores, serve, serve_three_dinners, standing, swap, take_step,
}
import ./rules/pairing { guests }

with test_tabs

fn win_in_three() -> BrowserTab {
  tab = open_party()
  serve_three_dinners(tab)
  mark_vicarage_couples(tab)
  finish(tab)
  tab
}

fn try_again_from(tab: BrowserTab, dinner: Int) {
  tab.click("Try again from here, dinner {dinner}")
}

fn try_seating_of(tab: BrowserTab, dinner: Int) {
  tab.click(css(".assessment:nth-child({dinner}) summary"))
  tab.click("Try this seating, dinner {dinner}")
}

test "every dinner can be tried again, and so can each more even seating" {
  set_time_limit(120s)
  tab = win_in_three()
  for dinner in [2, 3] { tab.click(css(".assessment:nth-child({dinner}) summary")) }

  both: List<Text> = ["Try again from here", "Try this seating"]
  expect [1, 2, 3].map(dinner => tab.texts(css(".assessment:nth-child({dinner}) button")))
    == [["Try again from here"], both, both]
}

test "trying a dinner again seats its guests again, and keeps just the dinners before it" {
  set_time_limit(120s)
  tab = win_in_three()
  earlier = tab.texts(css(".assessment:not(:last-child) .entry"))
  try_again_from(tab, 3)
  expect standing(tab) == ["2", "6", "10"]
  expect tab.texts(css(".diary .entry")) == earlier[3..] + earlier[..3]
  expect company_of(tab, "Maud") == "ABDG" and company_of(tab, "Prudence") == "CEHL"
  expect tab.texts(css(".aunt:has(.bubble) .name")) == ["Aunt Winifred"]
  expect bubbles(tab) == ["No couples"]
  expect tab.is_visible("0 of 3 couples marked") and notebook_row(tab, 0) == ".XXX........"
  tab.click("Serve dinner 3")
  expect bubbles(tab) == ["1 couple", "2 couples", "No couples"]
    and standing(tab) == ["3", "6", "1"]
}

test "a more even seating can be served, and leads to another dance and review" {
  set_time_limit(120s)
  tab = win_in_three()
  try_seating_of(tab, 2)
  expect standing(tab) == ["1", "6", "5,472"]
  expect company_of(tab, "Maud") == "ABEI" and company_of(tab, "Prudence") == "CFGJ"
  serve(tab)
  expect bubbles(tab) == ["No couples", "No couples", "No couples"]
  expect standing(tab) == ["2", "6", "1,834"]

  // The line-up that won is gone.
  finish(tab)
  expect tab.is_visible("The aunts are disappointed.")
  expect scores(tab) == ["100", "100"]
}

test "trying the first dinner again leaves nothing known" {
  set_time_limit(120s)
  tab = win_in_three()
  try_again_from(tab, 1)
  expect tab.count(css(".diary .entry")) == 0 and standing(tab) == ["0", "6", "13,860"]
  expect guests.all(guest => notebook_row(tab, guest) == "............")
  expect tab.is_disabled("To the dance") and tab.is_disabled("Hint")
}

test "trying again sends the butler away, in every tab and after a reload" {
  set_time_limit(120s)
  tab = open_party()
  serve_three_dinners(tab)
  mark_vicarage_couples(tab)
  tab.click("Ring for the butler")
  finish(tab)
  other = open_tab("/")
  try_seating_of(tab, 3)
  if each(false, true) { tab.reload() }
  for it in [tab, other] {
    expect standing(it) == ["2", "6", "10"] and company_of(it, "Maud") == "ABEF"
    expect it.is_visible("Ring for the butler") and notebook_row(it, 0) == ".XXX........"
  }

  expect ask(tab) == ["Look at Ada.", maud_at_two]
  serve(tab)
  expect bubbles(tab) == ["No couples", "No couples", "No couples"]
  expect standing(tab) == ["3", "6", "3"]
  mark_vicarage_couples(tab)
  finish(tab)
  expect tab.is_visible("It took 3 dinners, 3 under par, with the butler’s help.")
}

test "a hint from before trying again is remembered, but its marks aren't" {
  set_time_limit(120s)
  tab = open_party()
  serve_three_dinners(tab)
  _ = take_step(tab)
  expect notebook_row(tab, 0) != ".XXX........"
  finish(tab)
  try_again_from(tab, 2)
  expect notebook_row(tab, 0) == ".XXX........"
  mark_vicarage_couples(tab)
  dance(tab)
  expect tab.is_visible("It took 1 dinner, 5 under par, with hints.")
}

test "a lost game can be tried again, and Odile gets the guests that were suggested for her" {
  set_time_limit(120s)
  tab = open_party(:riviera, 3)
  serve(tab)
  swap(tab, "Ada", "Edith")
  swap(tab, "Basil", "Iris")
  serve(tab)
  expect standing(tab) == ["2", "6", "72"]
  finish(tab)
  expect tab.is_visible("The aunts are disappointed.")
  try_seating_of(tab, 2)
  expect standing(tab) == ["1", "6", "1,152"] and company_of(tab, "Odile") == "AEFI"
  serve(tab)
  expect bubbles(tab) == ["No couples", "Odd", "No couples"] and standing(tab) == ["2", "6", "48"]
}

fn shows_whole_room(tab: BrowserTab, window_height: Int) -> Bool {
  room = tab.bounding_box(css("#room"))
  0.0 <= room.y and room.y + room.height <= F64(window_height)
}

test "trying again by keyboard brings the tables into view, and the focus to them" {
  set_time_limit(120s)
  tab = win_in_three()
  tab.resize(360, 760)
  for _ in 0..20 {
    if not tab.is_focused("Try again from here, dinner 3") { tab.press("tab") }
  }

  expect tab.is_focused("Try again from here, dinner 3") and not shows_whole_room(tab, 760)
  tab.press("enter")
  expect shows_whole_room(tab, 760) and tab.is_focused(css("#room"))
  expect tab.is_visible("Shuffle") and not tab.is_visible("Undo shuffle")

  // Another Enter serves nothing, and Tab goes on to the guests.
  tab.press("enter")
  tab.press("tab")
  expect standing(tab) == ["2", "6", "10"] and tab.is_focused(figure("Ada"))
}

test "the buttons fit a small phone, and a tap brings the tables into view too" {
  set_time_limit(120s)
  tab = win_in_three()
  tab.resize(340, 700)
  tab.click(css(".assessment:nth-child(3) summary"))
  boxes = ["Try again from here", "Try this seating"].map(it => tab.bounding_box("{it}, dinner 3"))
  expect boxes.all(box => 0.0 <= box.x and box.x + box.width <= 340.0)
  expect not tab.overflows_horizontally(css("html")) and not shows_whole_room(tab, 700)

  // A press that came at once, where the last one was, would be ignored as a double press.
  wait(1s)
  tab.tap("Try this seating, dinner 3")
  expect shows_whole_room(tab, 700) and tab.is_focused(css("#room"))

  // They're as easy to hit as the other buttons.
  expect boxes.all(box => box.height >= tab.bounding_box("Serve dinner 3").height - 0.1)
}

test "a double click doesn't serve dinner, though that button comes up under the pointer" {
  set_time_limit(120s)
  tab = win_in_three()
  tab.resize(360, 760)
  button = "Try again from here, dinner 3"
  tab.hover(button)
  tab.scroll_by(button, 0.0, tab.bounding_box(button).y - 560.0)
  wait(1s)
  pressed = tab.bounding_box(button)
  tab.point_at(button, 120.0, 20.0)
  tab.double_click(button)
  expect standing(tab) == ["2", "6", "10"]
  serving = tab.bounding_box("Serve dinner 3")
  expect 0.0 < pressed.x + 120.0 - serving.x < serving.width
  expect 0.0 < pressed.y + 20.0 - serving.y < serving.height
}
