import test_tabs { BrowserTab, css, open_tab, wait }
import ./helpers {
  company_of, dance, mark_vicarage_couples, notebook_row, open_party, serve, serve_three_dinners,
  swap,
}
import ./rules/pairing { guests }

with test_tabs

fn finish(tab: BrowserTab) {
  dance(tab)
  wait(1s)
}

fn win_in_three() -> BrowserTab {
  tab = open_party()
  serve_three_dinners(tab)
  mark_vicarage_couples(tab)
  finish(tab)
  tab
}

fn try_again_from(tab: BrowserTab, dinner: Int) {
  tab.click("Try again from here, dinner {dinner}")
}

fn try_seating_of(tab: BrowserTab, dinner: Int) {
  tab.click(css(".assessment:nth-child({dinner}) summary"))
  tab.click("Try this seating, dinner {dinner}")
}

// The dinners, the par and the pairings that are possible.
fn standing(tab: BrowserTab) -> List<Text> { tab.texts(css(".heading dd")) }

fn bubbles(tab: BrowserTab) -> List<Text> { tab.texts(css(".bubble .report")) }

test "every dinner can be tried again, and so can each more even seating" {
  set_time_limit(120s)
  tab = win_in_three()
  for dinner in [2, 3] { tab.click(css(".assessment:nth-child({dinner}) summary")) }

  both: List<Text> = ["Try again from here", "Try this seating"]
  expect [1, 2, 3].map(dinner => tab.texts(css(".assessment:nth-child({dinner}) button")))
    == [["Try again from here"], both, both]
}

test "going back to a dinner seats its guests again, and keeps just the dinners before it" {
  set_time_limit(120s)
  tab = win_in_three()
  earlier = tab.texts(css(".assessment:not(:last-child) .entry"))
  try_again_from(tab, 3)
  expect standing(tab) == ["2", "6", "10"]
  expect tab.texts(css(".diary .entry")) == earlier[3..] + earlier[..3]
  expect company_of(tab, "Maud") == "ABDG" and company_of(tab, "Prudence") == "CEHL"
  expect tab.texts(css(".aunt:has(.bubble) .name")) == ["Aunt Winifred"]
  expect bubbles(tab) == ["No couples"]
  expect tab.is_visible("0 of 3 couples marked") and notebook_row(tab, 0) == ".XXX........"
  tab.click("Serve dinner 3")
  expect bubbles(tab) == ["1 couple", "2 couples", "No couples"]
    and standing(tab) == ["3", "6", "1"]
}

test "a more even seating can be served, and leads to another dance and review" {
  set_time_limit(120s)
  tab = win_in_three()
  try_seating_of(tab, 2)
  expect standing(tab) == ["1", "6", "5,472"]
  expect company_of(tab, "Maud") == "ABEI" and company_of(tab, "Prudence") == "CFGJ"
  serve(tab)
  expect bubbles(tab) == ["No couples", "No couples", "No couples"]
  expect standing(tab) == ["2", "6", "1,834"]

  // The line-up that won is gone.
  finish(tab)
  expect tab.is_visible("The aunts are disappointed.")
  expect tab.texts(css(".score")) == ["100", "100"]
}

test "going back to the first dinner leaves nothing known" {
  set_time_limit(120s)
  tab = win_in_three()
  try_again_from(tab, 1)
  expect tab.count(css(".diary .entry")) == 0 and standing(tab) == ["0", "6", "13,860"]
  expect guests.all(guest => notebook_row(tab, guest) == "............")
  expect tab.is_disabled("To the dance") and tab.is_disabled("Hint")
}

test "going back sends the butler away, in every tab and after a reload" {
  set_time_limit(120s)
  tab = open_party()
  serve_three_dinners(tab)
  mark_vicarage_couples(tab)
  tab.click("Ring for the butler")
  finish(tab)
  other = open_tab("/")
  try_seating_of(tab, 3)
  if each(false, true) { tab.reload() }
  for it in [tab, other] {
    expect standing(it) == ["2", "6", "10"] and company_of(it, "Maud") == "ABEF"
    expect it.is_visible("Ring for the butler") and notebook_row(it, 0) == ".XXX........"
  }

  tab.click("Hint")
  expect tab.texts(css(".hint [role=status] > p, .hint [role=status] li"))
    == ["Look at Ada.", "Dinner 2 Maud: 2 couples Ada Clara Greta Hugo"]
  serve(tab)
  expect bubbles(tab) == ["No couples", "No couples", "No couples"]
  expect standing(tab) == ["3", "6", "3"]
  finish(tab)
  expect tab.count(css(".score")) == 3
}

test "a lost game can be gone back into, and Odile gets the guests that were suggested for her" {
  set_time_limit(120s)
  tab = open_party(:riviera, 3)
  serve(tab)
  swap(tab, "Ada", "Edith")
  swap(tab, "Basil", "Iris")
  serve(tab)
  expect standing(tab) == ["2", "6", "72"]
  finish(tab)
  expect tab.is_visible("The aunts are disappointed.")
  try_seating_of(tab, 2)
  expect standing(tab) == ["1", "6", "1,152"] and company_of(tab, "Odile") == "AEFI"
  serve(tab)
  expect bubbles(tab) == ["No couples", "Odd", "No couples"] and standing(tab) == ["2", "6", "48"]
}
