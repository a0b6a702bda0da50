import test_tabs { BrowserTab, css, open_tab }
import ./helpers { abandon, dance, dinners_in_diary, go_to, open_party, save_in, serve }

with test_tabs

test "a copied link gives a friend the same couples" {
  tab = open_tab("/")
  serve(tab)
  tab.click("Share")
  link = tab.copied() else panic("nothing was copied")
  friend = open_tab("/?{link.cut('?').1 else ""}", browser: "friend")
  serve(friend)
  expect save_in(friend) == save_in(tab)
  expect friend.address() == "/"
}

test "an invitation asks before it replaces a game, and resumes one that it began" {
  tab = open_party()
  serve(tab)
  tab.visit("/?party=vicarage&invitation=1")
  expect tab.count(css("dialog")) == 0 and dinners_in_diary(tab) == 1
  tab.visit("/?party=vicarage&invitation=2")
  tab.click("Cancel")
  expect dinners_in_diary(tab) == 1
  tab.visit("/?party=vicarage&invitation=2")
  tab.click("Accept")
  expect dinners_in_diary(tab) == 0
}

test "an invitation asks before it replaces pencil marks, or a finished game and its review" {
  tab = open_party()
  if each(false, true) {
    tab.click("Ada and Kit")
  } else {
    serve(tab)
    dance(tab)
  }

  saved = save_in(tab)
  tab.visit("/?party=vicarage&invitation=2")
  tab.click("Cancel")
  expect save_in(tab) == saved
}

test "a broken invitation is explained, and changes nothing" {
  tab = open_party(:harvest)
  for query in ["party=wake&invitation=1", "party=hunt&invitation=-1", "invitation=x"] {
    tab.visit("/?{query}")
    expect tab.is_visible("That invitation is smudged. Ask your friend for the link again.")
    expect tab.texts(css("h2")) == ["The Harvest Home Party 2 of 6"]
  }
}

test "a party that's shared before anything is played is still the same after a reload" {
  tab = open_tab("/")
  tab.click("Share")
  link = tab.copied()
  tab.reload()
  tab.click("Share")
  expect link is not none and tab.copied() == link
}

fn expect_new_number(tab: BrowserTab, edit numbers: List<Int>) {
  tab.click("Share")
  link = tab.copied() else panic("nothing was copied")
  number = link.cut_text("invitation=").1?.to_int() else panic("the link has no number")
  expect not numbers.has(number)
  numbers.push(number)
}

test "each new game gets a freshly drawn invitation number" {
  set_time_limit(120s)
  tab = open_party()
  var numbers: List<Int> = [1]
  serve(tab)
  dance(tab)
  tab.click("Play again")
  expect_new_number(tab, edit numbers)
  for title in ["The Harvest Home", "Back from the Riviera"] {
    go_to(tab, title)
    expect_new_number(tab, edit numbers)
  }

  tab.click("Start over")
  expect_new_number(tab, edit numbers)
  serve(tab)
  abandon(tab)
  expect_new_number(tab, edit numbers)
  for browser in ["friend", "cousin"] {
    expect_new_number(open_tab("/", browser: browser), edit numbers)
  }
}
