// Which games are practice, and that they set no record.
import test_tabs { BrowserTab, css, open_tab, wait }
import ./helpers {
  abandon, dance, dinners_in_diary, draw_heart, first_save, go_to, lose_and_play_again,
  mark_vicarage_couples, no_record, open_save, overwrite_save, records, save_in, scores, serve,
}

with test_tabs

const link = "/?party=vicarage&invitation=1"

fn is_practice(tab: BrowserTab) -> Bool { tab.has_text(css(".heading h2"), "Practice") }

fn win(tab: BrowserTab) {
  mark_vicarage_couples(tab)
  dance(tab)
  expect tab.is_visible("Every couple danced together!")
}

test "a deal whose answer has been read is practice, and sets no record" {
  set_time_limit(120s)
  tab = open_tab(link)
  lose_and_play_again(tab)
  expect not is_practice(tab)
  tab.visit(link)
  expect is_practice(tab)
  tab.reload()
  expect is_practice(tab)
  serve(tab)
  win(tab)
  wait(1s)
  expect tab.is_visible(no_record)
  expect tab.count(css(".outcome .won")) == 3 and scores(tab) == ["100"]
  expect records(tab) == ("Par 6", 0)

  friend = open_tab(link, browser: "friend")
  serve(friend)
  win(friend)
  expect not is_practice(friend) and not friend.is_visible(no_record)
  expect records(friend) == ("Par 6 · Best 1 · Unaided 1", 3)
}

test "trying a dinner again is practice, so it neither sets a record nor loses one" {
  set_time_limit(120s)
  (was_won, dinner) = each((false, 1), (false, 2), (true, 1))
  tab = open_tab(link)
  serve(tab)
  tab.click("Shuffle")
  serve(tab)
  if was_won { win(tab) } else { dance(tab) }
  wait(1s)
  expect not is_practice(tab)
  tab.click("Try again from here, dinner {dinner}")
  tab.reload()
  expect is_practice(tab)
  if dinner == 1 { serve(tab) }
  win(tab)
  expect tab.is_visible("It took 1 dinner, 5 under par, without the butler.")
  expect tab.is_visible(no_record)
  expect records(tab) == if was_won { ("Par 6 · Best 2 · Unaided 2", 3) } else { ("Par 6", 0) }
}

test "a deal that was abandoned after a dinner is practice, but not its number at another party" {
  tab = open_tab(link)
  serve(tab)
  tab.click("Ring for the butler")
  abandon(tab)
  tab.visit(link)
  expect is_practice(tab)
  serve(tab)
  dance(tab)
  expect tab.is_visible("The aunts are disappointed.") and tab.is_visible(no_record)
  tab.visit("/?party=harvest&invitation=1")
  expect not is_practice(tab)
}

test "a deal that had no dinner isn't practice, and nor is a game that its link resumes" {
  set_time_limit(120s)
  tab = open_tab(link)
  draw_heart(tab, "Ada and Kit")
  abandon(tab)
  tab.visit(link)
  expect not is_practice(tab)
  serve(tab)
  tab.visit(link)
  expect dinners_in_diary(tab) == 1 and not is_practice(tab)
  win(tab)
  tab.visit(link)
  expect not is_practice(tab) and not tab.is_visible(no_record)
  expect records(tab) == ("Par 6 · Best 1 · Unaided 1", 3)
}

test "a deal that was played in one tab is practice in them all" {
  first = open_tab(link)
  lose_and_play_again(first)
  second = open_tab(link)
  expect is_practice(first) and is_practice(second)
}

test "a tab that hasn't heard that its deal was played and begun again sets no record" {
  set_time_limit(120s)
  stale = open_tab(link)
  other = open_tab(link, browser: "other")
  lose_and_play_again(other)
  other.visit(link)
  for tab in [stale, other] {
    serve(tab)
    mark_vicarage_couples(tab)
    tab.click("To the dance")
  }

  overwrite_save(stale, save_in(other), is_heard: false)
  stale.click("Strike up the band")
  expect stale.is_visible(no_record) and records(stale) == ("Par 6", 0)
}

test "an older save keeps its records, and its games count as played" {
  set_time_limit(120s)
  tab = open_save(first_save)
  expect not is_practice(tab)
  abandon(tab)
  tab.visit("/?party=harvest&invitation=639468")
  expect is_practice(tab)

  go_to(tab, "Supper at the Vicarage")
  expect not is_practice(tab)
  tab.click("Play again")
  tab.visit(link)
  serve(tab)
  win(tab)
  expect is_practice(tab) and records(tab) == ("Par 6 · Best 2", 3)
}
