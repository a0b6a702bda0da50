import test_tabs { BrowserTab, css, open_tab, wait }
import ./helpers {
  abandon, dance, dinners_in_diary, draw_heart, finish, first_save, go_to, mark_vicarage_couples,
  open_party, open_save, overwrite_save, records, save_in, scores, serve, serve_two_dinners,
}

with test_tabs

const link = "/?party=vicarage&invitation=1"
const no_record = "This was practice, so it sets no record."

fn is_practice(tab: BrowserTab) -> Bool { tab.has_text(css(".heading h2"), "Practice") }

fn lose_and_play_again(tab: BrowserTab) {
  serve(tab)
  dance(tab)
  expect tab.is_visible("The aunts are disappointed.") and not tab.is_visible(no_record)
  tab.click("Play again")
}

fn win(tab: BrowserTab) {
  mark_vicarage_couples(tab)
  dance(tab)
  expect tab.is_visible("Every couple danced together!")
}

test "a deal whose answer has been read is practice, and sets no record" {
  set_time_limit(120s)
  tab = open_tab(link)
  lose_and_play_again(tab)
  expect not is_practice(tab)
  tab.visit(link)
  expect is_practice(tab)
  tab.reload()
  expect is_practice(tab)
  serve(tab)
  win(tab)
  wait(1s)
  expect tab.is_visible(no_record)
  expect tab.count(css(".outcome .won")) == 3 and scores(tab) == ["100"]
  expect records(tab) == ("Par 6", 0)

  friend = open_tab(link, browser: "friend")
  serve(friend)
  win(friend)
  expect not is_practice(friend) and not friend.is_visible(no_record)
  expect records(friend) == ("Par 6 · Best 1 · Unaided 1", 3)
}

test "going back to a dinner is practice, so it neither sets a record nor loses one" {
  set_time_limit(120s)
  (was_won, dinner) = each((false, 1), (false, 2), (true, 1))
  tab = open_tab(link)
  serve(tab)
  tab.click("Shuffle")
  serve(tab)
  if was_won { win(tab) } else { dance(tab) }
  wait(1s)
  expect not is_practice(tab)
  tab.click("Try again from here, dinner {dinner}")
  tab.reload()
  expect is_practice(tab)
  if dinner == 1 { serve(tab) }
  win(tab)
  expect tab.is_visible("It took 1 dinner, 5 under par, without the butler.")
  expect tab.is_visible(no_record)
  expect records(tab) == if was_won { ("Par 6 · Best 2 · Unaided 2", 3) } else { ("Par 6", 0) }
}

test "a deal that was abandoned after a dinner is practice, but not its number at another party" {
  tab = open_tab(link)
  serve(tab)
  tab.click("Ring for the butler")
  abandon(tab)
  tab.visit(link)
  expect is_practice(tab)
  serve(tab)
  dance(tab)
  expect tab.is_visible("The aunts are disappointed.") and tab.is_visible(no_record)
  tab.visit("/?party=harvest&invitation=1")
  expect not is_practice(tab)
}

test "a deal that had no dinner isn't practice, and nor is a game that its link resumes" {
  set_time_limit(120s)
  tab = open_tab(link)
  draw_heart(tab, "Ada and Kit")
  abandon(tab)
  tab.visit(link)
  expect not is_practice(tab)
  serve(tab)
  tab.visit(link)
  expect dinners_in_diary(tab) == 1 and not is_practice(tab)
  win(tab)
  tab.visit(link)
  expect not is_practice(tab) and not tab.is_visible(no_record)
  expect records(tab) == ("Par 6 · Best 1 · Unaided 1", 3)
}

test "a deal that was played in one tab is practice in them all" {
  first = open_tab(link)
  lose_and_play_again(first)
  second = open_tab(link)
  expect is_practice(first) and is_practice(second)
}

test "a tab that hasn't heard that its deal was played and begun again sets no record" {
  set_time_limit(120s)
  stale = open_tab(link)
  other = open_tab(link, browser: "other")
  lose_and_play_again(other)
  other.visit(link)
  for tab in [stale, other] {
    serve(tab)
    mark_vicarage_couples(tab)
    tab.click("To the dance")
  }

  overwrite_save(stale, save_in(other), is_heard: false)
  stale.click("Strike up the band")
  expect stale.is_visible(no_record) and records(stale) == ("Par 6", 0)
}

test "an older save keeps its records, and its games count as played" {
  set_time_limit(120s)
  tab = open_save(first_save)
  expect not is_practice(tab)
  abandon(tab)
  tab.visit("/?party=harvest&invitation=639468")
  expect is_practice(tab)

  go_to(tab, "Supper at the Vicarage")
  expect not is_practice(tab)
  tab.click("Play again")
  tab.visit(link)
  serve(tab)
  win(tab)
  expect is_practice(tab) and records(tab) == ("Par 6 · Best 2", 3)
}

const warning = "costs no dinners or roses, but this game then can’t set an Unaided record."
const no_cost = "Help costs nothing in practice."

// The note that shows beside a button, and that a screen reader hears with it.
fn note_for(tab: BrowserTab, button: Str) -> Text {
  id = tab.attribute(button, "aria-describedby") else return ""
  tab.texts(css("#{id}")).join(" ")
}

test "the butler says that he costs the Unaided record, and in practice neither note does" {
  set_time_limit(120s)
  tab = open_party()
  expect note_for(tab, "Ring for the butler").contains(warning)
  for button in ["Ring for the butler", "That will be all"] { tab.click(button) }

  serve_two_dinners(tab)
  finish(tab)
  expect tab.is_visible("It took 2 dinners, 4 under par, with the butler’s help.")
  expect records(tab) == ("Par 6 · Best 2", 3)
  tab.click("Try again from here, dinner 2")
  expect note_for(tab, "Hint") == no_cost
  expect note_for(tab, "Ring for the butler")
    == "Stuck? Hobbs can work out all that follows from the reports so far. {no_cost}"

  tab.click("Ring for the butler")
  expect note_for(tab, "That will be all").ends_with(no_cost)
}

fn wins_unaided(tab: BrowserTab) -> Bool {
  if tab.is_visible("To the dance") { tab.click("To the dance") }
  tab.click("Strike up the band")
  expect tab.is_visible("Every couple danced together!")
  records(tab).0.contains("Unaided")
}

// It finds the buttons on the page, and their costs by playing, so a new kind of help is covered.
test "a button in the notebook warns of the Unaided record just when pressing it would cost that" {
  set_time_limit(120s)
  tab = open_party()
  if each(false, true) {
    lose_and_play_again(tab)
    tab.visit(link)
  }

  serve_two_dinners(tab)
  if each(false, true) { tab.click("To the dance") }
  buttons = tab.texts(css(".notebook button:not(.square, .icon)"))
  notes = buttons.map(button => note_for(tab, button))
  saved = save_in(tab)
  has_record_to_lose = wins_unaided(tab)
  expect buttons.size >= 2
  for at, button in buttons {
    helped = open_save(saved, browser: button)
    helped.click(button)
    expect notes[at].contains("Unaided") == (has_record_to_lose and not wins_unaided(helped))
    expect notes[at].contains(no_cost) == not has_record_to_lose
  }
}
