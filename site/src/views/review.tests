import test_tabs { css, role, wait }
import ../helpers {
  finish, mark_vicarage_couples, open_party, scores, serve, serve_moving_ada, serve_three_dinners,
  serve_two_dinners, swap,
}

with test_tabs

// Ten pairings are left after the second dinner. Two ways to pair Ada, Clara, Greta and Hugo go
// with five for the third couple (notebook.tests).
test "a dinner is scored by its piles" {
  set_time_limit(120s)
  tab = open_party()
  serve_two_dinners(tab)

  // This only asks about Dev and Leela, and about Basil with Edith, so the piles are 6, 2 and 2.
  swap(tab, "Dev", "Felix")
  swap(tab, "Leela", "Iris")
  serve(tab)
  finish(tab)
  expect tab.texts(css(".narrowing"))
    == ["13,860 → 5,472 possible", "5,472 → 10 possible", "10 → 6 possible"]
  third = ".assessment:nth-child(3)"
  expect tab.texts(css("{third} > .piles span")) == ["6", "2", "2"]
  expect tab.texts(css("{third} .heard")) == ["6"]
  bar = tab.bounding_box(css("{third} > .piles"))
  expect (tab.bounding_box(css("{third} .heard")).width / bar.width).to_fixed(1) == "0.6"
  expect tab.texts(css("{third} .luck"))
    == ["3 piles, which would leave 4.4 on average. The red one is what the aunts did say."]

  // The suggestion asks the same, and also halves each pile by asking about Clara and Greta.
  tab.click(css("{third} summary"))
  expect tab.texts(css("{third} details .piles span")) == ["3", "3", "1", "1", "1", "1"]
  expect tab.texts(css("{third} .suggestion > div")) == [
    "Maud Ada Basil Edith Felix",
    "Prudence Clara Greta Iris Jasper",
    "Winifred Dev Hugo Kit Leela",
  ]

  // Those are as good as 100/22 equal piles, and the player's as 100/44, and 1.27 is 35% of 3.55.
  expect tab.texts(css("{third} .score")) == ["35"]
}

test "the first dinner gets full marks, and one that could teach nothing gets none" {
  set_time_limit(120s)
  tab = open_party()
  serve_three_dinners(tab)

  // The third dinner leaves one pairing, so the fourth is wasted.
  swap(tab, "Ada", "Kit")
  serve(tab)
  finish(tab)
  scores = scores(tab)
  expect scores[0] == "100" and scores[3] == "0"
  expect tab.texts(css(".grade"))[3] == "It was already settled"
  expect tab.count(css(".assessment:is(:first-child, :last-child) details")) == 0
}

test "each score has a grade in words" {
  set_time_limit(120s)
  tab = open_party()
  serve_two_dinners(tab)
  serve_moving_ada(tab, ["Felix", "Basil", "Iris", "Dev"])
  mark_vicarage_couples(tab)
  finish(tab)
  expect scores(tab) == ["100", "68", "0", "26", "0", "30"]
  expect tab.texts(css(".grade")) == [
    "Any first seating is as good", "Respectable", "A foregone conclusion", "Mere small talk",
    "A foregone conclusion", "Rather lopsided",
  ]
}

test "the keyboard can find out what each pile is, as the pointer can" {
  set_time_limit(120s)
  tab = open_party()
  serve(tab)
  finish(tab)

  // Tab scrolls to the bar, and a scroll hides any tooltip until the focus comes again.
  tab.press_in("Play again", "tab")
  for key in ["right", "left"] { tab.press(key) }

  wait(1s)
  expect tab.texts(role(:tooltip)) == ["No couples · No couples · No couples: 5,472 pairings"]

  // The fifth pile is too narrow to show its size.
  for key in ["left", "right", "right", "right", "right", "right", "left"] { tab.press(key) }

  wait(1s)
  expect tab.has_text(role(:tooltip), ": 720 pairings")
}
