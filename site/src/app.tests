// Serving dinners and reading the reports, and then what has to hold of the whole page.
import test_tabs { BrowserTab, css, open_tab, wait }
import ./cast { name_of }
import ./helpers {
  bubbles, dances_with, draw_heart, figure, finish, mark_vicarage_couples, open_party,
  outcome_lines, scores, serve, serve_two_dinners, standing, swap,
}
import ./rules/game { secret_of }
import ./rules/pairing { guests }
import ./rules/party { Party }
import ./words { couple_names }

with test_tabs

test "the short game in README.md plays as shown" {
  set_time_limit(120s)
  tab = open_party()
  expect standing(tab) == ["0", "6", "13,860"]
  serve(tab)
  expect standing(tab) == ["1", "6", "5,472"]
  for (one, other) in [("Basil", "Greta"), ("Dev", "Hugo"), ("Felix", "Leela")] {
    swap(tab, one, other)
  }

  serve(tab)
  expect standing(tab) == ["2", "6", "10"]
  for (one, other) in [("Clara", "Basil"), ("Hugo", "Dev")] { swap(tab, one, other) }

  serve(tab)
  expect standing(tab) == ["3", "6", "1"]
  mark_vicarage_couples(tab)
  finish(tab)
  expect tab.texts(css(".assessment .entry")) == [
    "Maud: No couples Ada Basil Clara Dev",
    "Prudence: No couples Edith Felix Greta Hugo",
    "Winifred: No couples Iris Jasper Kit Leela",
    "Maud: 2 couples Ada Clara Greta Hugo",
    "Prudence: 1 couple Basil Dev Edith Leela",
    "Winifred: No couples Felix Iris Jasper Kit",
    "Maud: 1 couple Ada Basil Dev Greta",
    "Prudence: 2 couples Clara Edith Hugo Leela",
    "Winifred: No couples Felix Iris Jasper Kit",
  ]
  expect tab.is_visible("Every couple danced together!") and tab.count(css(".outcome .won")) == 3
  expect outcome_lines(tab)
    == ["It took 3 dinners, 3 under par, without the butler.", "You left nothing to chance."]

  // The third dinner's piles are 4, 4, 1 and 1, where the best are 3, 3 and four of 1.
  expect scores(tab) == ["100", "68", "54"]
}

test "the aunts report on a dinner, and the possibilities shrink" {
  tab = open_party()
  expect standing(tab) == ["0", "6", "13,860"]
  expect tab.count(css(".bubble")) == 0
  tab.click("Serve dinner 1")
  expect bubbles(tab) == ["No couples", "No couples", "No couples"]

  // game.tests works this number out.
  expect standing(tab) == ["1", "6", "5,472"]
}

test "the diary has each dinner, newest first, and outlasts a reload" {
  tab = open_party()
  serve_two_dinners(tab)
  expect bubbles(tab) == ["2 couples", "1 couple", "No couples"]
  tab.reload()
  expect tab.texts(css(".diary .ordinal")) == ["2", "1"]
  expect tab.texts(css(".diary .entry")) == [
    "Maud: 2 couples Ada Clara Greta Hugo",
    "Prudence: 1 couple Basil Dev Edith Leela",
    "Winifred: No couples Felix Iris Jasper Kit",
    "Maud: No couples Ada Basil Clara Dev",
    "Prudence: No couples Edith Felix Greta Hugo",
    "Winifred: No couples Iris Jasper Kit Leela",
  ]
}

test "a report only stays over a table while its guests are the same" {
  tab = open_party()
  serve(tab)
  swap(tab, "Ada", "Edith")
  expect tab.texts(css(".aunt:has(.bubble) .name")) == ["Aunt Winifred"]
}

test "Odile gives no number, in the room or in the diary" {
  tab = open_party(:riviera)

  // Felix and Greta are the one couple at her table, until Clara joins Edith there.
  serve(tab)
  swap(tab, "Clara", "Hugo")
  serve(tab)
  expect bubbles(tab) == ["1 couple", "Even", "1 couple"]
  expect tab.texts(css(".coy .said")) == ["Even", "Odd"]
}

test "every party fits a small phone, at dinner and in the review" {
  set_time_limit(120s)
  party = each(Party.all)
  tab = open_party(party)
  tab.resize(340, 700)
  serve(tab)
  expect not tab.overflows_horizontally(css("html"))
  finish(tab)
  expect scores(tab).size == 1 and not tab.overflows_horizontally(css("html"))
}

test "the page survives a visitor who presses things at random" {
  set_time_limit(120s)
  tab = open_party(:harvest)
  serve(tab)
  if each(false, true) { tab.click("To the dance") }
  tab.run_random_steps(60)
  expect tab.count(css(".guest")) == 12
}

// A tooltip shows for the keyboard only if its element can take the focus.
fn expect_no_tip_needs_a_pointer(tab: BrowserTab) {
  signs = ["The notebook’s hearts explain this", "Your marks contradict this"]
  expect tab.count(css("[data-tip]:not(button, [tabindex])"))
    == signs.sum(sign => tab.count(css("[data-tip='{sign}']")))

  // The diary's signs would be a long walk for the Tab key, so the help explains them.
  tab.click("How to play")
  expect signs.all(sign => tab.has_text(css("dialog"), sign))
  tab.press("escape")
}

test "all that a tooltip says can be found out with the keyboard" {
  set_time_limit(120s)
  tab = open_party()
  serve_two_dinners(tab)
  draw_heart(tab, "Edith and Leela")
  draw_heart(tab, "Ada and Kit")
  expect tab.count(css(".agreement")) == 2
  expect_no_tip_needs_a_pointer(tab)
  tab.click("To the dance")
  expect_no_tip_needs_a_pointer(tab)
  tab.click("Strike up the band")
  wait(1s)
  expect tab.count(css(".piles")) == 3
  expect_no_tip_needs_a_pointer(tab)
}

// The page's words, and whatever it shows about guests without words. Each question takes a few
// milliseconds, so only one guest's row of the notebook has all its attributes read.
fn all_that_shows(tab: BrowserTab, row: Int) -> List<Text> {
  var seen: List<Text> = [tab.screen(), "{tab.count(css("main *"))} elements"]
  for kind in [
    ".lit", ".revealed", ".longing", ".tied", ".loved", ".blushing", ".primary", ".heart", ".cross",
    ".hinted", ".mistake", ".guess",
  ] {
    seen.push("{tab.count(css(kind))} of {kind}")
  }

  seen.append(tab.texts(css(".entry[data-agreement=undecided]")))
  for guest in guests {
    for target in [figure(name_of(guest)), css("#square-{row}-{guest}")] {
      for name in ["class", "style", "aria-description"] {
        seen.push(tab.attribute(target, name) else "")
      }
    }
  }

  seen
}

test "until the dance, the page is the same for two secrets that give the same reports" {
  set_time_limit(5m)

  // Each of these seeds shares no couple with seed 1, and gives its reports at both dinners.
  (party, twin_seed) = each((Party.regatta, 16), (Party.riviera, 1337), (Party.hunt, 92))
  has_butler = each(false, true)
  couple = secret_of(party, 1).couples[0]
  expect not secret_of(party, twin_seed).couples.has(couple)

  tab = open_tab("/?party={party.name}&invitation=1")
  twin = open_tab("/?party={party.name}&invitation={twin_seed}", browser: "twin")
  if has_butler {
    in_both(tab, twin, couple.first, it => it.click("Ring for the butler"))
  }

  in_both(tab, twin, couple.first, serve)
  in_both(tab, twin, couple.first, it => {
    swap(it, "Basil", "Greta")
    swap(it, "Dev", "Hugo")
    swap(it, "Felix", "Leela")
  })

  in_both(tab, twin, couple.first, serve)

  // This guess is right in one tab and wrong in the other.
  in_both(tab, twin, couple.first, it => draw_heart(it, couple_names(couple)))
  if not has_butler { in_both(tab, twin, couple.first, it => it.click("Hint")) }
  in_both(tab, twin, couple.first, it => it.click("To the dance"))
  expect dances_with(tab, name_of(couple.first), name_of(couple.second))

  for it in [tab, twin] { it.click("Strike up the band") }

  expect all_that_shows(tab, couple.first) != all_that_shows(twin, couple.first)
}

fn in_both(tab: BrowserTab, twin: BrowserTab, row: Int, step: fn(BrowserTab)) {
  step(tab)
  step(twin)
  expect all_that_shows(tab, row) == all_that_shows(twin, row)
}
