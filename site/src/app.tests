import test_tabs { css, wait }
import ./helpers { dance, figure, open_party, serve, serve_two_dinners, swap }
import ./rules/party { Party }

with test_tabs

test "the aunts report on a dinner, and the possibilities shrink" {
  tab = open_party()
  expect tab.texts(css(".heading dd")) == ["0", "6", "13,860"]
  expect tab.count(css(".bubble")) == 0
  tab.click("Serve dinner 1")
  expect tab.texts(css(".bubble .report")) == ["No couples", "No couples", "No couples"]

  // game.tests works this number out.
  expect tab.texts(css(".heading dd")) == ["1", "6", "5,472"]
}

test "the diary has each dinner, newest first, and outlasts a reload" {
  tab = open_party()
  serve_two_dinners(tab)
  expect tab.texts(css(".bubble .report")) == ["2 couples", "1 couple", "No couples"]
  tab.reload()
  expect tab.texts(css(".diary .ordinal")) == ["2", "1"]
  expect tab.texts(css(".diary .entry")) == [
    "Maud: 2 couples Ada Clara Greta Hugo",
    "Prudence: 1 couple Basil Dev Edith Leela",
    "Winifred: No couples Felix Iris Jasper Kit",
    "Maud: No couples Ada Basil Clara Dev",
    "Prudence: No couples Edith Felix Greta Hugo",
    "Winifred: No couples Iris Jasper Kit Leela",
  ]
}

test "a report only stays over a table while its guests are the same" {
  tab = open_party()
  serve(tab)
  swap(tab, "Ada", "Edith")
  expect tab.texts(css(".aunt:has(.bubble) .name")) == ["Aunt Winifred"]
}

test "the same dinner can't be served twice, even with the chairs changed round" {
  tab = open_party()
  tab.double_click("Serve dinner 1")
  expect tab.count(css(".diary .ordinal")) == 1
  swap(tab, "Ada", "Basil")
  expect tab.is_disabled("Serve dinner 2")
  swap(tab, "Ada", "Edith")
  expect not tab.is_disabled("Serve dinner 2")
}

test "Odile gives no number, in the room or in the diary" {
  tab = open_party(:riviera)

  // Felix and Greta are the one couple at her table, until Clara joins Edith there.
  serve(tab)
  swap(tab, "Clara", "Hugo")
  serve(tab)
  expect tab.texts(css(".bubble .report")) == ["1 couple", "Even", "1 couple"]
  expect tab.texts(css(".coy .said")) == ["Even", "Odd"]
}

test "the steps show until the first dinner, and can be looked up afterward" {
  tab = open_party()
  expect tab.is_visible("Hear the aunts")
  serve(tab)
  expect not tab.is_visible("Hear the aunts")
  tab.click("How to play")
  expect tab.is_visible("Hear the aunts")
  tab.press("escape")
  expect not tab.is_visible("Hear the aunts")
}

test "every party fits a small phone, at dinner and in the review" {
  set_time_limit(120s)
  party = each(Party.all)
  tab = open_party(party)
  tab.resize(340, 700)
  serve(tab)
  expect not tab.overflows_horizontally(css("html"))
  dance(tab)
  wait(1s)
  expect tab.count(css(".score")) == 1 and not tab.overflows_horizontally(css("html"))
}

test "the page survives a visitor who presses things at random" {
  set_time_limit(120s)
  tab = open_party(:harvest)
  serve(tab)
  if each(false, true) { tab.click("To the dance") }
  tab.run_random_steps(60)
  expect tab.count(css(".guest")) == 12
}

test "a guest who is picked is lit up in the diary and the notebook" {
  tab = open_party()
  serve_two_dinners(tab)
  tab.click(figure("Kit"))
  expect tab.texts(css(".diner.picked")) == ["Kit", "Kit"]
  expect tab.texts(css("tr.picked th")) == ["Kit"]
}
