import test_tabs { css, wait }
import ../helpers {
  dance, draw_heart, erase_marks, notebook_row, open_party, serve, serve_three_dinners,
  serve_two_dinners, swap,
}
import ../rules/party { Party }

with test_tabs

test "a square takes a cross, then a heart, then nothing, and so does its mirror" {
  tab = open_party()
  tab.click("Ada and Clara")
  expect notebook_row(tab, 0) == "..x........." and notebook_row(tab, 2) == "x..........."
  tab.click("Clara and Ada")
  expect notebook_row(tab, 0) == "--h---------" and notebook_row(tab, 1) == "-.-........."
  expect tab.is_visible("1 of 3 couples marked")
  tab.click("Ada and Clara")
  expect notebook_row(tab, 0) == "............"
}

test "a guest who is marked as unattached isn't counted as a couple" {
  tab = open_party()
  draw_heart(tab, "Basil unattached")
  expect notebook_row(tab, 1) == "-h----------"
  expect tab.is_visible("0 of 3 couples marked")
}

test "nobody can be unattached where there are six couples" {
  expect notebook_row(open_party(:harvest), 1) == ".X.........."
}

test "a table with no couples is crossed out in ink, over any heart, and can't be marked" {
  tab = open_party()
  draw_heart(tab, "Ada and Basil")
  serve(tab)
  expect notebook_row(tab, 0) == ".XXX........"
  draw_heart(tab, "Ada and Greta")
  tab.press_in("Ada and Dev", "enter")
  tab.press_in("Ada and Kit", "enter")
  tab.click("Ada and Greta")
  expect notebook_row(tab, 0) == ".XXX........"
}

test "the diary says which reports the marks explain, and which they contradict" {
  tab = open_party()
  serve_two_dinners(tab)
  draw_heart(tab, "Edith and Leela")
  draw_heart(tab, "Ada and Kit")
  expect tab.texts(css(".entry[data-agreement=explained] p")) == ["Prudence: 1 couple"]
  expect tab.texts(css(".entry[data-agreement=contradicted] p")) == ["Maud: 2 couples"]
  expect tab.texts(css(".diner.loved")) == ["Edith", "Leela"]
}

test "a host who has drawn no hearts isn't told that theirs explain a report" {
  set_time_limit(120s)
  tab = open_party()
  serve_three_dinners(tab)

  // These are the two ways that hearts get into the notebook in ink.
  if each(false, true) { tab.click("Ring for the butler") } else { dance(tab) }
  wait(1s)
  expect tab.count(css(".agreement[aria-label^=Your]")) == 0
  expect tab.count(css(".agreement[aria-label='The notebook’s hearts explain this']")) > 0
}

test "threads on the tables join the guests who might be couples" {
  tab = open_party()
  serve(tab)
  expect tab.count(css(".thread")) == 0
  swap(tab, "Dev", "Greta")
  expect tab.count(css(".thread")) == 6
  draw_heart(tab, "Ada and Greta")
  expect tab.count(css(".thread")) == 4 and tab.count(css(".thread.tied")) == 1

  // The thread runs from Ada's plate, which is the first at her table, to Dev's old one.
  for (end, plate) in [("1", 1), ("2", 4)] {
    for axis in ["x", "y"] {
      drawn = tab.attribute(css(".thread.tied line"), "{axis}{end}")
      expect drawn is not none
      expect drawn == tab.attribute(
        css(".cloth ~ .thread.tied ~ circle:nth-last-child({5 - plate})"),
        "c{axis}",
      )
    }
  }
}

test "the arrow keys move among the squares, and stop at the edge" {
  tab = open_party()
  tab.focus("Ada and Basil")
  for key in ["up", "right", "right", "down", "enter"] { tab.press(key) }

  expect tab.is_focused("Basil and Dev")
  expect tab.texts(css(".caption")) == ["Basil and Dev: you think not"]
}

test "marks are only erased after a question" {
  tab = open_party()
  tab.click("Ada and Clara")
  tab.click("Erase my marks")
  tab.click("Cancel")
  tab.reload()
  expect notebook_row(tab, 0) == "..x........."
  erase_marks(tab)
  expect notebook_row(tab, 0) == "............"
}

// After these dinners, Ada and Clara have Greta and Hugo between them, one way or the other. The
// third couple is Edith with Basil, Dev or Leela, or else Leela with Basil or Dev.
test "the butler gives the odds that follow from the reports, until he's dismissed" {
  tab = open_party()
  serve_two_dinners(tab)
  expect tab.count(css(".square text")) == 0
  tab.click("Ring for the butler")
  expect notebook_row(tab, 0) == "XXXXXX..XXXX" and notebook_row(tab, 5) == "XXXXXHXXXXXX"
  expect tab.texts(css("tbody tr:nth-child(1) .square text")) == ["50", "50"]
  expect tab.texts(css("tbody tr:nth-child(2) .square text")) == ["60", "20", "20"]
  tab.hover("Edith unattached")
  expect tab.texts(css(".caption")) == ["Edith unattached: in 4 of 10 pairings"]
  tab.click("That will be all")
  expect notebook_row(tab, 0) == ".XXX........"
}

test "the butler's odds are rounded to the nearest" {
  // Before any dinner, Ada loves Basil in one pairing of 22, which is 4.55%.
  tab = open_party()
  tab.click("Ring for the butler")
  expect tab.texts(css("#square-0-1 text")) == ["5"]
}

const six_pairs: List<Text> = [
  "Ada and Basil", "Clara and Dev", "Edith and Felix", "Greta and Hugo", "Iris and Jasper",
  "Kit and Leela",
]

test "the notebook warns of a couple too many, without moving its squares on a phone" {
  set_time_limit(120s)
  tab = open_party()
  tab.resize(320, 2000)
  square = tab.bounding_box("Ada and Basil")
  for pair in six_pairs[..4] { draw_heart(tab, pair) }

  expect tab.texts(css(".notebook .warning")) == ["4 couples marked, but there are only 3"]
  expect tab.bounding_box("Ada and Basil") == square and not tab.overflows_horizontally(css("html"))
  tab.click("Ada and Basil")
  expect tab.is_visible("3 of 3 couples marked") and tab.count(css(".notebook .warning")) == 0
}

test "at every party, the notebook warns just when more couples are marked than there are" {
  set_time_limit(120s)
  party = each(Party.all)
  tab = open_party(party)
  for at, pair in six_pairs {
    draw_heart(tab, pair)
    (marked, couples) = (at + 1, party.couple_count)
    expect tab.texts(css(".notebook .warning"))
      == if marked > couples {
        ["{marked} couples marked, but there are only {couples}"]
      } else {
        []
      }

    expect tab.is_visible("{marked} of {couples} couples marked") == (marked <= couples)
  }
}
