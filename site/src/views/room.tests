// Moving guests about the room: picking them, dragging them, and telling a click from a drag.
import random
import test_tabs { BrowserTab, becomes_true, css, open_blank_tab, open_tab, wait }
import ../cast { name_of }
import ../helpers {
  company_of, figure, open_party, open_save, picked, press_along, save_in, serve, serve_two_dinners,
  swap,
}
import ../rules/pairing { guest_count }
import ../rules/party { Party }

with test_tabs

test "two guests change places when one is picked and then the other" {
  tab = open_tab("/")
  expect company_of(tab, "Maud") == "ABCD"
  swap(tab, "Basil", "Kit")
  expect company_of(tab, "Maud") == "ACDK" and company_of(tab, "Winifred") == "BIJL"
  tab.reload()
  expect company_of(tab, "Maud") == "ACDK"
}

test "a guest who was picked by mistake can be put down" {
  tab = open_tab("/")
  tab.click(figure("Ada"))
  expect picked(tab) == ["Ada"]
  tab.click(figure("Ada"))
  expect picked(tab) == []
  tab.click(figure("Ada"))
  tab.press("escape")
  tab.click(figure("Kit"))
  expect company_of(tab, "Maud") == "ABCD"
}

test "a guest who is picked is lit up in the diary and the notebook" {
  tab = open_party()
  serve_two_dinners(tab)
  tab.click(figure("Kit"))
  expect tab.texts(css(".diner.picked")) == ["Kit", "Kit"]
  expect tab.texts(css("tr.picked th")) == ["Kit"]
}

test "guests can be moved with the keyboard" {
  tab = open_tab("/")
  tab.press_in(figure("Ada"), "enter")
  tab.press_in(figure("Hugo"), "space")
  expect company_of(tab, "Maud") == "BCDH"
}

test "a guest who is dragged onto another changes places with them" {
  tab = open_tab("/")
  tab.click(figure("Dev"))
  tab.drag(figure("Ada"), figure("Kit"))
  expect company_of(tab, "Maud") == "BCDK"
  expect tab.count(css(".ghost-figure")) == 0 and picked(tab) == []
}

test "a drag that ends on nobody, or is given up, moves nobody" {
  tab = open_tab("/")
  tab.drag(figure("Ada"), css("h1"))
  tab.hover(figure("Ada"))
  tab.pointer_down()
  tab.point_at(figure("Kit"), 30.0, 30.0)
  expect tab.texts(css(".guest.target")) == ["Kit"] and tab.count(css(".ghost-figure")) == 1
  tab.press("escape")
  tab.pointer_up()
  expect company_of(tab, "Maud") == "ABCD"
  expect tab.count(css(".ghost-figure")) == 0 and picked(tab) == []
}

test "on a phone, guests are swapped by tapping, or dragged after a rest" {
  tab = open_blank_tab()
  tab.add_touch_screen()
  tab.resize(390, 800)
  tab.visit("/")
  tab.tap(figure("Ada"))
  tab.tap(figure("Edith"))
  tab.finger_down(figure("Basil"), 20.0, 20.0)
  wait(1s)
  tab.finger_move(figure("Kit"), 20.0, 20.0)
  tab.finger_up()
  expect company_of(tab, "Maud") == "CDEK"
}

test "a guest is drawn at the table that they've been moved to" {
  tab = open_tab("/")
  swap(tab, "Ada", "Hugo")
  swap(tab, "Ada", "Kit")

  // After a reload nobody is still on the way.
  tab.reload()
  room = tab.bounding_box(css("#room"))
  for (name, third) in [("Hugo", 0.0), ("Kit", 1.0), ("Ada", 2.0)] {
    expect ((tab.bounding_box(figure(name)).x - room.x) / room.width * 3.0).floor() == third
  }
}

test "a click that slips a few pixels still picks or swaps" {
  set_time_limit(120s)
  tab = open_tab("/")
  tab.resize(1280, 900)
  has_picked = each(true, false)
  if has_picked { tab.click(figure("Ada")) }
  press_along(tab, tab.bounding_box(figure("Kit")), [(0.0, 0.0), (each(6.0, 20.0), 0.0)])
  if has_picked {
    expect company_of(tab, "Maud") == "BCDK" and picked(tab) == []
  } else {
    expect company_of(tab, "Maud") == "ABCD" and picked(tab) == ["Kit"]
  }
}

test "a drag that leaves its guest puts down whoever was picked, even if it comes back" {
  tab = open_tab("/")
  tab.click(figure("Ada"))
  if each(true, false) {
    tab.drag(figure("Kit"), figure("Edith"))
    expect company_of(tab, "Prudence") == "FGHK" and company_of(tab, "Winifred") == "EIJL"
    expect picked(tab) == []
  } else {
    press_along(tab, tab.bounding_box(figure("Kit")), [(0.0, 0.0), (-150.0, -60.0), (0.0, 0.0)])
    expect company_of(tab, "Winifred") == "IJKL" and picked(tab) == ["Kit"]
  }

  expect company_of(tab, "Maud") == "ABCD"
}

test "a press that slips and then leaves its guest is a drag" {
  tab = open_tab("/")
  tab.click(figure("Ada"))
  (from, to) = (tab.bounding_box(figure("Kit")), tab.bounding_box(figure("Edith")))
  press_along(tab, from, [(0.0, 0.0), (-10.0, 0.0), (to.x - from.x, to.y - from.y)])
  expect company_of(tab, "Prudence") == "FGHK" and picked(tab) == []
}

fn lifted(tab: BrowserTab) -> List<Text> { tab.texts(css(".guest.lifted")) }

test "a mouse lifts its guest only on leaving them, and they stay lifted if it comes back" {
  tab = open_tab("/")
  tab.click(figure("Ada"))
  tab.point_at(figure("Kit"), 25.0, 35.0)
  tab.pointer_down()
  tab.point_at(figure("Kit"), 45.0, 35.0)
  expect lifted(tab) == [] and picked(tab) == ["Ada"]
  tab.hover(figure("Edith"))
  expect lifted(tab) == ["Kit"] and picked(tab) == []
  tab.hover(figure("Kit"))
  expect lifted(tab) == ["Kit"]
  tab.pointer_up()
  expect lifted(tab) == []
}

test "a mouse that wobbles anywhere on a face or a card does just what a still click does" {
  set_time_limit(120s)
  (party, width) = each((Party.vicarage, 1280), (Party.regatta, 700), (Party.masquerade, 390))
  is_on_floor = each(false, true)
  shaky = open_party(party)
  steady = open_save(save_in(shaky), browser: "steady")
  for tab in [shaky, steady] {
    tab.resize(width, 1200)

    // Otherwise a guest could still be on the way to their place when they're measured.
    tab.set_reduced_motion(true)
    serve(tab)
    if is_on_floor { tab.click("To the dance") }
  }

  var rng = random.new(width)
  for _ in 0..12 {
    name = name_of(rng.below(guest_count))
    part = css(".guest[aria-label={name}] .{["rim", "place-card"][rng.below(2)]}")
    box = shaky.bounding_box(part)
    var path = List<(F64, F64)>()
    for _ in 0..4 {
      path.push(((rng.float() - 0.5) * 0.6 * box.width, (rng.float() - 0.5) * 0.6 * box.height))
    }

    wait(1s)
    press_along(shaky, shaky.bounding_box(part), path)
    steady.click(figure(name))
    expect picked(shaky) == picked(steady)
    expect save_in(shaky) == save_in(steady)
  }
}

test "a finger that moves at once scrolls the page, and neither picks nor swaps" {
  tab = open_blank_tab()
  tab.add_touch_screen()
  tab.resize(390, 800)
  tab.visit("/")
  tab.tap(figure("Ada"))
  top = tab.bounding_box(css("#room")).y
  tab.finger_down(figure("Kit"), 20.0, 20.0)
  tab.finger_move(figure("Kit"), 20.0, -130.0)
  tab.finger_up()
  expect becomes_true(2s, () => tab.bounding_box(css("#room")).y < top)
  expect company_of(tab, "Maud") == "ABCD" and picked(tab) == ["Ada"]
}

test "a finger that rests on a guest lifts them at once, even after a mouse's click on them" {
  tab = open_blank_tab()
  tab.add_touch_screen()
  tab.visit("/")
  press_along(tab, tab.bounding_box(figure("Kit")), [(0.0, 0.0), (each(0.0, 10.0), 0.0)])
  expect picked(tab) == ["Kit"] and lifted(tab) == []
  tab.finger_down(figure("Kit"), 30.0, 30.0)
  wait(1s)
  expect picked(tab) == [] and lifted(tab) == ["Kit"] and tab.count(css(".ghost-figure")) == 1
  tab.cancel_touch()
  expect lifted(tab) == [] and tab.count(css(".ghost-figure")) == 0
}
