// What the page tests share: first the steps that they take, and then the questions that they ask.
import test_tabs { BoundingBox, BrowserTab, css, open_blank_tab, open_tab, wait }
import ./cast { name_of }
import ./rules/pairing { guests }
import ./rules/party { Party }

// At the vicarage, seed 1 hides Ada with Greta, Clara with Hugo, and Edith with Leela.
pub fn open_party(party: Party = :vicarage, seed: Int = 1) -> BrowserTab {
  open_tab("/?party={party.name}&invitation={seed}")
}

// The first version of the page wrote this. It has a win at the vicarage's invitation 1, and one
// dinner of the Harvest Home's 639468.
pub const first_save: Str = embed "old_saves/first_save.json"

// Writes the save as another tab would. A tab that doesn't hear of it is like one that was frozen.
pub fn overwrite_save(tab: BrowserTab, saved: Str?, is_heard: Bool = true) {
  tab.store(:local, "season", saved, is_heard: is_heard)
}

// Opens the page in a browser that has this save.
pub fn open_save(saved: Str?, address: Str = "/", browser: Str = "tab") -> BrowserTab {
  tab = open_blank_tab(browser: browser)
  overwrite_save(tab, saved)
  tab.visit(address)
  tab
}

pub fn serve(tab: BrowserTab) { tab.click(css("button", showing: "Serve dinner")) }

pub fn figure(name: Str) -> Text { css(".guest", text: name) }

pub fn swap(tab: BrowserTab, one: Str, other: Str) {
  tab.click(figure(one))
  tab.click(figure(other))
}

// Presses the mouse at the first of these offsets from the middle of a box, whatever is there now,
// moves it through the rest, and lets go.
pub fn press_along(tab: BrowserTab, box: BoundingBox, offsets: [(F64, F64)]) {
  page = tab.bounding_box(css(".page"))
  (x, y) = (box.x + box.width / 2.0 - page.x, box.y + box.height / 2.0 - page.y)
  for at, offset in offsets {
    tab.point_at(css(".page"), x + offset.0, y + offset.1)
    if at == 0 { tab.pointer_down() }
  }

  tab.pointer_up()
}

pub fn draw_heart(tab: BrowserTab, square: Str) {
  tab.click(square)
  tab.click(square)
}

pub fn erase_marks(tab: BrowserTab) {
  tab.click("Erase my marks")
  tab.click("Erase")
}

// Asks for a hint, and returns all that it says.
pub fn ask(tab: BrowserTab) -> List<Text> {
  tab.click("Hint")
  hint_lines(tab)
}

// Asks for a hint that's a step, and pencils it in. Returns all that it said.
pub fn take_step(tab: BrowserTab) -> List<Text> {
  tab.click("Hint")
  tab.click("Tell me")
  said = hint_lines(tab)
  tab.click("Pencil it in")
  expect hint_lines(tab) == []
  said
}

// At the vicarage, this brings Ada, Clara, Greta and Hugo to Maud, and Edith and Leela to Prudence.
pub fn serve_two_dinners(tab: BrowserTab) {
  serve(tab)
  swap(tab, "Basil", "Greta")
  swap(tab, "Dev", "Hugo")
  swap(tab, "Felix", "Leela")
  serve(tab)
}

// How a hint shows what Maud said at the second of those.
pub const maud_at_two = "Dinner 2 Maud: 2 couples Ada Clara Greta Hugo"

// These leave one pairing at the vicarage.
pub fn serve_three_dinners(tab: BrowserTab) {
  serve_two_dinners(tab)
  swap(tab, "Clara", "Basil")
  swap(tab, "Hugo", "Dev")
  serve(tab)
}

// Swaps Ada with each of these guests in turn, and serves after each swap.
pub fn serve_moving_ada(tab: BrowserTab, others: [Str]) {
  for other in others {
    swap(tab, "Ada", other)
    serve(tab)
  }
}

pub fn mark_vicarage_couples(tab: BrowserTab) {
  for couple in ["Ada and Greta", "Clara and Hugo", "Edith and Leela"] { draw_heart(tab, couple) }
}

pub fn dance(tab: BrowserTab) {
  tab.click("To the dance")
  tab.click("Strike up the band")
}

// Dances, and waits for the review.
pub fn finish(tab: BrowserTab) {
  dance(tab)
  wait(1s)
}

pub const no_record = "This was practice, so it sets no record."

pub fn lose_and_play_again(tab: BrowserTab) {
  serve(tab)
  dance(tab)
  expect tab.is_visible("The aunts are disappointed.") and not tab.is_visible(no_record)
  tab.click("Play again")
}

pub fn go_to(tab: BrowserTab, title: Str) {
  tab.click("Parties")
  tab.click(css(".party", showing: title))
}

// Starts over in a game that's under way, which asks first.
pub fn abandon(tab: BrowserTab) {
  tab.click("Start over")
  tab.click(css("dialog button", text: "Start over"))
}

pub fn save_in(tab: BrowserTab) -> Text? { tab.stored(:local, "season") }

// The dinners, the par and the pairings that are possible.
pub fn standing(tab: BrowserTab) -> List<Text> { tab.texts(css(".heading dd")) }

pub fn bubbles(tab: BrowserTab) -> List<Text> { tab.texts(css(".bubble .report")) }

pub fn picked(tab: BrowserTab) -> List<Text> { tab.texts(css(".guest[aria-pressed=true]")) }

fn whereabouts(tab: BrowserTab, name: Str) -> Text? {
  tab.attribute(figure(name), "aria-description")
}

// The initials of the guests at an aunt's table.
pub fn company_of(tab: BrowserTab, aunt: Str) -> Text {
  guests
    .filter(guest => whereabouts(tab, name_of(guest)) == "At Aunt {aunt}’s table")
    .map(guest => name_of(guest)[..1])
    .join("")
}

pub fn dances_with(tab: BrowserTab, one: Str, other: Str) -> Bool {
  whereabouts(tab, one) == "Dancing with {other}"
}

// The line of advice below the room.
pub fn prompt_in(tab: BrowserTab) -> Text {
  [line] = tab.texts(css(".prompt")) else panic("there should be one prompt")
  line
}

pub fn dinners_in_diary(tab: BrowserTab) -> Int { tab.count(css(".diary .ordinal")) }

// One guest's row of the notebook. Ink is in capitals: X or H. Pencil is x or h, a guest who is
// spoken for is a dash, and a blank is a dot.
pub fn notebook_row(tab: BrowserTab, row: Int) -> Text {
  guests
    .map(column => match tab.attribute(css("#square-{row}-{column}"), "data-mark") else "" {
      "ink_cross" => "X"
      "ink_heart" => "H"
      "pencil_cross" => "x"
      "pencil_heart" => "h"
      "spoken_for" => "-"
      "blank" => "."
      else => "?"
    })
    .join("")
}

// Each of the hint's sentences and reports, in order.
pub fn hint_lines(tab: BrowserTab) -> List<Text> {
  tab.texts(css(".hint [role=status] > p, .hint [role=status] li"))
}

pub fn outcome_lines(tab: BrowserTab) -> List<Text> { tab.texts(css(".outcome p")) }

pub fn scores(tab: BrowserTab) -> List<Text> { tab.texts(css(".score")) }

// What Parties says of one party, and how many roses it shows in all.
pub fn records(tab: BrowserTab, party: Party = :vicarage) -> (Text, Int) {
  tab.click("Parties")
  shown = (tab.texts(css(".progress"))[Int(party)], tab.count(css(".party .won")))
  tab.press("escape")
  shown
}
