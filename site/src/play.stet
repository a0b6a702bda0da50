// The page's state. The views read it, and change it only through the functions here.
import storage
import widgets/dialog
import widgets/toasts
import ./rules/dinner { Report }
import ./rules/evening { Evening, Seed, seed_count }
import ./rules/facts { Odds }
import ./rules/game { Game }
import ./rules/hint { Hint, hint_for }
import ./rules/pairing { Couple, Guest }
import ./rules/party { Party }
import ./rules/season { Season }
import ./rules/seating { Seating }
import ./rules/sheet { Sheet }
import ./rules/tab_memory { FloorHeart, OpenHint, Shuffles }

var first_seed = new_seed()

live saved =
  storage.slot("season", Season(Evening(:vicarage, @first_seed)), on.outside_change: after_change())

// The guest who has been picked, and is waiting for someone to change places with.
pub var picked: Guest? = none

// What this tab remembers. Each of these is none unless it holds in the present evening.
var shuffles: Shuffles? = none
var floor_heart: FloorHeart? = none
var open_hint: OpenHint? = none

pub live can_undo_shuffle = @shuffles is not none
pub live hint: Hint? = @open_hint?.hint
pub live is_hint_told = @open_hint?.is_told == true

pub live season = @saved.value
pub live evening = @season.current
pub live party = @evening.party
pub live tables = @party.tables()
pub live stage = @evening.stage
pub live is_over = @evening.is_over()
pub live is_practice = @season.is_practice()

// Finding the possibilities is slow, so the game follows only the parts of the evening it needs.
live seed = @evening.seed
live served = @evening.served
live game = Game.replay(@party, @seed, @served)
pub live dinners = @game.dinners
pub live possibilities = @game.possibilities()

// The game holds the secret, so the views only get it once the dance is over.
pub live revealed: Game? = if @is_over { @game } else { none }

pub fn recall(table_index: Size) -> Report? { @game.recall(table_index, @evening.seating) }

pub live has_butler = @evening.butler == :present

// Only the butler may tell the odds.
pub live odds: Odds? = if @has_butler { Odds.of(@possibilities) } else { none }

live notebook = @evening.notebook
pub live sheet = Sheet.during(@game, @notebook, @odds, @is_over)

fn new_seed() -> Seed { Random.below(seed_count) }

// Follows every change, from any tab. What has lapsed is forgotten, so that it doesn't come back
// when the change that ended it is reversed.
fn after_change() {
  put_down()
  if @shuffles is some(kept) and not kept.holds_in(@evening) { @shuffles = none }
  if @floor_heart is some(kept) and not kept.holds_in(@evening) { @floor_heart = none }
  if @open_hint is some(kept) and not kept.holds_in(@evening) { @open_hint = none }
}

// Returns false if the season refuses the change, because another tab got there first.
fn change_season(make_change: pure fn(edit Season) -> Bool) -> ignorable Bool {
  is_made = @saved.change(season => make_change(edit season))
  after_change()
  if not is_made {
    toasts.show("That wasn’t done, since the game had moved on in another tab.", kind: :warning)
  }

  is_made
}

fn change(make_move: pure fn(edit Evening)) -> ignorable Bool {
  seen = copy @evening
  change_season(season => season.play(seen, make_move))
}

// The slot keeps the text that it couldn't read, under "season.unread".
pub fn warn_of_unreadable_save() {
  if @saved.is_unreadable {
    toasts.show(
      "Your saved games couldn’t be read, so this is a new season.",
      kind: :warning,
      duration: 0s,
    )
  }
}

// A first visit's party isn't saved until something happens, so a reload would draw new couples.
// An empty change saves it without writing over anything newer from another tab.
pub fn save() {
  @saved.change(_ => {})
}

pub fn pick(guest: Guest) {
  if @is_over { return }
  if @picked is some(other) { swap(other, guest) } else { @picked = guest }
}

pub fn put_down() { @picked = none }

pub fn swap(one: Guest, other: Guest) { change(evening => evening.swap(one, other)) }

pub fn shuffle() {
  luck = new_seed()
  before = copy (@shuffles?.before else @evening.seating)
  if change(evening => evening.shuffle(luck)) { @shuffles = Shuffles { before, after: @evening } }
}

pub fn undo_shuffle() {
  offered = copy @shuffles else return
  if change(evening => evening.undo_shuffle(offered)) { @shuffles = none }
}

pub fn serve() { change(evening => evening.serve()) }

// A press on a square of the notebook either takes back the heart that was just drawn there on the
// floor, or gives the square its next mark.
pub fn press_square(row: Guest, column: Guest) {
  if not @sheet.mark(row, column).can_change { return }
  if @floor_heart is some(heart) and heart.is_at(row, column) {
    take_back(heart)
  } else {
    cycle_mark(row, column)
  }
}

fn take_back(take heart: FloorHeart) { change(evening => evening.take_back(heart)) }

fn cycle_mark(one: Guest, other: Guest) {
  if not change(evening => evening.cycle_mark(one, other)) { return }
  if @sheet.mark(one, other).is_heart { unite_if_on_floor(one, other) }
}

// Brings a new heart's couple together, and remembers where everyone stood. A ring moves nobody.
fn unite_if_on_floor(one: Guest, other: Guest) {
  :lining_up(before) = copy @stage else return
  if one == other { return }
  couple = Couple.of(one, other)
  if change(evening => evening.line_up([couple])) {
    @floor_heart = FloorHeart { couple, before, after: @evening }
  }
}

pub fn erase_marks() {
  seen = copy @evening
  if await dialog.confirm("Erase all your pencil marks?", accept: "Erase", is_destructive: true) {
    change_season(season => season.play(seen, evening => evening.erase_marks()))
  }
}

// A hint is only shown once the save says that the game has had one.
pub fn ask_for_hint() {
  if @open_hint is not none or not @evening.can_have_hint() { return }
  found = hint_for(@game, @notebook)
  if change(evening => evening.note_hint()) {
    @open_hint = OpenHint { hint: found, after: @evening }
  }
}

pub fn tell_hint() {
  if edit @open_hint is some(open) { open.is_told = true }
}

pub fn close_hint() { @open_hint = none }

pub fn follow_hint() {
  advice = copy @hint?.advice else return
  if not change(evening => evening.follow_hint(advice)) { return }
  if advice is :step(guest, choices) and choices is [only] { unite_if_on_floor(guest, only) }
}

pub fn toggle_butler() {
  if not change(evening => evening.toggle_butler()) { return }
  if @stage is :lining_up(_) and @has_butler {
    certain = @sheet.certain_couples()
    change(evening => evening.line_up(certain))
  }
}

pub fn go_to_the_dance() {
  marked = @sheet.couples()
  change(evening => evening.line_up(marked))
}

pub fn return_to_dinner() { change(evening => evening.return_to_dinner()) }

pub fn dance() {
  seen = copy @evening
  change_season(season => season.dance(seen))
}

pub fn try_again(at: Size, seating: Seating) -> Bool {
  seen = copy @evening
  change_season(season => season.try_again(seen, at, seating))
}

pub fn visit(destination: Party) {
  luck = new_seed()
  @saved.change(season => season.visit(destination, luck))
  after_change()
}

pub fn start_over() {
  (here, luck, seen) = (@party, new_seed(), some(@evening))
  if not @evening.is_under_way() or await may_abandon("Start this party over?", "Start over") {
    change_season(season => season.start_over(here, luck, seen))
  }
}

pub fn accept_invitation(place: Party, invitation: Seed) {
  seen = copy @season.evening_at(place)
  if seen?.seed == invitation {
    visit(place)
    return
  }

  // Whoever opens a link hasn't asked to be rid of a finished game, so that gets a question too.
  has_work = seen is some(earlier) and (earlier.is_under_way() or earlier.is_over())
  if not has_work or await may_abandon("Accept the invitation to {place.title}?", "Accept") {
    change_season(season => season.start_over(place, invitation, seen))
  }
}

fn may_abandon(question: Str, answer: Str) -> Bool {
  await dialog.confirm(
    question,
    detail: "The couples will be different, and your seatings and marks there will be lost.",
    accept: answer,
    is_destructive: true,
  )
}
