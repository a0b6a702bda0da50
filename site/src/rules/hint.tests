import random
import ./dinner { reports_for }
import ./facts { Odds }
import ./pairing { all_pairings, guest_count, guests }
import ./party { Party }
import ./seating { Seating }
import ./sheet { Sheet }

// The model is written from the rules under "Hints" in README.md, and not from the code that it
// checks. In it a set of reports has a bit for each, and a world is a pairing: whom it gives each
// guest, and which reports rule it out.
data World { matches: List<Guest>, ruled_out_by: Int }

fn worlds_of(game: Game) -> List<World> {
  all_pairings(game.party.couple_count).map(pairing => {
    var ruled_out_by = 0, bit = 1
    for dinner in game.dinners {
      for at, report in reports_for(game.tables, dinner.seating, pairing) {
        if report != dinner.reports[at] { ruled_out_by |= bit }
        bit *= 2
      }
    }

    World { matches: guests.map(guest => pairing.match_of(guest)), ruled_out_by }
  })
}

fn holds(jotting: Jotting, world: World) -> Bool {
  (world.matches[jotting.one] == jotting.other) == jotting.is_heart
}

type Model {
  report_count: Int,
  possible_count: Int,
  mistakes: List<Jotting> = [],
  guesses: List<Jotting> = [],
  // The sheet with only the ink and the sound jottings.
  given: Sheet,
  // For each two guests, what would rule out each of the given worlds that match them.
  threats: List<List<List<Int>>>,
}

fn Model.of(game: Game, notebook: Notebook, worlds: [World]) -> Model {
  possible = worlds.filter(world => world.ruled_out_by == 0)
  ink = Sheet.during(game, Notebook(), none, false)
  var mistakes = List<Jotting>(), guesses = List<Jotting>(), sound = List<Jotting>()
  for is_heart in [true, false] {
    for one in guests {
      for other in one..guest_count {
        is_drawn = if is_heart {
          notebook.hearts[one] == other
        } else {
          notebook.has_cross(one, other)
        }

        if not is_drawn or ink.mark(one, other) != :blank { continue }
        jotting = Jotting { one, other, is_heart }
        count = possible.count(world => holds(jotting, world))
        if count == 0 {
          mistakes.push(jotting)
        } else if count < possible.size {
          guesses.push(jotting)
        } else {
          sound.push(jotting)
        }
      }
    }
  }

  var fair_copy = Notebook()
  for jotting in sound {
    for _ in 0..if jotting.is_heart { 2 } else { 1 } { fair_copy.cycle(jotting.one, jotting.other) }
  }

  given = Sheet.during(game, fair_copy, none, false)
  var threats = List.filled(guest_count, List.filled(guest_count, List<Int>()))
  for world in worlds {
    if guests.any(guest => given.mark(guest, world.matches[guest]).is_cross) { continue }
    for guest in guests {
      threats[guest][world.matches[guest]].push(world.ruled_out_by)
    }
  }

  Model {
    report_count: game.dinners.size * game.tables.size,
    possible_count: possible.size,
    mistakes,
    guesses,
    given,
    threats,
  }
}

fn Model.choices(self, guest: Guest, reports: Int) -> List<Guest> {
  guests.filter(other => @threats[guest][other].any(threat => threat & reports == 0))
}

fn Model.disproves(self, reports: Int, jotting: Jotting) -> Bool {
  choices = @choices(jotting.one, reports)
  if jotting.is_heart { not choices.has(jotting.other) } else { choices == [jotting.other] }
}

fn Model.is_step(self, guest: Guest, choices: [Guest]) -> Bool {
  choices.size < guests.count(other => not @given.mark(guest, other).is_cross)
    or (choices.size == 1 and not @given.mark(guest, choices[0]).is_heart)
}

// Each set of `size` of the first `count` reports.
fn sets_of(size: Int, count: Int) -> List<Int> {
  if size == 0 { return [0] }
  if count < size { return [] }
  sets_of(size, count - 1) + sets_of(size - 1, count - 1).map(set => set | (1 << (count - 1)))
}

// The least that a step of up to three reports has: of reports, then of choices, then of guest.
fn Model.best_step(self) -> (Int, Int, Int)? {
  for size in 0..=3 {
    var steps = List<(Int, Int, Int)>()
    for reports in sets_of(size, @report_count) {
      for guest in guests {
        choices = @choices(guest, reports)
        if @is_step(guest, choices) { steps.push((size, choices.size, guest)) }
      }
    }

    if not steps.is_empty() { return steps.min() }
  }

  none
}

fn Model.expect_to_allow(self, hint: Hint, game: Game) {
  bits = hint.reason.map(clue => {
    at = game.tables.find(clue.table) else panic("the table is the party's")
    expect clue.seating == game.dinners[clue.dinner].seating
    expect clue.report == game.dinners[clue.dinner].reports[at]
    1 << (clue.dinner * game.tables.size + at)
  })

  reports = bits.sum()
  expect bits == bits.sorted() and reports.count_ones() == bits.size
  expect hint.guesses == @guesses
  if @mistakes.first() is some(mistake) {
    expect hint.advice == :mistake(mistake) and @disproves(reports, mistake)
    expect not bits.any(bit => @disproves(reports - bit, mistake))
    for size in 0..min(bits.size, 4) {
      expect not sets_of(size, @report_count).any(fewer => @disproves(fewer, mistake))
    }
  } else if hint.advice is :step(guest, choices) {
    expect choices == @choices(guest, reports) and @is_step(guest, choices)
    expect not bits.any(bit => @choices(guest, reports - bit) == choices)
    expect @best_step()
      == if bits.size > 3 { none } else { some((Int(bits.size), Int(choices.size), Int(guest))) }
  } else {
    expect hint.advice == if @possible_count == 1 { :complete } else { :nothing_more }
    expect bits.is_empty()
    expect not guests.any(guest => @is_step(guest, @choices(guest, (1 << @report_count) - 1)))
  }
}

// A table with no couples gives a lot away, so reasons are longer if the host never happens on one.
fn game_of(party: Party, dinner_count: Int, is_hard: Bool, edit rng: random.Rng) -> Game {
  var game = Game(party, rng.below(1000))
  while game.dinners.size < dinner_count {
    seating = Seating.shuffled(edit rng)
    if not (is_hard and reports_for(game.tables, seating, game.secret).has(:exactly(0))) {
      game.serve(seating)
    }
  }

  game
}

// A few jottings, of which some are true and some are anywhere.
fn scribbled(game: Game, edit rng: random.Rng) -> Notebook {
  var notebook = Notebook()
  for _ in 0..rng.below(10) {
    one = rng.below(guest_count)
    other = if rng.chance(0.3) { game.secret.match_of(one) } else { rng.below(guest_count) }
    for _ in 0..=rng.below(2) { notebook.cycle(one, other) }
  }

  notebook
}

test "each hint is one that the model allows, and they end with all that the butler would ink" {
  set_time_limit(5m)
  (party, dinner_count) = (each(Party.all), each(1..=10))
  var rng = random.stream(dinner_count, Int(party))
  game = game_of(party, dinner_count, (dinner_count + Int(party)) % 2 == 1, edit rng)
  worlds = worlds_of(game)
  var notebook = scribbled(game, edit rng)
  loop {
    hint = hint_for(game, notebook)
    Model.of(game, notebook, worlds).expect_to_allow(hint, game)
    if hint.advice is :nothing_more | :complete { break }
    hint.advice.follow(edit notebook)
  }

  sheet = Sheet.during(game, notebook, none, false)
  butlers = Sheet.during(game, Notebook(), Odds.of(game.possibilities()), false)
  for one in guests {
    for other in guests {
      if butlers.mark(one, other).is_heart { expect sheet.mark(one, other).is_heart }
      if butlers.mark(one, other).is_cross { expect sheet.mark(one, other).is_cross }
    }
  }
}

// At the regatta, seed 1 hides 0 with 3, 1 with 11, 2 with 10, and 6 with 9. If each table has one
// of them, it takes all four reports to know that no couple is left over to be parted.
test "a reason of more than three reports has none to spare, for a step or a mistake" {
  var game = Game(:regatta, 1), notebook = Notebook()
  for order in [[0, 3, 4, 1, 11, 5, 2, 10, 7, 6, 9, 8], [1, 11, 5, 0, 3, 4, 2, 10, 7, 6, 9, 8]] {
    var seating = Seating.in_order()
    for chair, guest in order { seating.swap(guest, seating.guest_in(chair)) }

    game.serve(seating)
  }

  has_mistake = each(false, true)
  if has_mistake { notebook.pencil_in(0, [1]) }
  hint = hint_for(game, notebook)
  expect hint.advice
    == if has_mistake { :mistake(Jotting.heart(0, 1)) } else { :step(0, [0, 3, 4]) }
  expect hint.reason.size == 4
  Model.of(game, notebook, worlds_of(game)).expect_to_allow(hint, game)
}

test "a heart that the ink has since covered is neither a mistake nor a guess" {
  var notebook = Notebook()
  notebook.pencil_in(0, [1])
  hint = hint_for(Game.replay(:vicarage, 1, [Seating.in_order()]), notebook)
  expect hint == Hint { advice: :nothing_more, reason: [], guesses: [] }
}
