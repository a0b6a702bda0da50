import ./game { Game, secret_of }
import ./pairing { Guest }

fn win(edit season: Season, seed: Seed, dinner_count: Int, rings_for_butler: Bool) {
  expect season.start_over(:harvest, seed, copy season.evening_at(:harvest))
  for dinner in 0..dinner_count {
    season.current.shuffle(dinner)
    season.current.serve()
  }

  if rings_for_butler { season.current.toggle_butler() }
  season.current.line_up(Game(:harvest, seed).secret.couples)
  expect season.dance(copy season.current)
}

test "a party's records are its fewest dinners, with help and without" {
  var season = Season(Evening(:vicarage, 1))
  win(edit season, 1, 9, false)
  win(edit season, 2, 7, true)
  win(edit season, 3, 10, false)
  expect season.dance(copy season.current)
  expect season.wins.size == 3
  expect season.fewest_dinners(:harvest) == 7
    and season.fewest_dinners(:harvest, must_be_unaided: true) == 9
  expect season.best_roses(:harvest) == 2 and season.best_roses(:vicarage) == 0
}

test "a win after a hint keeps its dinners and roses, but isn't unaided" {
  var season = Season(Evening(:vicarage, 1))
  for move in [Move.serve, :hint, :line_up(true), :dance] { make(edit season, move) }

  expect season.wins == [Win { party: :vicarage, dinner_count: 1, is_unaided: false }]
  expect season.best_roses(:vicarage) == 3
}

test "trying again keeps the win that was recorded, and a quicker one afterward isn't" {
  var season = Season(Evening(:vicarage, 1))
  win(edit season, 1, 9, false)
  for kept in [4, 0] {
    make(edit season, :try_again(kept))
    expect season.is_practice() and season.current.served.size == kept
    for move in [Move.serve, :line_up(true), :dance] { make(edit season, move) }

    expect season.current.is_won()
    expect season.wins == [Win { party: :harvest, dinner_count: 9, is_unaided: true }]
  }
}

test "there's no trying again before the dance, or from a dinner that wasn't served" {
  var season = Season(Evening(:vicarage, 1))
  for (move, at) in [(Move.serve, 0), (:line_up(true), 0), (:dance, 1)] {
    make(edit season, move)
    before = copy season
    make(edit season, :try_again(at))
    expect season == before
  }
}

test "each party keeps the evening that was last begun there" (steps: List<(Party, Seed, Bool)>) {
  var season = Season(Evening(:vicarage, 1)), seeds = Map<Party, Seed>()
  seeds[:vicarage] = 1
  for (party, seed, starts_over) in steps {
    if starts_over {
      expect season.start_over(party, seed, copy season.evening_at(party))
    } else {
      season.visit(party, seed)
    }

    if starts_over or not seeds.has(party) { seeds[party] = seed }
    expect season.current.party == party
  }

  for party in Party.all { expect season.evening_at(party)?.seed == seeds.get(party) }
}

// Only a save that was edited by hand has two evenings for one party.
test "the evening that's left is the one that's found again, even if an older one was set aside" {
  var season = Season { current: Evening(:vicarage, 1), set_aside: [Evening(:vicarage, 2)] }
  season.visit(:harvest, 3)
  expect season.evening_at(:vicarage)?.seed == 1
}

type Move =
  | visit(Party, Seed)
  | shuffle(Seed)
  | serve
  | mark(Guest, Guest)
  | ring
  | hint
  | line_up(is_right: Bool)
  | return_to_dinner
  | dance
  | try_again(at: Size)

fn make(edit season: Season, move: Move) {
  edit evening = season.current
  match move {
    :visit(party, seed) => season.visit(party, seed)
    :shuffle(seed) => evening.shuffle(seed)
    :serve => evening.serve()
    :mark(one, other) => for _ in 0..1 + one % 2 { evening.cycle_mark(one, other) }
    :ring => evening.toggle_butler()
    :hint => evening.note_hint()
    :line_up(is_right) =>
      evening.line_up(if is_right { secret_of(evening.party, evening.seed).couples } else { [] })
    :return_to_dinner => evening.return_to_dinner()
    :dance => { expect season.dance(copy season.current) }
    :try_again(at) => {
      expect season.try_again(copy season.current, at, Seating.in_order())
    }
  }
}

test "whatever is played, the save is read back as it was" (moves: List<Move>) {
  var season = Season(Evening(:vicarage, 1))
  for move in moves {
    make(edit season, move)
    expect json.try_decode<Season>(json.encode(season)) == season
  }
}

// There are only four deals here, so that they often come round again.
type Either = Int where 0 <= it <= 1
type Effort = look | dine | lose | win
data Outing { party: Either, seed: Either, starts_over: Bool, tries_again: Bool, effort: Effort }
type Outings = List<Outing> where it.size <= 20

test "the records are the wins of each deal's first game to have a dinner" (outings: Outings) {
  var season = Season(Evening(:hunt, 1)), wins = List<Win>()

  // A game is known by the outing that began it.
  var present = Map<Party, (Int, Seed)>(), first_to_dine = Map<(Party, Seed), Int>()
  for at, outing in outings {
    party = Party.all[outing.party]
    if outing.starts_over {
      expect season.start_over(party, outing.seed, copy season.evening_at(party))
    } else {
      season.visit(party, outing.seed)
    }

    if outing.starts_over or not present.has(party) { present[party] = (at, outing.seed) }
    if outing.tries_again and season.current.is_over() {
      make(edit season, :try_again(season.current.served.size - 1))
      present[party] = (at, present[party].1)
    }

    (game, seed) = present[party]
    is_first = (first_to_dine.get((party, seed)) else game) == game
    if outing.effort != :look and not season.current.is_over() {
      for move in [Move.shuffle(at), :serve] { make(edit season, move) }

      if is_first { first_to_dine[(party, seed)] = game }
      if outing.effort != :dine {
        for move in [Move.line_up(outing.effort == :win), :dance] { make(edit season, move) }
      }

      if is_first and season.current.is_won() {
        wins.push(Win { party, dinner_count: season.current.served.size, is_unaided: true })
      }
    }

    season = json.decode<Season>(json.encode(season))
    expect season.wins == wins and season.is_practice() == not is_first
  }
}
