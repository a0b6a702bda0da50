// What the reports have settled about two guests. To ask about one guest twice is to ask whether
// that guest is unattached.
import ./game { Game }
import ./pairing { Couple, Guest, Pairing, guest_count, guests, max_couples }
import ./seating { Seating }

pub type Fact = open | ruled_out | certain

pub spec fn Fact.is_true_of(self, pairing: Pairing, one: Guest, other: Guest) -> Bool {
  match self {
    :open => true
    :ruled_out => pairing.match_of(one) != other
    :certain => pairing.match_of(one) == other
  }
}

// Whether two guests have shared a table where the aunt counted no couples. It takes no thought to
// cross them out, so the notebook does it for the player.
pub fn have_dined_coldly(game: Game, pair: Couple) -> Bool {
  claim if result { not game.secret.couples.has(pair) }
  claim result == any dinner in game.dinners {
    any at, table in game.tables {
      dinner.reports[at] == :exactly(0) and dinner.seating.has_both_in(table.circle, pair)
    }
  }

  for dinner in game.dinners {
    for at, table in game.tables {
      if dinner.reports[at] == :exactly(0) and dinner.seating.has_both_in(table.circle, pair) {
        return true
      }
    }
  }

  false
}

pub fn plain_fact(game: Game, one: Guest, other: Guest) -> Fact {
  claim result.is_true_of(game.secret, one, other)
  claim one == other or (result == :ruled_out) == have_dined_coldly(game, Couple.of(one, other))

  proof pairing.six_couples_leave_nobody_out(game.secret, one)
  is_ruled_out = if one == other {
    game.party.couple_count == max_couples
  } else {
    have_dined_coldly(game, Couple.of(one, other))
  }

  if is_ruled_out { :ruled_out } else { :open }
}

pub proof fn plain_facts_fit_every_possibility(
  game: Game,
  possible: Pairing,
  one: Guest,
  other: Guest,
) {
  require possible.couples.size == game.party.couple_count
  require every dinner in game.dinners { dinner.is_true_of(game.tables, possible) }
  claim plain_fact(game, one, other).is_true_of(possible, one, other)

  pairing.six_couples_leave_nobody_out(possible, one)
}

// For one guest, how many of the possible pairings give each match.
pub fn tally(possibilities: [Pairing], guest: Guest) -> List<Int> {
  claim result.size == guest_count
  claim every other: Guest {
    result[other] == possibilities.count(pairing => pairing.match_of(guest) == other)
  }

  var counts = List.filled(guest_count, 0)
  for pairing in possibilities { counts[pairing.match_of(guest)] += 1 }

  counts
}

// The butler's count of the possibilities that match each two guests, and of them all.
pub type Odds { pub readonly tallies: List<List<Int>>, pub readonly total: Int }
  claim @tallies.size == guest_count and every row in @tallies { row.size == guest_count }

pub fn Odds.of(possibilities: [Pairing]) -> Odds {
  claim result.counts(possibilities)

  Odds {
    tallies: List.filled_by(guest_count, guest => tally(possibilities, guest)),
    total: possibilities.size,
  }
}

pub spec fn Odds.counts(self, possibilities: [Pairing]) -> Bool {
  @total == possibilities.size and every one: Guest {
    every other: Guest {
      @tallies[one][other] == possibilities.count(pairing => pairing.match_of(one) == other)
    }
  }
}

// What the butler makes of two guests, who are matched in `count` of the `total` possibilities.
pub fn deduced_fact(count: Int, total: Int) -> Fact {
  if count == 0 { :ruled_out } else if count == total { :certain } else { :open }
}

// The odds of something that's still open. They're never rounded to 0 or to 100, which would look
// settled.
pub fn open_percent(count: Int, total: Int) -> Int {
  claim 1 <= result <= 99
  claim if 0 < 100 * count < total { result == 1 }
  claim if 0 < 99 * total < 100 * count { result == 99 }

  // Between those limits, it's within half a point.
  claim if 0 < total <= 100 * count <= 99 * total {
    2 * (result * total - 100 * count).abs() <= total
  }

  ((100 * count + total / 2) / total).clamp(1, 99)
}

expect [1, 44, 45, 999].map(count => open_percent(count, 1000)) == [1, 4, 5, 99]

pub proof fn the_butler_is_never_wrong(game: Game, one: Guest, other: Guest) {
  spec possibilities = game.possibilities()
  claim deduced_fact(tally(possibilities, one)[other], possibilities.size)
    .is_true_of(game.secret, one, other)
}

// What goes into the notebook in ink. There are `odds` while the butler is present.
pub fn known_fact(game: Game, odds: Odds?, is_over: Bool, one: Guest, other: Guest) -> Fact {
  if is_over {
    return if game.secret.match_of(one) == other { :certain } else { :ruled_out }
  }

  counted = odds else return plain_fact(game, one, other)
  deduced_fact(counted.tallies[one][other], counted.total)
}

pub proof fn the_ink_is_plain_without_the_butler(game: Game, one: Guest, other: Guest) {
  claim known_fact(game, none, false, one, other) == plain_fact(game, one, other)
}

// The butler inks in all that the possibilities agree on, and nothing else.
pub proof fn the_butler_misses_nothing(game: Game, odds: Odds, one: Guest, other: Guest) {
  spec possibilities = game.possibilities()

  require odds.counts(possibilities)

  spec fact = known_fact(game, odds, false, one, other)
  claim (fact == :certain) == every pairing in possibilities { pairing.match_of(one) == other }
  claim (fact == :ruled_out) == every pairing in possibilities { pairing.match_of(one) != other }
}

// The aunts name nobody. Until the dance, all that the page works out from a game is the same for
// any two secrets that give the same reports, with the butler or without him.
pub proof fn the_reports_are_all_that_shows(
  game: Game,
  twin: Game,
  one: Guest,
  other: Guest,
  odds: Odds?,
  table_index: Size,
  seating: Seating,
) {
  require game.party == twin.party and game.dinners == twin.dinners
  require table_index < game.tables.size
  claim game.possibilities() == twin.possibilities()
  claim game.recall(table_index, seating) == twin.recall(table_index, seating)
  claim known_fact(game, odds, false, one, other) == known_fact(twin, odds, false, one, other)
}
