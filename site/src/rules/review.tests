import random
import ./party { Party }

test "every first seating splits the pairings alike" {
  party = each(Party.all)
  var rng = random.new(1)
  pairings = all_pairings(2)
  expect Split.of(pairings, party.tables(), Seating.shuffled(edit rng)).piles
    == Split.of(pairings, party.tables(), Seating.in_order()).piles
}

test "each dinner is judged against the pairings that were possible before it" {
  var rng = random.new(2)
  seatings = List.filled_by(4, _ => Seating.shuffled(edit rng))
  game = Game.replay(:vicarage, 3, seatings)
  verdicts = review(game)
  expect verdicts.size == 4
  for at, verdict in verdicts {
    before = Game.replay(:vicarage, 3, seatings[..at]).possibilities()
    after = Game.replay(:vicarage, 3, seatings[..at + 1]).possibilities()
    expect verdict.split.total() == before.size
    expect verdict.split.pile(game.dinners[at].reports) == after.size
    expect verdict.best_split == Split.of(before, game.tables, verdict.best_seating)
  }
}

test "a dinner's score doesn't depend on what the aunts then said" {
  // Both of these seeds give a first dinner with no couples.
  var second = Seating.in_order()
  second.swap(1, 6)
  second.swap(3, 7)
  (one, other) = (
    Game.replay(:vicarage, 1, [Seating.in_order(), second]),
    Game.replay(:vicarage, 2, [Seating.in_order(), second]),
  )
  expect one.dinners[0] == other.dinners[0] and one.dinners[1] != other.dinners[1]
  expect review(one) == review(other)
}

test "each dinner is measured against the most even seating" (party: Party, seed: u16) {
  set_time_limit(120s)
  var rng = random.new(seed)
  seatings = List.filled_by(3, _ => Seating.shuffled(edit rng))
  game = Game.replay(party, seed, seatings)
  for at, verdict in review(game) {
    before = Game.replay(party, seed, seatings[..at]).possibilities()
    best = Split.of(
      before,
      game.tables,
      most_even_seating(before, game.tables, after: game.dinners[..at]),
    )
    expect verdict.best_split.crowding() == best.crowding()
  }
}
