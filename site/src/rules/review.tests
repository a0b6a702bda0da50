import random
import ./party { Party }

test "every first seating splits the pairings alike" {
  party = each(Party.all)
  var rng = random.new(1)
  pairings = all_pairings(2)
  expect Split.of(pairings, party.tables(), Seating.shuffled(edit rng)).piles
    == Split.of(pairings, party.tables(), Seating.in_order()).piles
}

test "each dinner is judged against the pairings that were possible before it" {
  var rng = random.new(2)
  seatings = List.filled_by(4, _ => Seating.shuffled(edit rng))
  game = Game.replay(:vicarage, 3, seatings)
  verdicts = review(game)
  expect verdicts.size == 4
  for at, verdict in verdicts {
    before = Game.replay(:vicarage, 3, seatings[..at]).possibilities()
    after = Game.replay(:vicarage, 3, seatings[..at + 1]).possibilities()
    expect verdict.split.total() == before.size
    expect verdict.split.pile(game.dinners[at].reports) == after.size
    expect verdict.best_split == Split.of(before, game.tables, verdict.best_seating)
  }
}
