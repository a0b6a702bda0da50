import random
import ./party { Party }
import ./seating { Seating }

test "a plain fact is never wrong" (party: Party, seed: u16) {
  var rng = random.new(seed)
  game = Game.replay(party, seed, List.filled_by(4, _ => Seating.shuffled(edit rng)))
  for guest in guests {
    expect plain_fact(game, guest, game.secret.match_of(guest)) == :open
  }
}

test "a cold table rules out its own guests, and no others" {
  game = Game.replay(:vicarage, 1, [Seating.in_order()])
  expect guests.filter(other => plain_fact(game, 5, other) == :ruled_out) == [4, 6, 7]
}

test "with one couple, a guest is unattached in 55 pairings of the 66" {
  expect tally(pairing.all_pairings(1), 2) == [1, 1, 55, 1, 1, 1, 1, 1, 1, 1, 1, 1]
}
