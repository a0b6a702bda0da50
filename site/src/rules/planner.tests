import ./game { Game }
import ./party { Party }
import ./split { Split }

test "the quick measure agrees with the plain one" (party: Party, seed: u16) {
  var rng = random.new(seed)
  pairings = List.filled_by(60, _ => Pairing.draw(party.couple_count, edit rng))
  seating = Seating.shuffled(edit rng)
  expect Sample.of(pairings, edit rng).crowding(party.tables(), seating)
    == Split.of(pairings, party.tables(), seating).crowding()
}

test "the last two pairings are always told apart" (party: Party, seed: u16) {
  // Two pairings are hardest to tell apart if they differ only in who two of the guests are.
  var rng = random.new(seed)
  truth = Pairing.draw(party.couple_count, edit rng)
  pair = all_couples[rng.below(all_couples.size)]
  rival = with_places_traded(truth, pair)
  if rival == truth { return }
  expect Split.of(
    [truth, rival],
    party.tables(),
    propose([truth, rival], party.tables()),
  ).piles.size == 2
}

fn with_places_traded(original: Pairing, pair: pairing.Couple) -> Pairing {
  var names = copy pairing.guests
  names.swap(pair.first, pair.second)
  couples =
    original.couples.map(couple => pairing.Couple.of(names[couple.first], names[couple.second]))
  Pairing.of(couples.sorted_by(couple => couple.first)) else panic("a trade repeats nobody")
}

test "every party can be solved within its par" (party: Party) {
  set_time_limit(120s)
  var game = Game(party, 1), left = game.possibilities()
  while left.size > 1 and game.dinners.size < party.par {
    game.serve(propose(left, game.tables))
    left.retain(pairing => game.dinners[game.dinners.size - 1].fits(game.tables, pairing))
  }

  expect left == [game.secret]
}
