import ./game { Game }
import ./party { Party }
import ./split { Split }

test "the quick measure agrees with the plain one" (party: Party, seed: u16) {
  var rng = random.new(seed)
  pairings = List.filled_by(60, _ => Pairing.draw(party.couple_count, edit rng))
  seating = Seating.shuffled(edit rng)
  expect Sample.of(pairings, edit rng).crowding(party.tables(), seating)
    == Split.of(pairings, party.tables(), seating).crowding()
}

test "the last two pairings are always told apart" (party: Party, seed: u16) {
  // Two pairings are hardest to tell apart if they differ only in who two of the guests are.
  var rng = random.new(seed)
  truth = Pairing.draw(party.couple_count, edit rng)
  pair = all_couples[rng.below(all_couples.size)]
  rival = with_places_traded(truth, pair)
  if rival == truth { return }
  expect Split.of(
    [truth, rival],
    party.tables(),
    propose([truth, rival], party.tables()),
  ).piles.size == 2
}

fn with_places_traded(original: Pairing, pair: pairing.Couple) -> Pairing {
  var names = copy pairing.guests
  names.swap(pair.first, pair.second)
  couples =
    original.couples.map(couple => pairing.Couple.of(names[couple.first], names[couple.second]))
  Pairing.of(couples.sorted_by(couple => couple.first)) else panic("a trade repeats nobody")
}

test "every party can be solved within its par" {
  set_time_limit(120s)
  party = each(Party.all)
  var game = Game(party, 1), left = game.possibilities()
  while left.size > 1 and game.dinners.size < party.par {
    game.serve(propose(left, game.tables))
    left.retain(pairing => game.dinners[game.dinners.size - 1].fits(game.tables, pairing))
  }

  expect left == [game.secret]
}

// Every way to divide the guests among three tables of four, ignoring which table is which.
fn every_division() -> List<Seating> {
  var seatings = List<Seating>()
  fours = List
    .filled_by(1 << guest_count, bits => pairing.guests.filter(guest => (bits >> guest) & 1 == 1))
    .filter(company => company.size == 4)
  for first in fours.filter(company => company.has(0)) {
    others = pairing.guests.filter(guest => not first.has(guest))
    for second in fours.filter(
      company => company.has(others[0]) and company.all(guest => others.has(guest))
    ) {
      var seating = Seating.in_order()
      for chair, guest in first + second { seating.swap(guest, seating.guest_in(chair)) }

      seatings.push(seating)
    }
  }

  seatings
}

test "late in a party, the planner finds as even a seating as trying them all does" {
  set_time_limit(120s)
  seatings = every_division()
  expect seatings.size == 5775
  for seed in 0..4 {
    var rng = random.new(seed)
    game = Game.replay(:harvest, seed, List.filled_by(3, _ => Seating.shuffled(edit rng)))
    left = game.possibilities()
    best = seatings.map(seating => Split.of(left, game.tables, seating).crowding()).min()
    expect Split.of(left, game.tables, propose(left, game.tables)).crowding() == best
  }
}
