import random
import ./game { Game }
import ./party { Party }
import ./split { Split }

test "the quick measure agrees with the plain one" (party: Party, seed: u16) {
  // A pile's last word may be full, or have only one pairing in it.
  var rng = random.new(seed)
  pairings = List.filled_by(60 + seed % 8, _ => Pairing.draw(party.couple_count, edit rng))
  (tables, seating) = (party.tables(), Seating.shuffled(edit rng))
  census = Census.of(pairings, tables)
  sortings = tables.map(table => {
    copy census.piles_for(table, company_of(seating.guests_in(table.circle)))
  })

  var piles: List<Pile> = [copy census.whole]
  for sorting in sortings[2..] { piles = divided(piles, sorting) }

  plain = Split.of(pairings, tables, seating).crowding()
  expect crowding_below(plain + 1, piles, sortings[0], sortings[1]) == plain
  expect crowding_below(plain, piles, sortings[0], sortings[1]) is none
}

test "the last two pairings are always told apart" (party: Party, seed: u16) {
  // Two pairings are hardest to tell apart if they differ only in who two of the guests are.
  var rng = random.new(seed)
  truth = Pairing.draw(party.couple_count, edit rng)
  pair = all_couples[rng.below(all_couples.size)]
  rival = with_places_traded(truth, pair)
  if rival == truth { return }
  expect Split.of(
    [truth, rival],
    party.tables(),
    most_even_seating([truth, rival], party.tables()),
  ).piles.size == 2
}

fn with_places_traded(original: Pairing, pair: pairing.Couple) -> Pairing {
  var names = copy pairing.guests
  names.swap(pair.first, pair.second)
  couples =
    original.couples.map(couple => pairing.Couple.of(names[couple.first], names[couple.second]))
  Pairing.of(couples.sorted_by(couple => couple.first)) else panic("a trade repeats nobody")
}

test "every party can be solved within its par" {
  set_time_limit(120s)
  party = each(Party.all)
  var game = Game(party, 1), left = game.possibilities()
  while left.size > 1 and game.dinners.size < party.par {
    game.serve(most_even_seating(left, game.tables, after: game.dinners))
    left.retain(pairing => game.dinners[game.dinners.size - 1].fits(game.tables, pairing))
  }

  expect left == [game.secret]
}

// Every way to divide the guests among these tables, after those who are `seated` at earlier ones.
// Where no aunt is coy and the tables are of one size, it's ignored which is which.
fn every_division(tables: [Table], seated: [Guest] = []) -> List<Seating> {
  table = tables.first() else {
    var seating = Seating.in_order()
    for chair, guest in seated { seating.swap(guest, seating.guest_in(chair)) }

    return [seating]
  }

  standing = guests.filter(guest => not seated.has(guest))
  is_any_table =
    tables.all(other => not other.aunt.is_coy and other.circle.size == table.circle.size)
  choices(standing, table.circle.size)
    .filter(company => company.has(standing[0]) or not is_any_table)
    .flat_map(company => every_division(tables[1..], seated + company))
}

fn choices(among: [Guest], size: Int) -> List<List<Guest>> {
  if size == 0 { return [[]] }
  first = among.first() else return []
  choices(among[1..], size - 1).map(rest => [first] + rest) + choices(among[1..], size)
}

test "the plain list has as many seatings as the formula gives" {
  set_time_limit(120s)

  // That's 12! over each table's size!, and over 3! or 4! if the tables are all alike.
  expect Party.all.map(party => every_division(party.tables()).size)
    == [5775, 5775, 15_400, 34_650, 27_720, 18_480]
}

fn expect_none_is_more_even(pairings: [Pairing], tables: [Table]) {
  best = every_division(tables).map(seating => Split.of(pairings, tables, seating).crowding()).min()
  expect Split.of(pairings, tables, most_even_seating(pairings, tables)).crowding() == best
}

test "late in a party, the planner finds as even a seating as trying them all does" {
  set_time_limit(120s)
  seed = each(0..4)
  var rng = random.new(seed)
  game = Game.replay(:harvest, seed, List.filled_by(3, _ => Seating.shuffled(edit rng)))
  expect_none_is_more_even(game.possibilities(), game.tables)
}

test "at every party, no seating is more even than the planner's" {
  set_time_limit(120s)
  party = each(Party.all)
  var rng = random.new(Int(party))
  var game = Game(party, 7), left = game.possibilities()
  while left.size > 100 {
    game.serve(Seating.shuffled(edit rng))
    left.retain(pairing => game.dinners[game.dinners.size - 1].fits(game.tables, pairing))
  }

  expect left.size > 10
  expect_none_is_more_even(left, game.tables)
}

test "passing over guests who have always sat together loses nothing" (party: Party, seed: u16) {
  set_time_limit(120s)

  // A host who moves few guests leaves many of them together.
  var rng = random.new(seed), seating = Seating.shuffled(edit rng), game = Game(party, seed)
  for _ in 0..1 + rng.below(4) {
    for _ in 0..2 { seating.swap(rng.below(guest_count), rng.below(guest_count)) }

    game.serve(seating)
  }

  left = game.possibilities()
  quick = most_even_seating(left, game.tables, after: game.dinners)
  expect Split.of(left, game.tables, quick).crowding()
    == Split.of(left, game.tables, most_even_seating(left, game.tables)).crowding()
}

// A search that only swapped guests stopped at a seating that left 1,022.
test "after the first dinner of one Hunt Ball, the best seating leaves 919 pairings on average" {
  game = Game.replay(:hunt, 7, [Seating.in_order()])
  left = game.possibilities()
  best = Split.of(left, game.tables, most_even_seating(left, game.tables, after: game.dinners))
  expect best.average_left().to_fixed(0) == "919"
}
