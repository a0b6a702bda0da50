test "twelve guests can be paired in as many ways as the formula gives" {
  // With k couples, that's 12! / (k! × 2^k × (12 - 2k)!).
  for couple_count, ways in [1, 66, 1485, 13_860, 51_975, 62_370, 10_395] {
    expect all_pairings(couple_count).size == ways
  }
}

test "a guest can't be in two couples" {
  expect Pairing.of([Couple { first: 0, second: 5 }, Couple { first: 2, second: 5 }]) is none
  expect Pairing.of([Couple { first: 0, second: 5 }, Couple { first: 5, second: 6 }]) is none
  expect Pairing.of([Couple { first: 0, second: 5 }, Couple { first: 0, second: 6 }]) is none
}

test "love is returned, and some guests have no sweetheart" {
  pairing = Pairing.of([Couple { first: 0, second: 5 }]) else panic("that's a pairing")
  expect pairing.match_of(0) == 5 and pairing.match_of(5) == 0
  expect pairing.match_of(1) == 1
}

test "a drawn pairing favors nobody" {
  var rng = random.new(1), times_drawn = Map<Couple, Int>()
  for _ in 0..2200 {
    for couple in Pairing.draw(3, edit rng).couples { times_drawn.get_or_insert(couple, 0) += 1 }
  }

  // Each of the 66 couples should come up about 100 times.
  expect times_drawn.size == 66
  expect times_drawn.all((_, times) => 65 <= times <= 135)
}
