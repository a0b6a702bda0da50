import ./pairing { Couple }
import ./party { Party }

// Seated in order at tables of four, two couples are at the middle table and one is at the last.
fn example() -> Pairing {
  couples = [(0, 8), (4, 5), (6, 7), (9, 11)].map(((one, other)) => Couple.of(one, other))
  Pairing.of(couples) else panic("that's a pairing")
}

test "each aunt counts the couples who are both at her table" {
  expect reports_for(Party.harvest.tables(), Seating.in_order(), example())
    == [:exactly(0), :exactly(2), :exactly(1)]
}

test "the coy aunt only says whether her number is odd" {
  var seating = Seating.in_order()
  expect reports_for(Party.riviera.tables(), seating, example())
    == [:exactly(0), :even, :exactly(1)]
  seating.swap(4, 8)
  seating.swap(8, 1)
  expect reports_for(Party.riviera.tables(), seating, example()) == [:exactly(1), :odd, :exactly(1)]
}
