import ./pairing { all_pairings }
import ./party { Party }

test "one couple is at one of three tables in six ways each, or else is parted" {
  split = Split.of(all_pairings(1), Party.vicarage.tables(), Seating.in_order())
  expect split.piles.values().sorted() == [6, 6, 6, 48]
  expect split.pile([:exactly(0), :exactly(0), :exactly(0)]) == 48
  expect split.crowding() == 3 * 36 + 48 * 48
  expect split.average_left().to_fixed(2) == "36.55"
}

test "a score counts the equal piles beyond the first" {
  // Twelve pairings in piles of 3 are the best here. Piles of 4 gain two where those gain three.
  expect evenness(12, 4 * 9, 4 * 9) == 100
  expect evenness(12, 3 * 16, 4 * 9) == 66
  expect evenness(12, 2 * 36, 4 * 9) == 33
  expect evenness(12, 144, 4 * 9) == 0
  expect evenness(1, 1, 1) == 0
}
