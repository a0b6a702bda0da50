test "a dinner at which nobody blushes leaves the pairings that part every couple" {
  var game = Game(:vicarage, 1)
  game.serve(Seating.in_order())
  expect game.dinners[0].reports == [:exactly(0), :exactly(0), :exactly(0)]

  // Three couples can join three tables of four in these ways: all between the same two tables
  // (3 × 96), two between one pair and one between another (6 × 72 × 8), or one for each (12³).
  expect game.possibilities().size == 3 * 96 + 6 * 72 * 8 + 12 * 12 * 12
}

test "an invitation always hides the same couples, so that saved games and links keep their meaning" {
  expect Game(:vicarage, 1).secret.couples.map(couple => (couple.first, couple.second))
    == [(0, 6), (2, 7), (4, 11)]
  expect [Party.harvest, :regatta, :riviera, :hunt, :masquerade].map(
    party => secret_of(party, 1).couples.map(couple => "{couple.first}+{couple.second}").join(" ")
  )
    == [
      "0+10 1+2 3+8 4+5 6+11 7+9",
      "0+3 1+11 2+10 6+9",
      "0+1 2+4 3+11 5+6 7+8 9+10",
      "1+8 2+7 3+10 6+11",
      "0+2 1+10 4+7 5+8 6+9",
    ]
}

test "an aunt recalls her own report of the same guests, in whatever chairs" {
  // Ada loves Greta, so Maud has a couple once Greta takes Basil's place.
  var first = Seating.in_order(), second = Seating.in_order()
  second.swap(1, 6)
  game = Game.replay(:vicarage, 1, [first, second])
  second.swap(0, 2)
  expect game.recall(0, second) == :exactly(1) and game.recall(0, first) == :exactly(0)

  // These four have dined together, but it wasn't Winifred who saw them.
  for chair in 0..4 { first.swap(chair, chair + 8) }

  expect game.recall(2, first) is none
}
