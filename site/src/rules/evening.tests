fn lined_up(pairs: [(Guest, Guest)]) -> Evening {
  var evening = Evening(:vicarage, 1)
  evening.line_up(pairs.map(((one, other)) => Couple.of(one, other)))
  evening
}

test "the dance is won when all the secret couples are partners, and not before the music" {
  var evening = lined_up([(0, 6), (2, 7), (4, 11)])
  expect not evening.is_won()
  evening.dance()
  expect evening.is_won() and evening.roses() == 3
}

test "the unattached may change partners, but the sweethearts may not" {
  for (one, other, is_won) in [(1, 9, true), (0, 6, true), (0, 9, false), (0, 2, false)] {
    var evening = lined_up([(0, 6), (2, 7), (4, 11)])
    evening.swap(one, other)
    evening.dance()
    expect evening.is_won() == is_won
  }
}

test "going back to dinner finds the seating as it was left" {
  var evening = lined_up([(0, 6)])
  evening.swap(1, 9)
  evening.serve()
  evening.return_to_dinner()
  expect Evening { ..evening, waiting_line_up: none } == Evening(:vicarage, 1)
}

// Another tab may still have its buttons for a moment after this one has danced.
test "no move changes an evening that's over" {
  var evening = lined_up([(0, 6)])
  evening.cycle_mark(0, 6)
  evening.dance()
  danced = copy evening
  evening.shuffle(5)
  evening.cycle_mark(1, 2)
  evening.erase_marks()
  expect evening == danced
}
