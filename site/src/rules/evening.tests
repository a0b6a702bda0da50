import ./jotting { Jotting }

fn lined_up(pairs: [(Guest, Guest)]) -> Evening {
  var evening = Evening(:vicarage, 1)
  evening.line_up(pairs.map(((one, other)) => Couple.of(one, other)))
  evening
}

test "returning to dinner finds the seating as it was left" {
  var evening = lined_up([(0, 6)])
  evening.swap(1, 9)
  evening.serve()
  evening.return_to_dinner()
  expect Evening { ..evening, waiting_line_up: none } == Evening(:vicarage, 1)
}

// Another tab may still have its buttons for a moment after this one has danced.
test "no move changes an evening that's over" {
  var evening = lined_up([(0, 6)])
  evening.cycle_mark(0, 6)
  evening.dance()
  danced = copy evening
  evening.shuffle(5)
  evening.cycle_mark(1, 2)
  evening.follow_hint(:mistake(Jotting.cross(0, 6)))
  evening.follow_hint(:step(1, [2]))
  evening.erase_marks()
  expect evening == danced
}

test "a hint can be had from the first dinner until the dance, while the butler is away" {
  var evening = Evening(:vicarage, 1)
  expect not evening.can_have_hint()
  evening.serve()
  expect evening.can_have_hint()
  evening.toggle_butler()
  expect not evening.can_have_hint()
  evening.toggle_butler()
  evening.line_up([])
  expect evening.can_have_hint()
  evening.dance()
  expect not evening.can_have_hint()
}
