import ./jotting { Jotting }

fn lined_up(pairs: [(Guest, Guest)]) -> Evening {
  var evening = Evening(:vicarage, 1)
  evening.line_up(pairs.map(((one, other)) => Couple.of(one, other)))
  evening
}

test "the dance is won when all the secret couples are partners, and not before the music" {
  var evening = lined_up([(0, 6), (2, 7), (4, 11)])
  expect not evening.is_won()
  evening.dance()
  expect evening.is_won() and evening.roses() == 3
}

test "the unattached may change partners, but the sweethearts may not" {
  for (one, other, is_won) in [(1, 9, true), (0, 6, true), (0, 9, false), (0, 2, false)] {
    var evening = lined_up([(0, 6), (2, 7), (4, 11)])
    evening.swap(one, other)
    evening.dance()
    expect evening.is_won() == is_won
  }
}

test "going back to dinner finds the seating as it was left" {
  var evening = lined_up([(0, 6)])
  evening.swap(1, 9)
  evening.serve()
  evening.return_to_dinner()
  expect Evening { ..evening, waiting_line_up: none } == Evening(:vicarage, 1)
}

// Another tab may still have its buttons for a moment after this one has danced.
test "no move changes an evening that's over" {
  var evening = lined_up([(0, 6)])
  evening.cycle_mark(0, 6)
  evening.dance()
  danced = copy evening
  evening.shuffle(5)
  evening.cycle_mark(1, 2)
  evening.follow_hint(:mistake(Jotting.of(0, 6, false)))
  evening.follow_hint(:step(1, [2]))
  evening.erase_marks()
  expect evening == danced
}

test "a hint can be had from the first dinner until the dance, while the butler is away" {
  var evening = Evening(:vicarage, 1)
  expect not evening.can_have_hint()
  evening.serve()
  expect evening.can_have_hint()
  evening.toggle_butler()
  expect not evening.can_have_hint()
  evening.toggle_butler()
  evening.line_up([])
  expect evening.can_have_hint()
  evening.dance()
  expect not evening.can_have_hint()
}

test "going back to a dinner is like playing up to it again, apart from the help that was had" {
  (kept, has_help) = (each(0..3), each(false, true))
  var played = Evening(:hunt, 5), again = Evening(:hunt, 5)
  for dinner in 0..3 {
    played.shuffle(dinner)
    played.serve()
    if dinner <= kept { again.shuffle(dinner) }
    if dinner < kept { again.serve() }
  }

  played.cycle_mark(0, 6)
  if has_help {
    played.note_hint()
    played.toggle_butler()
    again = Evening { ..again, butler: :dismissed, has_had_hint: true }
  }

  played.line_up([Couple.of(0, 6)])
  played.dance()
  expect played.before_dinner(kept, played.served[kept]) == again
}

// With so few tables and shuffles to choose from, seatings often come round again.
type Few = Int where 0 <= it < 4
type Change = exchange(Few, Few) | swap(Guest, Guest) | shuffle(Few)
type Changes = List<Change> where it.size <= 12

// As many guests change tables as the smaller one has.
fn exchange_tables(edit evening: Evening, one: Int, other: Int) {
  tables = evening.party.tables()
  (from, to) = (tables[one % tables.size].circle, tables[other % tables.size].circle)
  for at in 0..min(from.size, to.size) {
    evening.swap(
      evening.seating.guest_in(from.first_chair + at),
      evening.seating.guest_in(to.first_chair + at),
    )
  }
}

// What a dinner asks: each company, and whether it will only be told odd or even.
fn questions(evening: Evening) -> List<(Bool, List<Guest>)> {
  evening.party.tables()
    .map(table => (table.aunt == :odile, evening.seating.guests_in(table.circle)))
    .sorted()
}

test "a dinner is served just when no earlier one asked the same" (party: Party, changes: Changes) {
  var evening = Evening(party, 1)
  evening.serve()
  var asked: List<List<(Bool, List<Guest>)>> = [questions(evening)]
  for change in changes {
    match change {
      :exchange(one, other) => exchange_tables(edit evening, one, other)
      :swap(one, other) => evening.swap(one, other)
      :shuffle(seed) => evening.shuffle(seed)
    }

    evening.serve()
    if not asked.has(questions(evening)) { asked.push(questions(evening)) }
    expect evening.served.size == asked.size
  }
}
