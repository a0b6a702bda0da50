// With so few tables and shuffles to choose from, seatings often come round again.
type Few = Int where 0 <= it < 4
type Change = exchange(Few, Few) | swap(Guest, Guest) | shuffle(Few)
type Changes = List<Change> where it.size <= 12

// As many guests change tables as the smaller one has.
fn exchange_tables(edit evening: Evening, one: Int, other: Int) {
  tables = evening.party.tables()
  (from, to) = (tables[one % tables.size].circle, tables[other % tables.size].circle)
  for at in 0..min(from.size, to.size) {
    evening.swap(
      evening.seating.guest_in(from.first_chair + at),
      evening.seating.guest_in(to.first_chair + at),
    )
  }
}

// What a dinner asks: each company, and whether it will only be told odd or even.
fn questions(evening: Evening) -> List<(Bool, List<Guest>)> {
  evening.party.tables()
    .map(table => (table.aunt == :odile, evening.seating.guests_in(table.circle)))
    .sorted()
}

test "a dinner is served just when no earlier one asked the same" (party: Party, changes: Changes) {
  var evening = Evening(party, 1)
  evening.serve()
  var asked: List<List<(Bool, List<Guest>)>> = [questions(evening)]
  for change in changes {
    match change {
      :exchange(one, other) => exchange_tables(edit evening, one, other)
      :swap(one, other) => evening.swap(one, other)
      :shuffle(seed) => evening.shuffle(seed)
    }

    evening.serve()
    if not asked.has(questions(evening)) { asked.push(questions(evening)) }
    expect evening.served.size == asked.size
  }
}
