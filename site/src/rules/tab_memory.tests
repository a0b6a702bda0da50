test "a shuffle can still be undone after a hint" {
  var evening = Evening(:vicarage, 1)
  evening.serve()
  evening.shuffle(5)
  shuffles = Shuffles { before: Seating.in_order(), after: evening }
  evening.note_hint()
  evening.undo_shuffle(shuffles)
  expect evening.seating == Seating.in_order() and evening.has_had_hint
}

// Whether the three still hold, if each was made just before the move.
fn held_after(is_on_floor: Bool, make_move: fn(edit Evening)) -> (Bool, Bool, Bool) {
  var evening = Evening(:vicarage, 1)
  evening.serve()
  evening.note_hint()
  evening.shuffle(5)
  if is_on_floor { evening.line_up([]) }
  shuffles = Shuffles { before: Seating.in_order(), after: evening }
  heart = FloorHeart { couple: Couple.of(0, 6), before: Seating.in_order(), after: evening }
  hint = OpenHint { hint: Hint { advice: :nothing_more, reason: [], guesses: [] }, after: evening }
  make_move(edit evening)
  (shuffles.holds_in(evening), heart.holds_in(evening), hint.holds_in(evening))
}

test "at the tables, a mark or the butler ends only the hint, and a swap only the shuffles" {
  expect held_after(false, _ => {}) == (true, false, true)
  expect held_after(false, evening => evening.cycle_mark(0, 6)) == (true, false, false)
  expect held_after(false, evening => evening.toggle_butler()) == (true, false, false)
  expect held_after(false, evening => evening.swap(0, 6)) == (false, false, true)
  expect held_after(false, evening => evening.line_up([])) == (false, false, true)
  expect held_after(false, evening => evening.serve()) == (false, false, false)
}

test "on the floor, any change ends the heart, and another hint is no change" {
  expect held_after(true, evening => evening.note_hint()) == (false, true, true)
  expect held_after(true, evening => evening.swap(0, 6)) == (false, false, true)
  expect held_after(true, evening => evening.return_to_dinner()) == (false, false, true)
  expect held_after(true, evening => evening.cycle_mark(0, 6)) == (false, false, false)
  expect held_after(true, evening => evening.dance()) == (false, false, false)
}
