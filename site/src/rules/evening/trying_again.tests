test "trying a dinner again is like playing up to it afresh, apart from the help that was had" {
  (kept, has_help) = (each(0..3), each(false, true))
  var played = Evening(:hunt, 5), again = Evening(:hunt, 5)
  for dinner in 0..3 {
    played.shuffle(dinner)
    played.serve()
    if dinner <= kept { again.shuffle(dinner) }
    if dinner < kept { again.serve() }
  }

  played.cycle_mark(0, 6)
  if has_help {
    played.note_hint()
    played.toggle_butler()
    again = Evening { ..again, butler: :dismissed, has_had_hint: true }
  }

  played.line_up([Couple.of(0, 6)])
  played.dance()
  expect played.tried_again_from(kept, played.served[kept]) == again
}
