// The player's own pencil marks. A guest who is matched with themselves is marked as unattached.
import json { Json }
import ./jotting { Jotting }
import ./pairing { Guest, guest_count }

pub type Notebook {
  // Whom each guest shares a heart with.
  pub readonly hearts: List<Guest?>,
  // The `square` of each cross. They aren't whole jottings, since this is how saves have them.
  crosses: List<(Guest, Guest)>,
} where hearts.size == guest_count
  // A heart is on both of its guests, so nobody can be given two.
  claim every guest in 0..guest_count {
    if @hearts[guest] is some(other) { @hearts[other] == guest }
  }

pub Notebook is Json

pub fn Notebook.new() -> Notebook {
  Notebook { hearts: List.filled(guest_count, none), crosses: [] }
}

pub fn Notebook.has(self, jotting: Jotting) -> Bool {
  if jotting.is_heart {
    @hearts[jotting.one] == jotting.other
  } else {
    @crosses.has(jotting.square())
  }
}

pub fn Notebook.has_cross(self, one: Guest, other: Guest) -> Bool {
  @has(Jotting.cross(one, other))
}

// No other square's mark has been lost, apart from a heart that one of these two had.
pub spec fn Notebook.keeps_other_marks(self, before: Notebook, one: Guest, other: Guest) -> Bool {
  keeps_crosses = every square: (Guest, Guest) {
    square == Jotting.cross(one, other).square()
      or @crosses.has(square) == before.crosses.has(square)
  }

  keeps_crosses and every guest: Guest {
    if before.hearts[guest] is some(loved) {
      @hearts[guest] == loved or guest == one or guest == other or loved == one or loved == other
    }
  }
}

// A blank becomes a cross, a cross becomes a heart, and a heart is rubbed out.
pub fn Notebook.cycle(edit self, one: Guest, other: Guest) {
  claim @keeps_other_marks(old self, one, other)

  (cross, heart) = (Jotting.cross(one, other), Jotting.heart(one, other))
  if @has(heart) {
    @rub_out(heart)
  } else if @has(cross) {
    @rub_out(cross)
    @draw(heart)
  } else {
    @draw(cross)
  }
}

pub fn Notebook.rub_out(edit self, wrong: Jotting) {
  claim every jotting: Jotting { @has(jotting) == (old @has(jotting) and jotting != wrong) }

  if not wrong.is_heart {
    @crosses.retain(square => square != wrong.square())
  } else if @has(wrong) {
    @rub_out_heart(wrong.one)
  }
}

// Draws the heart or ring if there's one choice, and otherwise crosses out the rest of the row.
pub fn Notebook.pencil_in(edit self, guest: Guest, choices: [Guest]) {
  // No jotting is lost, apart from a heart that a new heart's guest had.
  claim every jotting: Jotting {
    is_displaced =
      jotting.is_heart and choices is [only] and (jotting.has(guest) or jotting.has(only))
    @has(jotting)
      == (jotting.is_drawn_for(guest, choices) or (old @has(jotting) and not is_displaced))
  }

  if choices is [only] {
    @draw(Jotting.heart(guest, only))
    return
  }

  for other in 0..guest_count {
    invariant every jotting: Jotting {
      @has(jotting)
        == (old @has(jotting)
          or (jotting.is_drawn_for(guest, choices) and jotting.across_from(guest) < other))
    }

    if not choices.has(other) { @draw(Jotting.cross(guest, other)) }
  }
}

// A heart replaces any that its guests had.
fn Notebook.draw(edit self, jotting: Jotting) {
  if jotting.is_heart {
    (one, other) = jotting.square()
    @rub_out_heart(one)
    @rub_out_heart(other)
    @hearts[one] = other
    @hearts[other] = one
  } else if not @has(jotting) {
    @crosses.push(jotting.square())
  }
}

fn Notebook.rub_out_heart(edit self, guest: Guest) {
  other = @hearts[guest] else return
  @hearts[guest] = none
  @hearts[other] = none
}

test "a mark goes from blank to cross to heart to blank, from either side" {
  var notebook = Notebook()
  notebook.cycle(7, 2)
  expect notebook.has_cross(2, 7)
  notebook.cycle(2, 7)
  expect notebook.hearts[7] == 2 and not notebook.has_cross(2, 7)
  notebook.cycle(7, 2)
  expect notebook == Notebook()
}

test "rubbing out blanks one square, from either side, and no other" {
  var notebook = Notebook()
  for (one, other) in [(2, 5), (2, 9), (2, 7), (2, 7)] { notebook.cycle(one, other) }

  notebook.rub_out(Jotting.cross(5, 2))
  expect notebook.hearts[2] == 7 and notebook.crosses == [(2, 9)]
  notebook.rub_out(Jotting.heart(7, 2))
  expect notebook.hearts == Notebook().hearts and notebook.crosses == [(2, 9)]
}

test "one choice is pencilled in as a heart or ring, and several by crossing out the rest" {
  var notebook = Notebook()
  notebook.pencil_in(3, [3])
  notebook.pencil_in(7, [0])
  expect notebook.hearts[3] == 3 and notebook.hearts[0] == 7 and notebook.crosses == []
  for _ in 0..2 { notebook.pencil_in(0, [6, 7]) }

  expect pairing.guests.filter(other => not notebook.has_cross(0, other)) == [6, 7]
  expect notebook.hearts[0] == 7 and notebook.crosses.size == 10
}
