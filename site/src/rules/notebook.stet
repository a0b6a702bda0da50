// The player's own pencil marks. A guest who is matched with themselves is marked as unattached.
import json { Json }
import ./pairing { Guest, guest_count }

pub type Notebook {
  // Whom each guest shares a heart with.
  pub readonly hearts: List<Guest?>,
  crosses: List<(Guest, Guest)>,
} where hearts.size == guest_count
  // A heart is on both of its guests, so nobody can be given two.
  claim every guest in 0..guest_count {
    if @hearts[guest] is some(other) { @hearts[other] == guest }
  }

pub Notebook is Json

pub fn Notebook.new() -> Notebook {
  Notebook { hearts: List.filled(guest_count, none), crosses: [] }
}

pub fn Notebook.has_cross(self, one: Guest, other: Guest) -> Bool {
  @crosses.has(in_order(one, other))
}

// No other square's mark has been lost, apart from a heart that one of these two had.
pub spec fn Notebook.keeps_other_marks(self, before: Notebook, one: Guest, other: Guest) -> Bool {
  keeps_crosses = every cross: (Guest, Guest) {
    cross == in_order(one, other) or @crosses.has(cross) == before.crosses.has(cross)
  }

  keeps_crosses and every guest: Guest {
    if before.hearts[guest] is some(loved) {
      @hearts[guest] == loved or guest == one or guest == other or loved == one or loved == other
    }
  }
}

// A blank becomes a cross, a cross becomes a heart, and a heart is rubbed out.
pub fn Notebook.cycle(edit self, one: Guest, other: Guest) {
  claim @keeps_other_marks(old self, one, other)

  if @hearts[one] == other {
    @rub_out_heart(one)
  } else if @has_cross(one, other) {
    @crosses.retain(cross => cross != in_order(one, other))
    @draw_heart(one, other)
  } else {
    @crosses.push(in_order(one, other))
  }
}

fn Notebook.draw_heart(edit self, one: Guest, other: Guest) {
  @rub_out_heart(one)
  @rub_out_heart(other)
  @hearts[one] = other
  @hearts[other] = one
}

fn Notebook.rub_out_heart(edit self, guest: Guest) {
  other = @hearts[guest] else return
  @hearts[guest] = none
  @hearts[other] = none
}

fn in_order(one: Guest, other: Guest) -> (Guest, Guest) { (min(one, other), max(one, other)) }

test "a mark goes from blank to cross to heart to blank, from either side" {
  var notebook = Notebook()
  notebook.cycle(7, 2)
  expect notebook.has_cross(2, 7)
  notebook.cycle(2, 7)
  expect notebook.hearts[7] == 2 and not notebook.has_cross(2, 7)
  notebook.cycle(7, 2)
  expect notebook == Notebook()
}
