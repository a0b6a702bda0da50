// A jotting is what one cross, heart or ring says of its two guests, whether or not it's drawn. How
// a square of the notebook looks is another thing, which sheet.stet calls its `Mark`.
import ./pairing { Guest, Pairing, guest_count }

// A heart says that its two guests are matched, and a cross that they aren't. On the diagonal, a
// heart is drawn as a ring.
pub data Jotting { one: Guest, other: Guest, is_heart: Bool } where one <= other

// Hearts and rings come before crosses, and each kind is in reading order.
pub fn all_jottings() -> List<Jotting> {
  claim every jotting: Jotting { result.has(jotting) }

  in_reading_order(true) + in_reading_order(false)
}

fn in_reading_order(is_heart: Bool) -> List<Jotting> {
  claim every jotting: Jotting { result.has(jotting) == (jotting.is_heart == is_heart) }

  var jottings = List<Jotting>()
  for one in 0..guest_count {
    for other in one..guest_count {
      invariant every jotting: Jotting {
        jottings.has(jotting)
          == (jotting.is_heart == is_heart
            and (jotting.one < one or (jotting.one == one and jotting.other < other)))
      }

      jottings.push(Jotting { one, other, is_heart })
    }
  }

  jottings
}

// The two guests may be given in either order, here and for a cross.
pub fn Jotting.heart(one: Guest, other: Guest) -> Jotting {
  Jotting { one: min(one, other), other: max(one, other), is_heart: true }
}

pub fn Jotting.cross(one: Guest, other: Guest) -> Jotting { Jotting.heart(one, other).opposite() }

// Its row and column. The mirror image of that square shows it too.
pub fn Jotting.square(self) -> (Guest, Guest) { (@one, @other) }

pub fn Jotting.opposite(self) -> Jotting { Jotting { ..self, is_heart: not @is_heart } }

pub fn Jotting.has(self, guest: Guest) -> Bool { @one == guest or @other == guest }

pub spec fn Jotting.across_from(self, guest: Guest) -> Guest {
  if @one == guest { @other } else { @one }
}

// Whether this is one of the jottings that say that the guest has just these choices.
pub spec fn Jotting.is_drawn_for(self, guest: Guest, choices: [Guest]) -> Bool {
  @has(guest)
    and if @is_heart {
      choices == [@across_from(guest)]
    } else {
      choices.size != 1 and not choices.has(@across_from(guest))
    }
}

pub fn Jotting.is_at(self, row: Guest, column: Guest) -> Bool {
  @square() == (row, column) or @square() == (column, row)
}

// Besides itself, a heart shows a cross in every other square of its guests' rows.
pub fn Jotting.shows(self, jotting: Jotting) -> Bool {
  jotting == self
    or (@is_heart
      and not jotting.is_heart
      and jotting != @opposite()
      and (jotting.has(@one) or jotting.has(@other)))
}

pub fn Jotting.is_true_of(self, pairing: Pairing) -> Bool {
  (pairing.match_of(@one) == @other) == @is_heart
}

pub fn Jotting.is_sound(self, possibilities: [Pairing]) -> Bool {
  possibilities.all(pairing => @is_true_of(pairing))
}

pub fn Jotting.is_mistake(self, possibilities: [Pairing]) -> Bool {
  not possibilities.any(pairing => @is_true_of(pairing))
}

test "a jotting is sound if it's true of every pairing, and a mistake if it's true of none" {
  // Guest 0 loves either 1 or 2, and 3 is unattached.
  possibilities = [1, 2].filter_map(loved => Pairing.of([pairing.Couple.of(0, loved)]))
  for (one, other, is_sound, is_mistake) in [
    (0, 1, false, false), (2, 2, false, false), (3, 3, true, false), (3, 0, false, true),
  ] {
    heart = Jotting.heart(one, other)
    cross = heart.opposite()
    expect heart.is_sound(possibilities) == is_sound and cross.is_mistake(possibilities) == is_sound
    expect heart.is_mistake(possibilities) == is_mistake
      and cross.is_sound(possibilities) == is_mistake
  }
}
