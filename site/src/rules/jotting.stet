// What a mark in the notebook says, and whether the reports bear it out.
import ./pairing { Guest, Pairing, guest_count }

// A heart says that its two guests are matched, and a cross that they aren't. On the diagonal, a
// heart is drawn as a ring.
pub data Jotting { one: Guest, other: Guest, is_heart: Bool } where one <= other

// Hearts and rings come before crosses, and each kind is in reading order.
pub fn all_jottings() -> List<Jotting> {
  claim every mark: Jotting { result.has(mark) }

  in_reading_order(true) + in_reading_order(false)
}

fn in_reading_order(is_heart: Bool) -> List<Jotting> {
  claim every mark: Jotting { result.has(mark) == (mark.is_heart == is_heart) }

  var marks = List<Jotting>()
  for one in 0..guest_count {
    for other in one..guest_count {
      invariant every mark: Jotting {
        marks.has(mark)
          == (mark.is_heart == is_heart
            and (mark.one < one or (mark.one == one and mark.other < other)))
      }

      marks.push(Jotting { one, other, is_heart })
    }
  }

  marks
}

pub fn Jotting.of(one: Guest, other: Guest, is_heart: Bool) -> Jotting {
  Jotting { one: min(one, other), other: max(one, other), is_heart }
}

pub fn Jotting.opposite(self) -> Jotting { Jotting { ..self, is_heart: not @is_heart } }

pub fn Jotting.has(self, guest: Guest) -> Bool { @one == guest or @other == guest }

pub spec fn Jotting.across_from(self, guest: Guest) -> Guest {
  if @one == guest { @other } else { @one }
}

// Whether this is one of the marks that say that the guest has just these choices.
pub spec fn Jotting.is_drawn_for(self, guest: Guest, choices: [Guest]) -> Bool {
  @has(guest)
    and if @is_heart {
      choices == [@across_from(guest)]
    } else {
      choices.size != 1 and not choices.has(@across_from(guest))
    }
}

pub fn Jotting.is_at(self, row: Guest, column: Guest) -> Bool {
  self == Jotting.of(row, column, @is_heart)
}

// Besides itself, a heart shows a cross in every other square of its guests' rows.
pub fn Jotting.shows(self, mark: Jotting) -> Bool {
  mark == self
    or (@is_heart
      and not mark.is_heart
      and mark != @opposite()
      and (mark.has(@one) or mark.has(@other)))
}

pub fn Jotting.is_true_of(self, pairing: Pairing) -> Bool {
  (pairing.match_of(@one) == @other) == @is_heart
}

pub fn Jotting.is_sound(self, possibilities: [Pairing]) -> Bool {
  possibilities.all(pairing => @is_true_of(pairing))
}

pub fn Jotting.is_mistake(self, possibilities: [Pairing]) -> Bool {
  not possibilities.any(pairing => @is_true_of(pairing))
}

test "a mark is sound if it's true of every pairing, and a mistake if it's true of none" {
  // Guest 0 loves either 1 or 2, and 3 is unattached.
  possibilities = [1, 2].filter_map(loved => Pairing.of([pairing.Couple.of(0, loved)]))
  for (one, other, is_sound, is_mistake) in [
    (0, 1, false, false), (2, 2, false, false), (3, 3, true, false), (3, 0, false, true),
  ] {
    heart = Jotting.of(one, other, true)
    cross = heart.opposite()
    expect heart.is_sound(possibilities) == is_sound and cross.is_mistake(possibilities) == is_sound
    expect heart.is_mistake(possibilities) == is_mistake
      and cross.is_sound(possibilities) == is_mistake
  }
}
