// The three things that one tab remembers about the game. None is saved, so no other tab has them,
// and a reload ends them.
//
// Each keeps the evening as it was just `after` the press that made it, and `holds_in` says how far
// the game may move on from there before it lapses. That's different for each, on purpose.
import ./evening { Evening }
import ./hint { Hint }
import ./pairing { Couple, Guest }
import ./seating { Seating }

// One or more shuffles in a row, which can be undone, and the seating before the first.
pub data Shuffles { before: Seating, after: Evening }

// It outlasts changes to the marks and the help, and no others.
pub fn Shuffles.holds_in(self, evening: Evening) -> Bool {
  evening.stage == :dining and evening.is_same_but_for_marks_and_help(@after)
}

// A heart that was drawn on the floor, which can be taken back, and the line-up before it brought
// its couple together.
pub data FloorHeart { couple: Couple, before: Seating, after: Evening }

// It outlasts no change at all.
pub fn FloorHeart.holds_in(self, evening: Evening) -> Bool {
  evening.stage is :lining_up(_) and evening == @after
}

pub fn FloorHeart.is_at(self, row: Guest, column: Guest) -> Bool {
  row != column and @couple == Couple.of(row, column)
}

// The hint that's showing.
pub data OpenHint { hint: Hint, is_told: Bool = false, after: Evening }

// It outlasts moving the guests, and going to the floor and back.
pub fn OpenHint.holds_in(self, evening: Evening) -> Bool {
  evening.can_have_hint()
    and evening.has_had_hint
    and (evening.party, evening.seed) == (@after.party, @after.seed)
    and evening.served == @after.served
    and evening.notebook == @after.notebook
}
