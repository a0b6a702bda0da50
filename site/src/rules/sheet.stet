// The notebook as it reads: the facts in ink, with the player's pencil marks in the gaps.
import ./dinner { Report }
import ./facts { Fact, Odds, known_fact }
import ./game { Game }
import ./notebook { Notebook }
import ./pairing { Guest, all_couples, guest_count, guests }

// `spoken_for` is what a pencilled heart leaves in the rest of its guests' rows.
pub table Mark | is_heart: Bool | is_cross: Bool | can_change: Bool {
  blank        | false          | false          | true
  pencil_cross | false          | true           | true
  pencil_heart | true           | false          | true
  spoken_for   | false          | true           | false
  ink_cross    | false          | true           | false
  ink_heart    | true           | false          | false
}

spec fn Mark.ink(self) -> Fact {
  match self {
    :ink_heart => :certain
    :ink_cross => :ruled_out
    else => :open
  }
}

pub type Sheet { marks: List<List<Mark>> }

pub fn Sheet.of(notebook: Notebook, fact: fn(Guest, Guest) -> Fact) -> Sheet {
  claim result.marks.size == guest_count and every row in result.marks { row.size == guest_count }
  claim every one: Guest {
    every other: Guest { result.marks[one][other].ink() == fact(one, other) }
  }

  // A heart that the facts have since ruled out doesn't count.
  hearts = guests.map(guest => {
    if notebook.hearts[guest] is some(other) and fact(guest, other) != :ruled_out {
      some(other)
    } else {
      none
    }
  })

  Sheet {
    marks: guests.map(one => guests.map(other => {
      match fact(one, other) {
        :certain => Mark.ink_heart
        :ruled_out => :ink_cross
        :open if hearts[one] == other => :pencil_heart
        :open if hearts[one] is not none or hearts[other] is not none => :spoken_for
        :open => if notebook.has_cross(one, other) { :pencil_cross } else { :blank }
      }
    })),
  }
}

// The sheet that the page shows. Whatever is pencilled on it, its ink is never wrong.
pub fn Sheet.during(game: Game, notebook: Notebook, odds: Odds?, is_over: Bool) -> Sheet {
  claim if odds is none or (odds is some(counted) and counted.counts(game.possibilities())) {
    every one: Guest {
      every other: Guest {
        result.marks[one][other].ink().is_true_of(game.secret, one, other)
      }
    }
  }

  claim every one: Guest {
    every other: Guest {
      result.marks[one][other].ink() == known_fact(game, odds, is_over, one, other)
    }
  }

  Sheet.of(notebook, (one, other) => known_fact(game, odds, is_over, one, other))
}

pub fn Sheet.mark(self, one: Guest, other: Guest) -> Mark { @marks[one][other] }

pub fn Sheet.couples(self) -> List<pairing.Couple> {
  all_couples.filter(pair => @mark(pair.first, pair.second).is_heart)
}

pub fn Sheet.certain_couples(self) -> List<pairing.Couple> {
  all_couples.filter(pair => @mark(pair.first, pair.second) == :ink_heart)
}

// How the marks compare with one aunt's report.
pub type Agreement = undecided | explained | contradicted

pub fn Sheet.agreement(self, company: [Guest], report: Report) -> Agreement {
  pairs = all_couples.filter(pair => company.has(pair.first) and company.has(pair.second))
  hearts = pairs.count(pair => @mark(pair.first, pair.second).is_heart)
  if report.allows(hearts) {
    return if hearts > 0 { :explained } else { :undecided }
  }

  blanks = pairs.filter(pair => @mark(pair.first, pair.second) == :blank)
  for more in 1..=most_couples_among(blanks) {
    if report.allows(hearts + more) { return :undecided }
  }

  :contradicted
}

// How many of these pairs could be couples at once.
fn most_couples_among(pairs: [pairing.Couple]) -> Int {
  pair = pairs.first() else return 0
  others = pairs.filter(other => not other.has(pair.first) and not other.has(pair.second))
  max(1 + most_couples_among(others), most_couples_among(pairs[1..]))
}
