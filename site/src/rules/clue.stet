// Single reports, and what some of them prove together.
import ./dinner { Dinner, Report }
import ./jotting { Jotting }
import ./pairing { Pairing }
import ./party { Table }
import ./seating { Seating }

// What one aunt said at one dinner. `dinner` is that dinner's index.
pub data Clue { dinner: Size, table: Table, seating: Seating, report: Report }

// Every report so far, oldest first.
pub fn clues_of(dinners: [Dinner], tables: [Table]) -> List<Clue> {
  var clues = List<Clue>()
  for index, dinner in dinners {
    for at, table in tables {
      clues.push(Clue { dinner: index, table, seating: dinner.seating, report: dinner.reports[at] })
    }
  }

  clues
}

pub fn Clue.allows(self, pairing: Pairing) -> Bool {
  @report.allows(pairing.couples.count(couple => @seating.has_both_in(@table.circle, couple)))
}

pub fn leaves(reason: [Clue], pairing: Pairing) -> Bool { reason.all(clue => clue.allows(pairing)) }

// Whether the mark is true of each of the suspects that these reports leave.
pub fn proves(reason: [Clue], mark: Jotting, suspects: [Pairing]) -> Bool {
  suspects.all(pairing => mark.is_true_of(pairing) or not leaves(reason, pairing))
}

// Drops each report that the proof of this mark can spare.
pub fn pared(clues: [Clue], mark: Jotting, suspects: [Pairing]) -> List<Clue> {
  rivals = suspects.filter(pairing => not mark.is_true_of(pairing))
  var reason: List<Clue> = clues
  for clue in clues {
    fewer = reason.filter(other => other != clue)
    if not rivals.any(rival => leaves(fewer, rival)) { reason = fewer }
  }

  reason
}
