// Single reports, and what some of them prove together.
import ./dinner { Report }
import ./game { Game }
import ./jotting { Jotting }
import ./pairing { Pairing }
import ./party { Table }
import ./seating { Seating }

// What one aunt said at one dinner. `dinner` is that dinner's index.
pub data Clue { dinner: Size, table: Table, seating: Seating, report: Report }

// It's just what that table's aunt said at that dinner.
pub spec fn Clue.is_from(self, game: Game) -> Bool {
  game.dinners.get(@dinner) is some(dinner)
    and @seating == dinner.seating
    and any at, table in game.tables { @table == table and @report == dinner.reports[at] }
}

// Every report so far, oldest first.
pub fn clues_of(game: Game) -> List<Clue> {
  claim every clue in result { clue.is_from(game) }
  claim every pairing: Pairing {
    leaves(result, pairing)
      == every dinner in game.dinners { dinner.is_true_of(game.tables, pairing) }
  }

  var clues = List<Clue>()
  for index, dinner in game.dinners {
    for at, table in game.tables {
      clues.push(Clue { dinner: index, table, seating: dinner.seating, report: dinner.reports[at] })
    }
  }

  prove every index, dinner in game.dinners {
    every at, table in game.tables {
      clues.has(Clue { dinner: index, table, seating: dinner.seating, report: dinner.reports[at] })
    }
  }

  clues
}

pub fn Clue.allows(self, pairing: Pairing) -> Bool {
  claim if (@report is :exactly(_)) != @table.aunt.is_coy {
    result == @report.is_true_at(@table, @seating, pairing)
  }

  @report.allows(pairing.couples.count(couple => @seating.has_both_in(@table.circle, couple)))
}

pub fn leaves(reason: [Clue], pairing: Pairing) -> Bool { reason.all(clue => clue.allows(pairing)) }

// Whether the jotting is true of each of the suspects that these reports leave.
pub fn proves(reason: [Clue], jotting: Jotting, suspects: [Pairing]) -> Bool {
  suspects.all(pairing => jotting.is_true_of(pairing) or not leaves(reason, pairing))
}

// Drops each report that the proof of this jotting can spare.
pub fn pared(clues: [Clue], jotting: Jotting, suspects: [Pairing]) -> List<Clue> {
  claim if proves(clues, jotting, suspects) { proves(result, jotting, suspects) }
  claim every clue in result { clues.has(clue) }

  rivals = suspects.filter(pairing => not jotting.is_true_of(pairing))
  var reason: List<Clue> = clues
  for clue in clues {
    fewer = reason.filter(other => other != clue)
    if not rivals.any(rival => leaves(fewer, rival)) { reason = fewer }
  }

  reason
}
