// What the aunts say after a dinner.
import ./pairing { Pairing }
import ./party { Aunt, Table }
import ./seating { Seating }

pub type Report = exactly(couples: Int) | odd | even

// Whether this report is true of a table that had so many couples.
pub fn Report.allows(self, couples: Int) -> Bool {
  match self {
    :exactly(reported) => couples == reported
    :odd => couples % 2 == 1
    :even => couples % 2 == 0
  }
}

pub fn report_of(aunt: Aunt, couples: Size) -> Report {
  claim result.allows(couples)
  claim (result is :exactly(_)) == not aunt.is_coy

  if not aunt.is_coy { return :exactly(couples) }
  if couples % 2 == 1 { :odd } else { :even }
}

// The report is true of the couples among the guests at this table, and it gives their number
// unless the aunt is coy.
pub spec fn Report.is_true_at(self, table: Table, seating: Seating, pairing: Pairing) -> Bool {
  company = seating.guests_in(table.circle)
  couples =
    pairing.couples.count(couple => company.has(couple.first) and company.has(couple.second))
  @allows(couples) and (self is :exactly(_)) == not table.aunt.is_coy
}

// What each table's aunt would report if `pairing` were the truth.
pub fn reports_for(tables: [Table], seating: Seating, pairing: Pairing) -> List<Report> {
  claim result.size == tables.size
  claim every at, table in tables { result[at].is_true_at(table, seating, pairing) }

  tables.map(table => {
    report_of(
      table.aunt,
      pairing.couples.count(couple => seating.has_both_in(table.circle, couple)),
    )
  })
}

// Whoever the couples are, `planned` tells apart no two pairings that `earlier` didn't.
pub spec fn teaches_nothing_after(tables: [Table], earlier: Seating, planned: Seating) -> Bool {
  every one: Pairing {
    every other: Pairing {
      if reports_for(tables, earlier, one) == reports_for(tables, earlier, other) {
        reports_for(tables, planned, one) == reports_for(tables, planned, other)
      }
    }
  }
}

// Whether each company of `planned` also sat together in `earlier`, under an aunt who says just as
// much.
pub fn asks_the_same(tables: [Table], earlier: Seating, planned: Seating) -> Bool {
  claim if result { teaches_nothing_after(tables, earlier, planned) }

  tables.all(table => {
    company = planned.guests_in(table.circle)
    tables.any(
      other => other.aunt.is_coy == table.aunt.is_coy and earlier.guests_in(other.circle) == company
    )
  })
}

pub data Dinner { seating: Seating, reports: List<Report> }

pub fn Dinner.fits(self, tables: [Table], pairing: Pairing) -> Bool {
  claim result == @is_true_of(tables, pairing)

  @reports == reports_for(tables, @seating, pairing)
}

pub spec fn Dinner.is_true_of(self, tables: [Table], pairing: Pairing) -> Bool {
  @reports.size == tables.size
    and every at, table in tables { @reports[at].is_true_at(table, @seating, pairing) }
}

// Those of the pairings that these dinners' reports leave possible.
pub spec fn left_by(dinners: [Dinner], tables: [Table], pairings: [Pairing]) -> [Pairing] {
  pairings.filter(pairing => every dinner in dinners { dinner.is_true_of(tables, pairing) })
}
