// How evenly a seating divides the pairings that are still possible.
import ./dinner { Report, reports_for }
import ./pairing { Pairing }
import ./party { Table }
import ./seating { Seating }

// The pairings, sorted into a pile for each set of reports that the aunts could give. After the
// dinner, just one pile is left.
pub type Split { pub readonly piles: Map<List<Report>, Int> }
  claim every _, size in @piles { size > 0 }

// Each pile has just the pairings that would give its reports, and they add up to all of them.
pub spec fn Split.sorts(self, pairings: [Pairing], tables: [Table], seating: Seating) -> Bool {
  @piles.values().sum() == pairings.size and every reports: List<Report> {
    @pile(reports) == pairings.count(pairing => reports_for(tables, seating, pairing) == reports)
  }
}

pub fn Split.of(pairings: [Pairing], tables: [Table], seating: Seating) -> Split {
  claim result.sorts(pairings, tables, seating)

  var piles = Map<List<Report>, Int>()
  for at, pairing in pairings {
    invariant piles.values().sum() == at
    invariant every reports: List<Report> {
      (piles.get(reports) else 0)
        == pairings[..at].count(pairing => reports_for(tables, seating, pairing) == reports)
    }

    piles.get_or_insert(reports_for(tables, seating, pairing), 0) += 1
  }

  Split { piles }
}

pub fn Split.pile(self, reports: List<Report>) -> Int { @piles.get(reports) else 0 }

pub fn Split.total(self) -> Int { @piles.values().sum() }

// The sum of the squares of the piles. The more even they are, the smaller it is.
pub fn Split.crowding(self) -> Int { @piles.values().sum(size => size * size) }

// How many pairings the dinner leaves on average, if each is as likely to be the truth.
pub fn Split.average_left(self) -> F64 { F64(@crowding()) / F64(@total()) }

// The pairings of any party number fewer than this, which keeps a score's products in range.
const max_total = 100_000

// Scores a split of `total` pairings from 0 to 100, given its crowding and that of the best one.
//
// A split is as good as total² / crowding equal piles. The first pile is no achievement, so the
// score is the piles beyond the first, as a percentage of the best split's.
pub fn evenness(total: Int, crowding: Int, best_crowding: Int) -> Int {
  require 0 < total <= max_total and 0 < best_crowding <= crowding <= total * total
  claim 0 <= result <= 100

  // Only a split that leaves no more than the best does gets full marks.
  claim (result == 100) == (crowding == best_crowding and crowding < total * total)

  // A dinner whose reports were a foregone conclusion gets nothing.
  claim if crowding == total * total { result == 0 }

  one_pile = i128(total * total)
  if crowding == one_pile { return 0 }
  Int(100 * (one_pile - crowding) * best_crowding / ((one_pile - best_crowding) * crowding))
}

pub proof fn an_evener_split_never_scores_less(total: Int, evener: Int, other: Int, best: Int) {
  require 0 < total <= max_total and 0 < best <= evener <= other <= total * total
  claim evenness(total, evener, best) >= evenness(total, other, best)
}
