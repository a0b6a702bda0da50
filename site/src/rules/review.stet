// Judges each dinner by what was known before it, and not by how lucky it turned out.
import ./dinner { Dinner, left_by }
import ./game { Game }
import ./pairing { Pairing, all_pairings }
import ./party { Table }
import ./planner { most_even_seating }
import ./seating { Seating }
import ./split { Split, evenness }

// `best_seating` is the most even that there was, which may be the player's own.
pub type Verdict {
  pub readonly split: Split,
  pub readonly best_seating: Seating,
  pub readonly best_split: Split,
}
  claim @best_split.crowding() <= @split.crowding()
  claim @best_split.piles.values().sum() == @split.piles.values().sum()

pub fn Verdict.score(self) -> Int {
  // A split is as good as total² / crowding equal piles. The score is those beyond the first, as a
  // percentage of the best split's, rounded down.
  spec one_pile = @split.total() * @split.total()
  spec gained = (one_pile - @split.crowding()) * @best_split.crowding()
  spec best_gain = (one_pile - @best_split.crowding()) * @split.crowding()
  claim result == if gained == 0 { 0 } else { 100 * gained / best_gain }
  claim 0 <= result <= 100

  // Full marks never come with a better seating, and a dinner that could teach nothing gets none.
  claim (result == 100) == (not @can_be_bettered() and @split.crowding() < one_pile)
  claim if @split.piles.size == 1 { result == 0 }

  evenness(@split.total(), @split.crowding(), @best_split.crowding())
}

pub fn Verdict.can_be_bettered(self) -> Bool { @best_split.crowding() < @split.crowding() }

// `pairings` are those that the `earlier` dinners left possible.
fn judge(pairings: [Pairing], tables: [Table], earlier: [Dinner], seating: Seating) -> Verdict {
  claim result.split.sorts(pairings, tables, seating)
  claim result.best_split.sorts(pairings, tables, result.best_seating)

  split = Split.of(pairings, tables, seating)

  // Before the first dinner nothing tells the guests apart, so every seating is as good.
  if not earlier.is_empty() {
    best_seating = most_even_seating(pairings, tables, after: earlier)
    best_split = Split.of(pairings, tables, best_seating)
    if best_split.crowding() < split.crowding() {
      return Verdict { split, best_seating, best_split }
    }
  }

  Verdict { split, best_seating: seating, best_split: split }
}

proof fn dinners_narrow_in_turn(dinners: [Dinner], at: Int, tables: [Table], pairings: [Pairing]) {
  require 0 <= at < dinners.size
  claim left_by(dinners[..at + 1], tables, pairings)
    == left_by(dinners[..at], tables, pairings)
      .filter(pairing => dinners[at].is_true_of(tables, pairing))

  if pairings.size > 0 {
    dinners_narrow_in_turn(dinners, at, tables, pairings[..pairings.size - 1])
  }
}

pub fn review(game: Game) -> List<Verdict> {
  claim result.size == game.dinners.size
  claim every at, verdict in result {
    before = left_by(game.dinners[..at], game.tables, all_pairings(game.party.couple_count))
    verdict.split.sorts(before, game.tables, game.dinners[at].seating)
      and verdict.best_split.sorts(before, game.tables, verdict.best_seating)
  }

  // A verdict owes nothing to the secret, or to what the aunts said at that dinner or a later one.
  claim every at, verdict in result {
    before = left_by(game.dinners[..at], game.tables, all_pairings(game.party.couple_count))
    verdict == judge(before, game.tables, game.dinners[..at], game.dinners[at].seating)
  }

  var possible = all_pairings(game.party.couple_count), verdicts = List<Verdict>()
  spec all = possible
  for at, dinner in game.dinners {
    invariant possible == left_by(game.dinners[..at], game.tables, all)

    verdicts.push(judge(possible, game.tables, game.dinners[..at], dinner.seating))
    proof dinners_narrow_in_turn(game.dinners, at, game.tables, all)
    possible.retain(pairing => dinner.fits(game.tables, pairing))
  }

  verdicts
}
