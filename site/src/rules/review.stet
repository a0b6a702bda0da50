// Judges each dinner by what was known before it, and not by how lucky it turned out.
import ./game { Game }
import ./pairing { Pairing, all_pairings }
import ./party { Table }
import ./planner { most_even_seating }
import ./seating { Seating }
import ./split { Split, evenness }

// `best_seating` is the most even that there was, which may be the player's own.
pub type Verdict {
  pub readonly split: Split,
  pub readonly best_seating: Seating,
  pub readonly best_split: Split,
}
  claim @best_split.crowding() <= @split.crowding()

pub fn Verdict.score(self) -> Int {
  evenness(@split.total(), @split.crowding(), @best_split.crowding())
}

pub fn Verdict.can_be_bettered(self) -> Bool { @best_split.crowding() < @split.crowding() }

fn judge(pairings: [Pairing], tables: [Table], seating: Seating, rival: Seating?) -> Verdict {
  claim result.split == Split.of(pairings, tables, seating)

  split = Split.of(pairings, tables, seating)
  if rival is some(best_seating) {
    best_split = Split.of(pairings, tables, best_seating)
    if best_split.crowding() < split.crowding() {
      return Verdict { split, best_seating, best_split }
    }
  }

  Verdict { split, best_seating: seating, best_split: split }
}

pub fn review(game: Game) -> List<Verdict> {
  var possible = all_pairings(game.party.couple_count), verdicts = List<Verdict>()
  for at, dinner in game.dinners {
    // Before the first dinner nothing tells the guests apart, so every seating is as good.
    rival = if at == 0 {
      none
    } else {
      some(most_even_seating(possible, game.tables, after: game.dinners[..at]))
    }

    verdicts.push(judge(possible, game.tables, dinner.seating, rival))
    possible.retain(pairing => dinner.fits(game.tables, pairing))
  }

  verdicts
}
