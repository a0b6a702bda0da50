// The evening that replaces a finished one, when a dinner is tried again from the review.
part of evening

// The same deal begun again, just before the dinner at this index, with `seating` planned for it.
pub fn Evening.tried_again_from(self, at: Size, seating: Seating) -> Evening {
  require at < @served.size

  // The earlier dinners are kept, and nothing else that the host did: no mark, and no line-up.
  claim identical(result, Evening {
    ..Evening(@party, @seed),
    seating,
    served: result.served,
    butler: result.butler,
    has_had_hint: result.has_had_hint,
  })

  claim result.served == @served[..at]

  // The butler leaves, but the kept dinners may owe something to him or to a hint.
  claim result.butler != :present
  claim (result.butler == :never_called) == (@butler == :never_called)
  claim result.has_had_hint == @has_had_hint

  Evening {
    party: @party,
    seed: @seed,
    seating,
    served: @served[..at],
    butler: if @butler == :present { :dismissed } else { @butler },
    has_had_hint: @has_had_hint,
  }
}

// The page works out the count, the bubbles, the ink and the hints from the game that's replayed
// and from the notebook. On trying again, neither has anything from that dinner or a later one.
pub proof fn trying_again_keeps_just_the_earlier_dinners(
  ended: Evening,
  at: Size,
  seating: Seating,
) {
  require at < ended.served.size

  spec again = ended.tried_again_from(at, seating)
  claim again.notebook == Notebook()
  claim if Game.replay(ended.party, ended.seed, ended.served) returns whole {
    if Game.replay(again.party, again.seed, again.served) returns kept {
      kept.secret == whole.secret
        and kept.dinners == whole.dinners[..at]
        and kept.possibilities()
          == left_by(whole.dinners[..at], whole.tables, all_pairings(ended.party.couple_count))
    }
  }
}
