// Everything that's saved: an evening for each party that has been visited, the wins so far, and
// the deals that have been used up.
import json { Json }
import ./dance { Roses, roses_for }
import ./evening { Evening, Seed }
import ./party { Party }
import ./seating { Seating }

pub data Win { party: Party, dinner_count: Size, is_unaided: Bool }

spec fn Win.counts_for(self, party: Party, must_be_unaided: Bool) -> Bool {
  @party == party and if must_be_unaided { @is_unaided }
}

// A party with its invitation number, which together settle the couples.
data Deal { party: Party, seed: Seed }

// Every tab shares the season, so an evening may have changed since the player saw it. Each method
// that changes or replaces one is given the evening that was `seen`. If it finds another, it does
// nothing and returns false.
pub type Season {
  pub readonly current: Evening,
  set_aside: List<Evening> = [],
  wins: List<Win> = [],
  // The deals of evenings that were replaced after a dinner. An evening that's still kept doesn't
  // put its deal here, so it's never taken for a replay of itself.
  spent_deals: List<Deal> = [],
}
  // Only a dance changes the records, and never in practice.
  claim every method except [dance] { @wins == old @wins }
  claim every method {
    if old @is_practice() { @wins == old @wins }
  }
  // An evening is practice from its start, or not at all.
  claim every method except [start_over, try_again] { @spent_deals == old @spent_deals }
  // Nothing that's done at one party changes another's evening.
  claim every method except [visit, start_over, switch_to] { @set_aside == old @set_aside }
  // Nor does it change the couples or an earlier dinner, whichever move the page passes to `play`.
  claim every method except [visit, start_over, switch_to] {
    @current.party == old @current.party and @current.seed == old @current.seed
  }
  claim every method except [visit, start_over, switch_to, try_again] {
    (old @current.served).is_prefix_of(@current.served)
  }
  // No move makes an evening forget a hint.
  claim every method except [visit, start_over, switch_to] {
    if old @current.has_had_hint { @current.has_had_hint }
  }
  // An evening can't end without its win being recorded.
  claim every method except [visit, start_over, switch_to, dance, try_again] {
    @current.is_over() == old @current.is_over()
  }

pub Season is Json

pub fn Season.new(take current: Evening) -> Season {
  claim result.spent_deals.is_empty()

  Season { current }
}

// Whether an earlier game of the current deal had a dinner.
pub fn Season.is_practice(self) -> Bool {
  @spent_deals.has(Deal { party: @current.party, seed: @current.seed })
}

pub fn Season.evening_at(self, party: Party) -> Evening? {
  spec evenings = [@current] + @set_aside
  claim if result is some(found) { found.party == party and evenings.has(found) }
  claim (result is none) == every evening in evenings { evening.party != party }

  if @current.party == party {
    @current
  } else {
    @set_aside.first_where(evening => evening.party == party)
  }
}

// Resumes the party's evening, or begins one from `seed` if there's none.
pub fn Season.visit(edit self, party: Party, seed: Seed) {
  claim identical(@current, old @evening_at(party) else Evening(party, seed))
  claim every other: Party {
    other == party or identical(@evening_at(other), old @evening_at(other))
  }

  @switch_to(@evening_at(party) else Evening(party, seed))
}

pub fn Season.play(edit self, seen: Evening, make_move: pure fn(edit Evening)) -> Bool {
  claim result == (old @current == seen)
  claim result or identical(self, old self)

  if @current != seen { return false }
  make_move(edit @current)
  true
}

pub fn Season.start_over(edit self, party: Party, seed: Seed, seen: Evening?) -> Bool {
  claim result == (old @evening_at(party) == seen)
  claim if result { identical(@current, Evening(party, seed)) } else { identical(self, old self) }
  claim every other: Party {
    other == party or identical(@evening_at(other), old @evening_at(other))
  }

  // A deal is spent just when a game that had a dinner in it is replaced, and it stays spent.
  claim every deal: Deal {
    @spent_deals.has(deal)
      == ((old @spent_deals).has(deal)
        or (result
          and seen is some(replaced)
          and replaced.served.size > 0
          and deal.party == replaced.party
          and deal.seed == replaced.seed))
  }

  // So beginning the same deal again, after a dinner, is always practice.
  claim if result and old @evening_at(party) is some(replaced) and replaced.served.size > 0 {
    replaced.seed != seed or @is_practice()
  }

  if @evening_at(party) != seen { return false }
  if seen is some(replaced) { spend_deal(edit @spent_deals, replaced) }
  @switch_to(Evening(party, seed))
  true
}

// Replaces a finished evening with one that goes on from just before the dinner at this index.
pub fn Season.try_again(edit self, seen: Evening, at: Size, seating: Seating) -> Bool {
  spec tries_again = result and seen.is_over() and at < seen.served.size
  claim result == (old @current == seen)
  claim if tries_again {
    identical(@current, (old @current).tried_again_from(at, seating))
  } else {
    identical(self, old self)
  }

  // The dance has given the couples away, so this deal can set no more records. No other is spent.
  claim if tries_again { @is_practice() }
  claim every deal: Deal {
    @spent_deals.has(deal)
      == ((old @spent_deals).has(deal)
        or (tries_again and deal.party == seen.party and deal.seed == seen.seed))
  }

  if @current != seen { return false }
  if @current.is_over() and at < @current.served.size {
    spend_deal(edit @spent_deals, @current)
    @current = @current.tried_again_from(at, seating)
  }

  true
}

fn spend_deal(edit spent_deals: List<Deal>, replaced: Evening) {
  deal = Deal { party: replaced.party, seed: replaced.seed }
  if not replaced.served.is_empty() and not spent_deals.has(deal) { spent_deals.push(deal) }
}

fn Season.switch_to(edit self, take next: Evening) {
  left = replace(edit @current, next)
  party = @current.party
  @set_aside.retain(evening => evening.party != party and evening.party != left.party)
  if left.party != party { @set_aside.push(left) }
}

pub fn Season.dance(edit self, seen: Evening) -> Bool {
  claim result == (old @current == seen)
  claim result or identical(self, old self)

  // A dance that's won is recorded once, unless it's practice, and no other is.
  spec win = Win {
    party: old @current.party,
    dinner_count: old @current.served.size,
    is_unaided: old @current.butler == :never_called and not old @current.has_had_hint,
  }

  claim @wins
    == old @wins
      + if @current.is_won() and not old (@current.is_over() or @is_practice()) {
        [win]
      } else {
        []
      }

  claim if result and old @current.stage is :lining_up(line_up) {
    identical(@current.stage, :danced(line_up))
  }

  if @current != seen { return false }
  if @current.is_over() { return true }
  @current.dance()
  if @current.is_won() and not @is_practice() {
    @wins.push(Win {
      party: @current.party,
      dinner_count: @current.served.size,
      is_unaided: @current.butler == :never_called and not @current.has_had_hint,
    })
  }

  true
}

pub fn Season.fewest_dinners(self, party: Party, must_be_unaided: Bool = false) -> Size? {
  claim every win in @wins {
    if win.counts_for(party, must_be_unaided) {
      result is some(fewest) and fewest <= win.dinner_count
    }
  }

  claim if result is some(fewest) {
    any win in @wins {
      win.counts_for(party, must_be_unaided) and win.dinner_count == fewest
    }
  }

  @wins
    .filter(win => win.party == party and (win.is_unaided or not must_be_unaided))
    .map(win => win.dinner_count)
    .min()
}

pub fn Season.best_roses(self, party: Party) -> Roses {
  claim every win in @wins {
    if win.party == party { roses_for(true, win.dinner_count, party.par) <= result }
  }

  claim result == 0 or any win in @wins {
    win.party == party and roses_for(true, win.dinner_count, party.par) == result
  }

  roses_for(true, @fewest_dinners(party) else return 0, party.par)
}
