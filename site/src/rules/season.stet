// Everything that's saved: an evening for each party that has been visited, and the wins so far.
import json { Json }
import ./dance { Roses, roses_for }
import ./evening { Evening, Seed }
import ./party { Party }

pub data Win { party: Party, dinner_count: Size, is_unaided: Bool }

pub type Season { pub current: Evening, set_aside: List<Evening> = [], wins: List<Win> = [] }

pub Season is Json

pub fn Season.new(take current: Evening) -> Season { Season { current } }

pub fn Season.evening_at(self, party: Party) -> Evening? {
  if @current.party == party {
    @current
  } else {
    @set_aside.first_where(evening => evening.party == party)
  }
}

// Goes back to the party's evening, or begins one from `seed` if there's none.
pub fn Season.visit(edit self, party: Party, seed: Seed) {
  @switch_to(@evening_at(party) else Evening(party, seed))
}

pub fn Season.start_over(edit self, party: Party, seed: Seed) { @switch_to(Evening(party, seed)) }

fn Season.switch_to(edit self, take next: Evening) {
  left = replace(edit @current, next)
  @set_aside.push(left)
  party = @current.party
  @set_aside.retain(evening => evening.party != party)
}

pub fn Season.dance(edit self) {
  if @current.is_over() { return }
  @current.dance()
  if @current.is_won() {
    @wins.push(Win {
      party: @current.party,
      dinner_count: @current.served.size,
      is_unaided: @current.butler == :never_called,
    })
  }
}

pub fn Season.fewest_dinners(self, party: Party, must_be_unaided: Bool = false) -> Size? {
  @wins
    .filter(win => win.party == party and (win.is_unaided or not must_be_unaided))
    .map(win => win.dinner_count)
    .min()
}

pub fn Season.best_roses(self, party: Party) -> Roses {
  roses_for(true, @fewest_dinners(party) else return 0, party.par)
}
