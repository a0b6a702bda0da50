// What the player has done at one party. This is what's saved, and the rest is worked out from it.
import json { Json }
import random
import ./notebook { Notebook }
import ./pairing { Guest }
import ./party { Party }
import ./seating { Seating }

pub const seed_count = 1_000_000

pub type Seed = Int where 0 <= it < seed_count

// The butler does the deducing for a player who rings for him.
pub type Butler = never_called | present | dismissed

pub type Evening {
  pub readonly party: Party,
  pub readonly seed: Seed,
  // The seating that's being planned for the next dinner.
  pub readonly seating: Seating,
  pub readonly served: List<Seating> = [],
  pub notebook: Notebook = Notebook(),
  pub readonly butler: Butler = :never_called,
}

pub Evening is Json

pub fn Evening.new(party: Party, seed: Seed) -> Evening {
  Evening { party, seed, seating: Seating.in_order() }
}

pub fn Evening.swap(edit self, one: Guest, other: Guest) { @seating.swap(one, other) }

pub fn Evening.shuffle(edit self, seed: Seed) {
  var rng = random.new(seed)
  @seating = Seating.shuffled(edit rng)
}

// Whether every aunt would see just the same guests as at some earlier dinner.
pub fn Evening.would_repeat(self) -> Bool {
  @served.any(earlier => {
    @party.tables()
      .all(table => earlier.guests_in(table.circle) == @seating.guests_in(table.circle))
  })
}

// A dinner is never repeated, so a second press of the button can't cost the player one.
pub fn Evening.serve(edit self) {
  if not @would_repeat() { @served.push(@seating) }
}

pub fn Evening.toggle_butler(edit self) {
  @butler = if @butler == :present { :dismissed } else { :present }
}
