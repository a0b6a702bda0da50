// What the player has done at one party. This is what's saved, and the rest is worked out from it.
import json { Json }
import random
import ./pairing { Guest }
import ./party { Party }
import ./seating { Seating }

pub const seed_count = 1_000_000

pub type Seed = Int where 0 <= it < seed_count

pub type Evening {
  pub readonly party: Party,
  pub readonly seed: Seed,
  // The seating that's being planned for the next dinner.
  pub readonly seating: Seating,
}

pub Evening is Json

pub fn Evening.new(party: Party, seed: Seed) -> Evening {
  Evening { party, seed, seating: Seating.in_order() }
}

pub fn Evening.swap(edit self, one: Guest, other: Guest) { @seating.swap(one, other) }

pub fn Evening.shuffle(edit self, seed: Seed) {
  var rng = random.new(seed)
  @seating = Seating.shuffled(edit rng)
}
