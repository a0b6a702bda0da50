// Who is in love with whom, and all the ways that it could be.
import random

pub const guest_count = 12
pub const max_couples = guest_count / 2

pub type Guest = Int where 0 <= it < guest_count
pub type CoupleCount = Int where 0 <= it <= max_couples

pub const guests: List<Guest> = [0, 1, 2, 3, 4, 5, 6, 7, 8, 9, 10, 11]

pub data Couple { first: Guest, second: Guest } where first < second

pub const all_couples: List<Couple> = guests.flat_map(first => {
  guests.filter(second => second > first).map(second => Couple { first, second })
})

pub fn Couple.of(one: Guest, other: Guest) -> Couple {
  require one != other

  Couple { first: min(one, other), second: max(one, other) }
}

pub fn Couple.has(self, guest: Guest) -> Bool { @first == guest or @second == guest }

// The couples are kept in order, so that there's only one way to write each pairing.
fn Couple.can_precede(self, later: Couple) -> Bool {
  @first < later.first and not later.has(@second)
}

// One answer to the puzzle. A guest who is in none of its couples is unattached.
pub type Pairing { pub readonly couples: List<Couple> }
  claim every later in 0..@couples.size {
    every earlier in 0..later { @couples[earlier].can_precede(@couples[later]) }
  }

pub proof fn has_one_sweetheart_at_most(pairing: Pairing, guest: Guest) {
  claim every i, one in pairing.couples {
    every j, other in pairing.couples { i == j or not (one.has(guest) and other.has(guest)) }
  }
}

pub proof fn six_couples_leave_nobody_out(pairing: Pairing, guest: Guest) {
  claim if pairing.couples.size == max_couples { pairing.couples.any(couple => couple.has(guest)) }

  // Their twelve members are all different, and there are only twelve guests.
  spec members =
    pairing.couples.map(couple => couple.first) + pairing.couples.map(couple => couple.second)
  pigeonhole_in_range(members, member => member, 0, guest_count)
}

// Returns none if the couples are out of order, or if two of them share a guest.
pub fn Pairing.of(couples: [Couple]) -> Pairing? {
  claim if result is some(pairing) { pairing.couples == couples }

  for at, couple in couples {
    if not can_follow(couples[..at], couple) { return none }
  }

  Pairing { couples }
}

// Every pairing that has this many couples is as likely as any other.
pub fn Pairing.draw(couple_count: CoupleCount, edit rng: random.Rng) -> Pairing {
  claim result.couples.size == couple_count

  var queue = copy guests
  rng.shuffle(edit queue)
  var couples = List.filled_by(couple_count, at => Couple.of(queue[2 * at], queue[2 * at + 1]))
  couples.sort_by(couple => couple.first)
  Pairing.of(couples) else panic("a shuffle repeats nobody")
}

// The guest's sweetheart, or the same guest for one who is unattached.
pub fn Pairing.match_of(self, guest: Guest) -> Guest {
  claim (result == guest) == not @couples.any(couple => couple.has(guest))
  claim every couple in @couples {
    if couple.has(guest) { couple.has(result) }
  }

  couple = @couples.first_where(couple => couple.has(guest)) else return guest
  if couple.first == guest { couple.second } else { couple.first }
}

pub proof fn love_is_returned(pairing: Pairing, guest: Guest) {
  claim pairing.match_of(pairing.match_of(guest)) == guest
}

fn can_follow(couples: [Couple], next: Couple) -> Bool {
  couples.all(earlier => earlier.can_precede(next))
}

pub spec fn has_no_repeats(pairings: [Pairing]) -> Bool {
  every later in 0..pairings.size {
    every earlier in 0..later { pairings[earlier] != pairings[later] }
  }
}

spec fn Pairing.without_last(self) -> Pairing {
  Pairing { couples: @couples[..max(0, @couples.size - 1)] }
}

spec fn Pairing.extends(self, start: Pairing) -> Bool {
  @couples.size > 0 and @without_last() == start
}

spec fn Pairing.last_guests(self) -> (Int, Int) {
  last = @couples.last() else return (0, 0)
  (last.first, last.second)
}

// Each pairing that is this one with one more couple at its end.
fn Pairing.extensions(self) -> List<Pairing> {
  claim every longer in result { longer.couples.size == @couples.size + 1 }
  claim every longer: Pairing {
    if longer.extends(self) { result.has(longer) }
  }

  claim every longer in result { longer.extends(self) }
  claim has_no_repeats(result)

  earliest = if @couples.last() is some(last) { last.first + 1 } else { 0 }
  var found = List<Pairing>()
  for first in earliest..guest_count {
    for second in first + 1..guest_count {
      // The couples are tried in order, so each extension by an earlier one has been found.
      invariant every longer: Pairing {
        if longer.extends(self) and longer.last_guests() < (first, second) { found.has(longer) }
      }

      // And none by a later one has, so this one is new.
      invariant every longer in found {
        longer.extends(self) and longer.last_guests() < (first, second)
      }

      next = Couple { first, second }
      if can_follow(@couples, next) { found.push(Pairing { couples: @couples + [next] }) }
    }
  }

  found
}

pub fn all_pairings(couple_count: CoupleCount) -> List<Pairing> {
  claim every pairing in result { pairing.couples.size == couple_count }
  claim every pairing: Pairing {
    if pairing.couples.size == couple_count { result.has(pairing) }
  }

  claim has_no_repeats(result)

  if couple_count == 0 { return [Pairing { couples: [] }] }
  starts = all_pairings(couple_count - 1)
  var found = List<Pairing>()
  for at, start in starts {
    // Any pairing is found by extending the one that lacks its last couple.
    invariant every pairing: Pairing {
      if pairing.couples.size == couple_count and starts[..at].has(pairing.without_last()) {
        found.has(pairing)
      }
    }

    // No two starts have an extension in common.
    invariant every pairing in found { starts[..at].has(pairing.without_last()) }

    found.append(start.extensions())
  }

  found
}
