// The final dance. A line-up is a seating whose chairs are places on the floor, taken two by two.
import ./pairing { Couple, Guest, Pairing }
import ./seating { Seating }

pub fn are_partners(line_up: Seating, pair: Couple) -> Bool {
  line_up.chairs[pair.first] / 2 == line_up.chairs[pair.second] / 2
}

pub fn partner_of(line_up: Seating, guest: Guest) -> Guest {
  claim result != guest and are_partners(line_up, Couple.of(guest, result))

  place = line_up.chairs[guest]
  line_up.guest_in(if place % 2 == 0 { place + 1 } else { place - 1 })
}

// The guests who dance in one of the floor's six spots.
pub fn dancers_at(line_up: Seating, spot: Int) -> Couple {
  Couple.of(line_up.guest_in(2 * spot), line_up.guest_in(2 * spot + 1))
}

pub fn parted(line_up: Seating, pairing: Pairing) -> List<Couple> {
  pairing.couples.filter(couple => not are_partners(line_up, couple))
}

// The dance succeeds if every couple dances together. The unattached may dance with one another in
// any way.
pub fn unites(line_up: Seating, pairing: Pairing) -> Bool {
  claim result == parted(line_up, pairing).is_empty()
  claim result == every guest: Guest {
    line_up.chairs[pairing.match_of(guest)] / 2 == line_up.chairs[guest] / 2
  }

  pairing.couples.all(couple => are_partners(line_up, couple))
}

pub fn bring_together(edit line_up: Seating, couple: Couple) {
  claim are_partners(line_up, couple)
  claim every other: Couple {
    if are_partners(old line_up, other)
        and not other.has(couple.first)
        and not other.has(couple.second) {
      are_partners(line_up, other)
    }
  }

  line_up.swap(couple.second, partner_of(line_up, couple.first))
}

pub type Roses = Int where 0 <= it <= 3

// Over par by no more than this, a host still gets two roses.
pub const grace = 2

pub fn roses_for(is_won: Bool, dinner_count: Int, par: Int) -> Roses {
  claim (result > 0) == is_won
  claim (result >= 2) == (is_won and dinner_count <= par + 2)
  claim (result == 3) == (is_won and dinner_count <= par)

  if not is_won {
    0
  } else if dinner_count <= par {
    3
  } else if dinner_count <= par + grace {
    2
  } else {
    1
  }
}

expect [5, 6, 7, 8, 9].map(dinners => roses_for(true, dinners, 6)) == [3, 3, 2, 2, 1]
expect roses_for(false, 1, 6) == 0
