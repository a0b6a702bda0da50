// Where everybody sits. The chairs are numbered through the whole room, table after table.
import json { Json }
import random
import ./pairing { Couple, Guest, guest_count, guests }

pub type Chair = Int where 0 <= it < guest_count

// `chairs` has each guest's chair, and no two guests share one.
pub type Seating { pub readonly chairs: List<Chair> } where chairs.size == guest_count
  claim every one in 0..guest_count {
    every other in 0..one { @chairs[one] != @chairs[other] }
  }

pub Seating is Json

pub fn Seating.in_order() -> Seating {
  Seating { chairs: List.filled_by(guest_count, guest => Chair(guest)) }
}

pub fn Seating.shuffled(edit rng: random.Rng) -> Seating {
  var seating = Seating.in_order()
  for guest in 0..guest_count { seating.swap(guest, rng.below(guest + 1)) }

  seating
}

pub spec fn Seating.is_swap_of(self, before: Seating, one: Guest, other: Guest) -> Bool {
  @chairs[one] == before.chairs[other]
    and @chairs[other] == before.chairs[one]
    and every guest in 0..guest_count {
      guest == one or guest == other or @chairs[guest] == before.chairs[guest]
    }
}

pub fn Seating.swap(edit self, one: Guest, other: Guest) {
  claim @is_swap_of(old self, one, other)

  @chairs.swap(one, other)
}

pub fn Seating.guest_in(self, chair: Chair) -> Guest {
  claim @chairs[result] == chair

  guests.first_where(guest => @chairs[guest] == chair) else panic("every chair is taken")
}

// A run of chairs whose guests are together, as at one table.
pub data Circle { first_chair: Chair, size: Int } where 0 < size <= guest_count - first_chair

pub fn Circle.has(self, chair: Chair) -> Bool { @first_chair <= chair < @first_chair + @size }

pub fn Seating.guests_in(self, circle: Circle) -> List<Guest> {
  guests.filter(guest => circle.has(@chairs[guest]))
}

pub fn Seating.has_both_in(self, circle: Circle, couple: Couple) -> Bool {
  claim result == (@guests_in(circle).has(couple.first) and @guests_in(circle).has(couple.second))

  circle.has(@chairs[couple.first]) and circle.has(@chairs[couple.second])
}
