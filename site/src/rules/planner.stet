// Finds the seating that splits the pairings most evenly, by trying every way to divide the guests
// among the tables. The review measures its answer as it does the player's.
import ./dinner { Dinner }
import ./pairing { Guest, Pairing, all_couples, guest_count, guests }
import ./party { Table, table_index }
import ./seating { Seating }

// Some of the guests, with a bit for each.
type Company = u32 where it <= everybody

const everybody = (1 << guest_count) - 1

fn company_of(members: [Guest]) -> Company { Company(members.sum(guest => 1 << guest)) }

fn includes(company: Company, guest: Guest) -> Bool { (company >> guest) & 1 == 1 }

// Some of the pairings, such as those in one of a Split's piles. It has a bit for each, so that 32
// are sorted at once: the first 32 in its first word, and so on.
type Pile = List<u32>

// Of several seatings that are as even, it always finds the same one, so a review doesn't change on
// a reload. If the pairings are all those that fit some dinners, passing them as `after` saves
// time.
pub fn most_even_seating(pairings: [Pairing], tables: [Table], after: [Dinner]? = none) -> Seating {
  require tables.size >= 2

  // A coy aunt's table is filled first, which leaves tables that are alike if there are any.
  in_turn = tables.sorted_by(table => not table.aunt.is_coy)
  census = Census.of(pairings, in_turn)
  var search = Search {
    doubles: guests.map(guest => if after is some(dinners) {
      doubles_of(guest, tables, dinners)
    } else {
      0
    }),
    best_crowding: pairings.size * pairings.size + 1,
  }

  search.fill(census, in_turn, everybody, [census.whole])

  var seating = Seating.in_order()
  for at, table in in_turn {
    for place, guest in guests.filter(guest => includes(search.best[at], guest)) {
      seating.swap(guest, seating.guest_in(table.circle.first_chair + place))
    }
  }

  seating
}

// The guests before this one who have always shared its table. No report can have told them apart,
// so a seating is just as even if they change places.
fn doubles_of(guest: Guest, tables: [Table], dinners: [Dinner]) -> Company {
  var doubles: Company = (1 << guest) - 1
  for dinner in dinners {
    table = tables[table_index(tables, dinner.seating.chairs[guest])]
    doubles &= company_of(dinner.seating.guests_in(table.circle))
  }

  doubles
}

type Search {
  doubles: List<Company>,
  // The company at each table that's been filled so far.
  seated: List<Company> = [],
  best: List<Company> = [],
  best_crowding: Int,
}

// Of guests who are doubles, it's enough to try the earliest.
fn Search.passes_over_a_double(self, company: Company, left: Company) -> Bool {
  guests.any(guest => includes(company, guest) and @doubles[guest] & left != 0)
}

// Tries every way to seat those who are `standing` at these tables. The aunts at the tables that
// are already full have sorted the pairings into `piles`.
fn Search.fill(edit self, census: Census, tables: [Table], standing: Company, piles: [Pile]) {
  table = tables[0]

  // If it makes no difference which table is which, the first guest may as well sit at this one.
  are_alike = tables.all(other => {
    other.circle.size == table.circle.size and other.aunt.is_coy == table.aunt.is_coy
  })

  undecided = if are_alike { standing & (standing - 1) } else { standing }

  // Whoever is `left` over is each part of `undecided` in turn.
  var left: Company = undecided
  while left != 0 {
    company: Company = standing ^ left
    if company.count_ones() == table.circle.size and not @passes_over_a_double(company, left) {
      @seated.push(company)
      here = census.piles_for(table, company)
      if tables.size > 2 {
        @fill(census, tables[1..], left, divided(piles, here))
      } else if crowding_below(@best_crowding, piles, here, census.piles_for(tables[1], left))
          is some(crowding) {
        (@best, @best_crowding) = (@seated + [left], crowding)
      }

      _ = @seated.pop()
    }

    left = (left - 1) & undecided
  }
}

// The piles that are left when each of `piles` is sorted again, as `by` sorts the whole.
fn divided(piles: [Pile], by: [Pile]) -> List<Pile> {
  var parts = List<Pile>()
  for pile in piles {
    for other in by {
      parts.push(List.filled_by(pile.size, at => pile[at] & other[at]))
    }
  }

  parts
}

// What Split.crowding gives once the last two aunts have spoken, or none if it isn't below `limit`.
// Most seatings are given up after their first few piles.
fn crowding_below(limit: Int, piles: [Pile], one_aunt: [Pile], other_aunt: [Pile]) -> Int? {
  var crowding = 0
  for pile in piles {
    for one in one_aunt {
      for other in other_aunt {
        var size = 0
        for at, word in pile { size += (word & one[at] & other[at]).count_ones() }

        crowding += size * size
        if crowding >= limit { return none }
      }
    }
  }

  crowding
}

// How one aunt's report would sort all the pairings, for each company that she might be given.
type Census { whole: Pile, by_number: List<List<Pile>>, by_oddness: List<List<Pile>> }

fn Census.of(pairings: [Pairing], tables: [Table]) -> Census {
  nothing = List.filled(pairings.size.ceil_div(32), u32(0))
  var whole = copy nothing, having = List.filled(guest_count * guest_count, nothing)
  for at, pairing in pairings {
    bit = u32(1) << (at % 32)
    whole[at / 32] |= bit
    for couple in pairing.couples { having[code_of(couple)][at / 32] |= bit }
  }

  Census {
    by_number: sort_for_each_company(whole, having, tables, false),
    by_oddness: sort_for_each_company(whole, having, tables, true),
    whole,
  }
}

fn Census.piles_for(self, table: Table, company: Company) -> read List<Pile> {
  if table.aunt.is_coy { @by_oddness[company] } else { @by_number[company] }
}

fn code_of(couple: pairing.Couple) -> Int { couple.first * guest_count + couple.second }

// `having` has, for each couple, the pairings that it's in. A company that fits none of the tables
// gets no piles.
fn sort_for_each_company(
  whole: Pile,
  having: [Pile],
  tables: [Table],
  is_coy: Bool,
) -> List<List<Pile>> {
  sizes = tables.filter(table => table.aunt.is_coy == is_coy).map(table => table.circle.size)
  List.filled_by(everybody + 1, bits => {
    company = Company(bits)
    if sizes.has(company.count_ones()) { sort(whole, having, company, is_coy) } else { [] }
  })
}

// A pile for each thing that an aunt might say of this company.
fn sort(whole: Pile, having: [Pile], company: Company, is_coy: Bool) -> List<Pile> {
  // Each pairing's couples are counted in two bits, which is enough for three.
  require company.count_ones() < 8

  var ones = List.filled(whole.size, u32(0)), twos = List.filled(whole.size, u32(0))
  for pair in all_couples {
    if not includes(company, pair.first) or not includes(company, pair.second) { continue }
    for at, word in having[code_of(pair)] {
      twos[at] |= ones[at] & word
      ones[at] ^= word
    }
  }

  report_count = if is_coy { 2 } else { company.count_ones() / 2 + 1 }
  List.filled_by(report_count, couples => List.filled_by(whole.size, at => {
    low = if couples % 2 == 1 { ones[at] } else { ~ones[at] }
    high = if couples >= 2 { twos[at] } else { ~twos[at] }
    whole[at] & low & if is_coy { whole[at] } else { high }
  }))
}
