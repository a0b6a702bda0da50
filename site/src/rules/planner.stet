// Searches for a seating that splits the pairings evenly. There are too many seatings to try them
// all, so this only proposes one, and the review measures it as it does the player's.
import random
import ./pairing { Pairing, all_couples, guest_count }
import ./party { Table }
import ./seating { Seating }

const max_sample = 2000

// The fewer pairings there are, the cheaper a climb is, and the more often it gets stuck.
table climbs_for(sample_size: Size) -> Int {
  0..=200   => 40
  201..=800 => 12
  else      => 4
}

// The same question always gets the same answer, so a score doesn't change on a reload.
pub fn propose(pairings: [Pairing], tables: [Table]) -> Seating {
  var rng = random.new(0)
  sample = Sample.of(pairings, edit rng)
  var best = climb(sample, tables, Seating.shuffled(edit rng))
  for _ in 1..climbs_for(sample.size) {
    peak = climb(sample, tables, Seating.shuffled(edit rng))
    if peak.crowding < best.crowding { best = peak }
  }

  best.seating
}

type Peak { seating: Seating, crowding: Int }

// Swaps guests for as long as some swap helps.
fn climb(sample: Sample, tables: [Table], take start: Seating) -> Peak {
  var seating = start, crowding = sample.crowding(tables, seating)
  loop {
    before = crowding
    for pair in all_couples {
      if tables.any(table => seating.has_both_in(table.circle, pair)) { continue }
      seating.swap(pair.first, pair.second)
      swapped = sample.crowding(tables, seating)
      if swapped < crowding { crowding = swapped } else { seating.swap(pair.first, pair.second) }
    }

    if crowding == before { return Peak { seating, crowding } }
  }
}

// Some of the pairings, laid out to be read quickly. Each couple is one byte, from `code_of`.
type Sample { couples: List<u8>, size: Size }

fn code_of(couple: pairing.Couple) -> u8 { u8(couple.first * guest_count + couple.second) }

fn Sample.of(pairings: [Pairing], edit rng: random.Rng) -> Sample {
  chosen = rng.sample(pairings, max_sample)
  Sample { couples: chosen.flat_map(pairing => pairing.couples.map(code_of)), size: chosen.size }
}

// What Split.crowding would give for the sample. A dinner's reports are packed into a byte, with
// two bits for each table's count, and the higher of a coy aunt's bits is dropped.
fn Sample.crowding(self, tables: [Table], seating: Seating) -> Int {
  var worth = List.filled(guest_count * guest_count, u8(0)), spoken: u8 = 0
  for at, table in tables {
    one_couple = u8(1 << (2 * at))
    spoken |= if table.aunt.is_coy { one_couple } else { 3 * one_couple }
    for pair in all_couples {
      if seating.has_both_in(table.circle, pair) { worth[code_of(pair)] = one_couple }
    }
  }

  couple_count = @couples.size / @size
  var piles = List.filled(256, i32(0))
  for pairing in 0..@size {
    var counts: u8 = 0
    for at in pairing * couple_count..(pairing + 1) * couple_count { counts += worth[@couples[at]] }
    piles[counts & spoken] += 1
  }

  piles.sum(size => size * size)
}
