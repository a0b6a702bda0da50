// Finds the fewest reports that prove something, by trying every choice of up to three. It only
// proposes them, and a hint checks what it's given.
import ./clue { Clue }
import ./jotting { Jotting }
import ./pairing { Pairing, guest_count, guests }

const most_reports = 3

// Some reports and the goals that they prove, each by their indexes and in order.
pub data Lead { clues: List<Size>, goals: List<Size> }

// Some of the suspects, with a bit for each, so that 32 are sifted at once. Neighbors in the list
// are much alike, so they're dealt round the words like cards. An overlap then tends to show in the
// first few words.
type SuspectSet = List<u32>

// `allowed` has the suspects that each report leaves, and `rivals` those that each goal is false
// of.
type Sieve { allowed: List<SuspectSet>, rivals: List<SuspectSet> }

// Each smallest choice of reports that leaves only suspects of which some goal is true. There are
// none if that takes more than three.
pub fn shortest_leads(clues: [Clue], goals: [Jotting], suspects: [Pairing]) -> List<Lead> {
  whole = set_of(suspects, _ => true)
  matching = matching_sets(suspects)
  sieve = Sieve {
    allowed: clues.map(clue => set_of(suspects, pairing => clue.allows(pairing))),
    rivals: goals.map(goal => {
      matched = matching[goal.one][goal.other]
      List.filled_by(whole.size, at => if goal.is_heart {
        whole[at] & ~matched[at]
      } else {
        matched[at]
      })
    }),
  }

  var leads = List<Lead>()
  for size in 0..=most_reports {
    if leads.is_empty() { sieve.sift([], whole, size, edit leads) }
  }

  leads
}

// Tries each way to add `more` later reports to those that are `chosen`, which leave the
// suspects in `left`.
fn Sieve.sift(self, chosen: [Size], left: SuspectSet, more: Size, edit leads: List<Lead>) {
  if more == 0 {
    var proved = List<Size>()
    for goal, rivals in @rivals {
      if not overlaps(left, rivals) { proved.push(goal) }
    }

    if not proved.is_empty() { leads.push(Lead { clues: chosen, goals: proved }) }
    return
  }

  earliest = if chosen.last() is some(last) { last + 1 } else { 0 }
  for next in earliest..@allowed.size {
    fewer = List.filled_by(left.size, at => left[at] & @allowed[next][at])

    // A report that rules out nothing more can't be in a shortest reason.
    if fewer != left { @sift(chosen + [next], fewer, more - 1, edit leads) }
  }
}

fn overlaps(set: SuspectSet, other: SuspectSet) -> Bool {
  for at, word in set {
    if word & other[at] != 0 { return true }
  }

  false
}

fn put(edit set: SuspectSet, index: Size) { set[index % set.size] |= u32(1) << (index / set.size) }

fn empty_set(suspects: [Pairing]) -> SuspectSet { List.filled(suspects.size.ceil_div(32), u32(0)) }

fn set_of(suspects: [Pairing], belongs: fn(Pairing) -> Bool) -> SuspectSet {
  var set = empty_set(suspects)
  for index, pairing in suspects {
    if belongs(pairing) { put(edit set, index) }
  }

  set
}

// For each two guests, the suspects that match them.
fn matching_sets(suspects: [Pairing]) -> List<List<SuspectSet>> {
  var sets = List.filled(guest_count, List.filled(guest_count, empty_set(suspects)))
  for index, pairing in suspects {
    for guest in guests { put(edit sets[guest][pairing.match_of(guest)], index) }
  }

  sets
}
