// What the player has done at one party. This is what's saved, and the rest is worked out from it.
import json { Json }
import random
import ./dance { Roses, are_partners, bring_together, roses_for, unites }
import ./dinner { asks_the_same, left_by, teaches_nothing_after }
import ./game { Game, secret_of }
import ./hint { Advice }
import ./jotting { Jotting }
import ./notebook { Notebook }
import ./pairing { Couple, Guest, Pairing, all_pairings }
import ./party { Party }
import ./seating { Seating }
import ./tab_memory { FloorHeart, Shuffles }

pub const seed_count = 1_000_000

pub type Seed = Int where 0 <= it < seed_count

// The butler does the deducing for a player who rings for him.
pub type Butler = never_called | present | dismissed

// Once the guests leave the tables, the stage holds their line-up for the dance.
pub type Stage = dining | lining_up(Seating) | danced(Seating)

pub type Evening {
  pub readonly party: Party,
  pub readonly seed: Seed,
  // The seating that's being planned for the next dinner.
  pub readonly seating: Seating,
  pub readonly served: List<Seating> = [],
  pub readonly notebook: Notebook = Notebook(),
  pub readonly butler: Butler = :never_called,
  pub readonly has_had_hint: Bool = false,
  pub readonly stage: Stage = :dining,
  // The line-up that the host left on going back to dinner.
  waiting_line_up: Seating? = none,
}
  // No move changes the secret couples, or takes back or alters a dinner.
  claim every method {
    @party == old @party and @seed == old @seed and (old @served).is_prefix_of(@served)
  }
  // There's one dance, and nothing changes after it.
  claim every method {
    if old @is_over() { identical(self, old self) }
  }
  // The butler's help isn't forgotten.
  claim every method {
    if @butler == :never_called { old @butler == :never_called }
  }
  // Nor is a hint, and nothing else counts as one.
  claim every method except [note_hint] { @has_had_hint == old @has_had_hint }
  // Nothing but the dance ends an evening.
  claim every method except [dance] { @is_over() == old @is_over() }
  // Nothing but serving counts as a dinner.
  claim every method except [serve] { @served == old @served }
  // The marks, the planned seating and the line-up stay as the host left them.
  claim every method except [cycle_mark, take_back, follow_hint, erase_marks] {
    @notebook == old @notebook
  }
  claim every method except [swap, shuffle, undo_shuffle] { @seating == old @seating }
  claim every method except [swap, line_up, take_back] {
    @line_up_so_far() == old @line_up_so_far()
  }

pub Evening is Json

pub fn Evening.new(party: Party, seed: Seed) -> Evening {
  Evening { party, seed, seating: Seating.in_order() }
}

pub fn Evening.is_over(self) -> Bool { @stage is :danced(_) }

pub fn Evening.is_same_but_for_marks_and_help(self, other: Evening) -> Bool {
  self == Evening { ..other, notebook: @notebook, butler: @butler, has_had_hint: @has_had_hint }
}

spec fn Evening.line_up_so_far(self) -> Seating? {
  match @stage {
    :dining => @waiting_line_up
    :lining_up(line_up) | :danced(line_up) => line_up
  }
}

pub fn Evening.swap(edit self, one: Guest, other: Guest) {
  claim if old @stage == :dining {
    @seating.is_swap_of(old @seating, one, other) and @line_up_so_far() == old @line_up_so_far()
  }

  claim if old @stage is :lining_up(before) {
    @seating == old @seating
      and @stage is :lining_up(after)
      and after.is_swap_of(before, one, other)
  }

  match edit @stage {
    :dining => @seating.swap(one, other)
    :lining_up(line_up) => line_up.swap(one, other)
    :danced(_) => {}
  }
}

pub fn Evening.shuffle(edit self, seed: Seed) {
  if @is_over() { return }
  var rng = random.new(seed)
  @seating = Seating.shuffled(edit rng)
}

pub fn Evening.undo_shuffle(edit self, shuffles: Shuffles) {
  claim @seating == if shuffles.holds_in(old self) { shuffles.before } else { old @seating }

  // It never changes a dinner, a mark or the line-up.
  claim identical(self, Evening { ..old self, seating: @seating })

  // Nor does it replace a seating that has been changed since, or one in another deal.
  spec shuffled = shuffles.after
  claim if old @seating != shuffled.seating or @party != shuffled.party or @seed != shuffled.seed {
    @seating == old @seating
  }

  if shuffles.holds_in(self) { @seating = shuffles.before }
}

// The index of the latest dinner that the planned seating would repeat.
pub fn Evening.repeated_dinner(self) -> Size? {
  spec tables = @party.tables()
  claim if result is some(at) { asks_the_same(tables, @served[at], @seating) }
  claim every at, earlier in @served {
    if asks_the_same(tables, earlier, @seating) { result is some(latest) and at <= latest }
  }

  @served.find_last_where(earlier => asks_the_same(@party.tables(), earlier, @seating))
}

pub fn Evening.would_repeat(self) -> Bool {
  // One earlier dinner had the same companies, under whichever aunts, and Odile had the same one.
  spec tables = @party.tables()
  claim result == any earlier in @served {
    every table in tables {
      any other in tables {
        earlier.guests_in(other.circle) == @seating.guests_in(table.circle)
          and (other.aunt == :odile) == (table.aunt == :odile)
      }
    }
  }

  // A dinner that's refused could have taught nothing, whoever the couples are.
  claim if result {
    any earlier in @served { teaches_nothing_after(tables, earlier, @seating) }
  }

  @repeated_dinner() is not none
}

// A dinner is never repeated, so a second press of the button can't cost the player one.
pub fn Evening.serve(edit self) {
  claim identical(self, Evening { ..old self, served: @served })
  claim @served
    == old @served + if old (@stage == :dining and not @would_repeat()) { [@seating] } else { [] }

  if @stage == :dining and not @would_repeat() { @served.push(@seating) }
}

pub fn Evening.cycle_mark(edit self, one: Guest, other: Guest) {
  claim @notebook.keeps_other_marks(old @notebook, one, other)

  if not @is_over() { @notebook.cycle(one, other) }
}

pub fn Evening.follow_hint(edit self, advice: Advice) {
  claim every shuffles: Shuffles { shuffles.holds_in(self) == shuffles.holds_in(old self) }

  if not @is_over() { advice.follow(edit @notebook) }
}

pub fn Evening.erase_marks(edit self) {
  if not @is_over() { @notebook = Notebook() }
}

pub fn Evening.toggle_butler(edit self) {
  claim old @is_over() or (@butler == :present) != (old @butler == :present)

  if @is_over() { return }
  @butler = if @butler == :present { :dismissed } else { :present }
}

pub fn Evening.can_have_hint(self) -> Bool {
  not @served.is_empty() and @butler != :present and not @is_over()
}

// A hint costs nothing but the Unaided record.
pub fn Evening.note_hint(edit self) {
  claim @has_had_hint == old (@has_had_hint or @can_have_hint())
  claim identical(self, Evening { ..old self, has_had_hint: @has_had_hint })
  claim every shuffles: Shuffles { shuffles.holds_in(self) == shuffles.holds_in(old self) }

  if @can_have_hint() { @has_had_hint = true }
}

// Takes the guests to the dance floor, with the couples that the player believes in side by side.
pub fn Evening.line_up(edit self, couples: [Couple]) {
  claim old @is_over() or @stage is :lining_up(_)
  claim if are_separate(couples) and @stage is :lining_up(line_up) {
    every couple in couples { are_partners(line_up, couple) }
  }

  // Other partners stay together, if neither of them is in one of these couples.
  claim if old @line_up_so_far() is some(before) and @stage is :lining_up(after) {
    every pair: Couple {
      if are_partners(before, pair) and couples.all(couple => are_strangers(couple, pair)) {
        are_partners(after, pair)
      }
    }
  }

  if @stage == :dining { @stage = :lining_up(@waiting_line_up.take() else @seating) }
  if edit @stage is :lining_up(line_up) {
    for couple in couples { bring_together(edit line_up, couple) }
  }
}

spec fn are_separate(couples: [Couple]) -> Bool {
  every later in 0..couples.size {
    every earlier in 0..later { are_strangers(couples[earlier], couples[later]) }
  }
}

spec fn are_strangers(one: Couple, other: Couple) -> Bool {
  not one.has(other.first) and not one.has(other.second)
}

// Rubs out the heart and puts everyone back, if nothing has changed since it was drawn.
pub fn Evening.take_back(edit self, heart: FloorHeart) {
  spec goes_back = old self == heart.after and old @stage is :lining_up(_)
  claim if goes_back { @stage == :lining_up(heart.before) } else { identical(self, old self) }

  // That heart is the only mark that changes.
  spec drawn = Jotting { one: heart.couple.first, other: heart.couple.second, is_heart: true }
  claim every mark: Jotting {
    @notebook.has(mark) == (old @notebook.has(mark) and not (goes_back and mark == drawn))
  }

  if not heart.holds_in(self) { return }
  @notebook.rub_out(Jotting.of(heart.couple.first, heart.couple.second, true))
  @stage = :lining_up(heart.before)
}

pub fn Evening.return_to_dinner(edit self) {
  if @stage is :lining_up(line_up) { (@waiting_line_up, @stage) = (line_up, :dining) }
}

pub fn Evening.dance(edit self) {
  claim identical(self, Evening { ..old self, stage: @stage })
  claim @stage == if old @stage is :lining_up(line_up) { :danced(line_up) } else { old @stage }

  if @stage is :lining_up(line_up) { @stage = :danced(line_up) }
}

pub fn Evening.is_won(self) -> Bool {
  claim result
    == (@stage is :danced(line_up)
      and every couple in secret_of(@party, @seed).couples { are_partners(line_up, couple) })

  @stage is :danced(line_up) and unites(line_up, secret_of(@party, @seed))
}

// The dance is judged by the same couples that the aunts reported on, so a host who lines up the
// last pairing that's possible can't lose.
pub fn a_certain_host_wins(take evening: Evening) -> Bool {
  claim result

  possibilities = Game.replay(evening.party, evening.seed, evening.served).possibilities()
  if evening.is_over() or possibilities.size != 1 { return true }
  evening.line_up(possibilities[0].couples)
  evening.dance()
  evening.is_won()
}

pub fn Evening.roses(self) -> Roses {
  claim (result > 0) == @is_won()
  claim (result >= 2) == (@is_won() and @served.size <= @party.par + 2)
  claim (result == 3) == (@is_won() and @served.size <= @party.par)

  roses_for(@is_won(), @served.size, @party.par)
}

// The same deal begun again, just before the dinner at this index, with `seating` planned for it.
pub fn Evening.before_dinner(self, at: Size, seating: Seating) -> Evening {
  require at < @served.size

  // The earlier dinners are kept, and nothing else that the host did: no mark, and no line-up.
  claim identical(result, Evening {
    ..Evening(@party, @seed),
    seating,
    served: result.served,
    butler: result.butler,
    has_had_hint: result.has_had_hint,
  })

  claim result.served == @served[..at]

  // The butler leaves, but the kept dinners may owe something to him or to a hint.
  claim result.butler != :present
  claim (result.butler == :never_called) == (@butler == :never_called)
  claim result.has_had_hint == @has_had_hint

  Evening {
    party: @party,
    seed: @seed,
    seating,
    served: @served[..at],
    butler: if @butler == :present { :dismissed } else { @butler },
    has_had_hint: @has_had_hint,
  }
}

// The page works out the count, the bubbles, the ink and the hints from the game that's replayed
// and from the notebook. After going back, neither has anything from that dinner or a later one.
pub proof fn going_back_keeps_just_the_earlier_dinners(ended: Evening, at: Size, seating: Seating) {
  require at < ended.served.size

  spec back = ended.before_dinner(at, seating)
  claim back.notebook == Notebook()
  claim if Game.replay(ended.party, ended.seed, ended.served) returns whole {
    if Game.replay(back.party, back.seed, back.served) returns kept {
      kept.secret == whole.secret
        and kept.dinners == whole.dinners[..at]
        and kept.possibilities()
          == left_by(whole.dinners[..at], whole.tables, all_pairings(ended.party.couple_count))
    }
  }
}

// Whether starting over would throw away any of the player's work.
pub fn Evening.is_under_way(self) -> Bool {
  // Any other evening is finished, or is just as its link would begin it again.
  claim result != (@stage is :danced(_) or self == Evening(@party, @seed))

  not @is_over() and self != Evening(@party, @seed)
}
