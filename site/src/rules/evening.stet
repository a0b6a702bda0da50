// What the player has done at one party, and the moves that change it. This is what's saved, and
// the rest is worked out from it.
import json { Json }
import random
import ./dance { Roses, are_partners, bring_together, roses_for, unites }
import ./dinner { asks_the_same, left_by, teaches_nothing_after }
import ./game { Game, secret_of }
import ./hint { Advice }
import ./jotting { Jotting }
import ./notebook { Notebook }
import ./pairing { Couple, Guest, Pairing, all_pairings }
import ./party { Party }
import ./seating { Seating }
import ./tab_memory { FloorHeart, Shuffles }

part evening/judging, evening/repeats, evening/trying_again

pub const seed_count = 1_000_000

pub type Seed = Int where 0 <= it < seed_count

// The butler does the deducing for a player who rings for him.
pub type Butler = never_called | present | dismissed

// Once the guests leave the tables, the stage holds their line-up for the dance.
pub type Stage = dining | lining_up(Seating) | danced(Seating)

pub type Evening {
  pub readonly party: Party,
  pub readonly seed: Seed,
  // The seating that's being planned for the next dinner.
  pub readonly seating: Seating,
  pub readonly served: List<Seating> = [],
  pub readonly notebook: Notebook = Notebook(),
  pub readonly butler: Butler = :never_called,
  pub readonly has_had_hint: Bool = false,
  pub readonly stage: Stage = :dining,
  // The line-up that the host left on returning to dinner.
  waiting_line_up: Seating? = none,
}
  // No move changes the secret couples, or takes back or alters a dinner.
  claim every method {
    @party == old @party and @seed == old @seed and (old @served).is_prefix_of(@served)
  }
  // There's one dance, and nothing changes after it.
  claim every method {
    if old @is_over() { identical(self, old self) }
  }
  // The butler's help isn't forgotten.
  claim every method {
    if @butler == :never_called { old @butler == :never_called }
  }
  // Nor is a hint, and nothing else counts as one.
  claim every method except [note_hint] { @has_had_hint == old @has_had_hint }
  // Nothing but the dance ends an evening.
  claim every method except [dance] { @is_over() == old @is_over() }
  // Nothing but serving counts as a dinner.
  claim every method except [serve] { @served == old @served }
  // The marks, the planned seating and the line-up stay as the host left them.
  claim every method except [cycle_mark, take_back, follow_hint, erase_marks] {
    @notebook == old @notebook
  }
  claim every method except [swap, shuffle, undo_shuffle] { @seating == old @seating }
  claim every method except [swap, line_up, take_back] {
    @line_up_so_far() == old @line_up_so_far()
  }

pub Evening is Json

pub fn Evening.new(party: Party, seed: Seed) -> Evening {
  Evening { party, seed, seating: Seating.in_order() }
}

pub fn Evening.is_over(self) -> Bool { @stage is :danced(_) }

// Whether starting over would throw away any of the player's work.
pub fn Evening.is_under_way(self) -> Bool {
  // Any other evening is finished, or is just as its link would begin it again.
  claim result != (@stage is :danced(_) or self == Evening(@party, @seed))

  not @is_over() and self != Evening(@party, @seed)
}

pub fn Evening.can_have_hint(self) -> Bool {
  not @served.is_empty() and @butler != :present and not @is_over()
}

pub fn Evening.is_same_but_for_marks_and_help(self, other: Evening) -> Bool {
  self == Evening { ..other, notebook: @notebook, butler: @butler, has_had_hint: @has_had_hint }
}

spec fn Evening.line_up_so_far(self) -> Seating? {
  match @stage {
    :dining => @waiting_line_up
    :lining_up(line_up) | :danced(line_up) => line_up
  }
}

pub fn Evening.swap(edit self, one: Guest, other: Guest) {
  claim if old @stage == :dining {
    @seating.is_swap_of(old @seating, one, other) and @line_up_so_far() == old @line_up_so_far()
  }

  claim if old @stage is :lining_up(before) {
    @seating == old @seating
      and @stage is :lining_up(after)
      and after.is_swap_of(before, one, other)
  }

  match edit @stage {
    :dining => @seating.swap(one, other)
    :lining_up(line_up) => line_up.swap(one, other)
    :danced(_) => {}
  }
}

pub fn Evening.shuffle(edit self, seed: Seed) {
  if @is_over() { return }
  var rng = random.new(seed)
  @seating = Seating.shuffled(edit rng)
}

pub fn Evening.undo_shuffle(edit self, shuffles: Shuffles) {
  claim @seating == if shuffles.holds_in(old self) { shuffles.before } else { old @seating }

  // It never changes a dinner, a mark or the line-up.
  claim identical(self, Evening { ..old self, seating: @seating })

  // Nor does it replace a seating that has been changed since, or one in another deal.
  spec shuffled = shuffles.after
  claim if old @seating != shuffled.seating or @party != shuffled.party or @seed != shuffled.seed {
    @seating == old @seating
  }

  if shuffles.holds_in(self) { @seating = shuffles.before }
}

// A dinner is never repeated, so a second press of the button can't cost the player one.
pub fn Evening.serve(edit self) {
  claim identical(self, Evening { ..old self, served: @served })
  claim @served
    == old @served + if old (@stage == :dining and not @would_repeat()) { [@seating] } else { [] }

  if @stage == :dining and not @would_repeat() { @served.push(@seating) }
}

pub fn Evening.cycle_mark(edit self, one: Guest, other: Guest) {
  claim @notebook.keeps_other_marks(old @notebook, one, other)

  if not @is_over() { @notebook.cycle(one, other) }
}

pub fn Evening.follow_hint(edit self, advice: Advice) {
  claim every shuffles: Shuffles { shuffles.holds_in(self) == shuffles.holds_in(old self) }

  if not @is_over() { advice.follow(edit @notebook) }
}

pub fn Evening.erase_marks(edit self) {
  if not @is_over() { @notebook = Notebook() }
}

pub fn Evening.toggle_butler(edit self) {
  claim old @is_over() or (@butler == :present) != (old @butler == :present)

  if @is_over() { return }
  @butler = if @butler == :present { :dismissed } else { :present }
}

// A hint costs nothing but the Unaided record.
pub fn Evening.note_hint(edit self) {
  claim @has_had_hint == old (@has_had_hint or @can_have_hint())
  claim identical(self, Evening { ..old self, has_had_hint: @has_had_hint })
  claim every shuffles: Shuffles { shuffles.holds_in(self) == shuffles.holds_in(old self) }

  if @can_have_hint() { @has_had_hint = true }
}

// Takes the guests to the dance floor, with the couples that the player believes in side by side.
pub fn Evening.line_up(edit self, couples: [Couple]) {
  claim old @is_over() or @stage is :lining_up(_)
  claim if are_separate(couples) and @stage is :lining_up(line_up) {
    every couple in couples { are_partners(line_up, couple) }
  }

  // Other partners stay together, if neither of them is in one of these couples.
  claim if old @line_up_so_far() is some(before) and @stage is :lining_up(after) {
    every pair: Couple {
      if are_partners(before, pair) and couples.all(couple => are_strangers(couple, pair)) {
        are_partners(after, pair)
      }
    }
  }

  if @stage == :dining { @stage = :lining_up(@waiting_line_up.take() else @seating) }
  if edit @stage is :lining_up(line_up) {
    for couple in couples { bring_together(edit line_up, couple) }
  }
}

spec fn are_separate(couples: [Couple]) -> Bool {
  every later in 0..couples.size {
    every earlier in 0..later { are_strangers(couples[earlier], couples[later]) }
  }
}

spec fn are_strangers(one: Couple, other: Couple) -> Bool {
  not one.has(other.first) and not one.has(other.second)
}

// Rubs out the heart and puts everyone back, if nothing has changed since it was drawn.
pub fn Evening.take_back(edit self, heart: FloorHeart) {
  spec is_taken_back = old self == heart.after and old @stage is :lining_up(_)
  claim if is_taken_back { @stage == :lining_up(heart.before) } else { identical(self, old self) }

  // That heart is the only jotting that changes.
  spec drawn = Jotting { one: heart.couple.first, other: heart.couple.second, is_heart: true }
  claim every jotting: Jotting {
    @notebook.has(jotting)
      == (old @notebook.has(jotting) and not (is_taken_back and jotting == drawn))
  }

  if not heart.holds_in(self) { return }
  @notebook.rub_out(Jotting.heart(heart.couple.first, heart.couple.second))
  @stage = :lining_up(heart.before)
}

pub fn Evening.return_to_dinner(edit self) {
  if @stage is :lining_up(line_up) { (@waiting_line_up, @stage) = (line_up, :dining) }
}

pub fn Evening.dance(edit self) {
  claim identical(self, Evening { ..old self, stage: @stage })
  claim @stage == if old @stage is :lining_up(line_up) { :danced(line_up) } else { old @stage }

  if @stage is :lining_up(line_up) { @stage = :danced(line_up) }
}
