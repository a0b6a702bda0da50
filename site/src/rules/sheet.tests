import random
import ./party { Party }
import ./seating { Seating }

fn pencilled(clicks: [(Guest, Guest)]) -> Notebook {
  var notebook = Notebook()
  for (one, other) in clicks { notebook.cycle(one, other) }

  notebook
}

fn agreement_after(clicks: [(Guest, Guest)], report: Report) -> Agreement {
  Sheet.of(pencilled(clicks), (_, _) => :open).agreement([0, 1, 2, 3], report)
}

test "a heart leaves its guests spoken for, until the facts rule it out" {
  notebook = pencilled([(0, 1), (0, 1)])
  before = Sheet.of(notebook, (_, _) => :open)
  expect [before.mark(1, 0), before.mark(5, 1), before.mark(0, 0), before.mark(5, 6)]
    == [:pencil_heart, :spoken_for, :spoken_for, :blank]

  after = Sheet.of(notebook, (one, other) => if one + other == 1 { :ruled_out } else { :open })
  expect [after.mark(1, 0), after.mark(5, 1)] == [:ink_cross, :blank]
  expect after.couples() == []
}

test "hearts explain a report when they add up to it, and contradict it when there are too many" {
  one_heart: List<(Guest, Guest)> = [(0, 1), (0, 1)]
  two_hearts = one_heart + [(2, 3), (2, 3)]
  expect agreement_after([], :exactly(1)) == :undecided
  expect agreement_after([], :even) == :undecided
  expect agreement_after(one_heart, :exactly(1)) == :explained
  expect agreement_after(one_heart, :exactly(2)) == :undecided
  expect agreement_after(one_heart, :even) == :undecided
  expect agreement_after(two_hearts, :exactly(1)) == :contradicted
  expect agreement_after(two_hearts, :odd) == :contradicted
}

test "crosses contradict a report when they leave too few couples" {
  // The pairs that are left all have guest 0 in them, so only one can be a couple.
  crosses: List<(Guest, Guest)> = [(1, 2), (1, 3), (2, 3)]
  expect agreement_after(crosses, :exactly(2)) == :contradicted
  expect agreement_after(crosses, :exactly(1)) == :undecided
  expect agreement_after([(0, 1), (0, 1), (2, 3)], :even) == :contradicted
}

test "the diary never warns a host whose marks are all right" (party: Party, seed: u16) {
  var rng = random.new(seed), notebook = Notebook()
  game = Game.replay(party, seed, List.filled_by(3, _ => Seating.shuffled(edit rng)))
  thoroughness = rng.float()
  for one in guests {
    for other in one..guest_count {
      if not rng.chance(thoroughness) { continue }
      notebook.cycle(one, other)
      if game.secret.match_of(one) == other { notebook.cycle(one, other) }
    }
  }

  sheet = Sheet.during(game, notebook, none, false)
  for dinner in game.dinners {
    for at, table in game.tables {
      expect sheet.agreement(dinner.seating.guests_in(table.circle), dinner.reports[at])
        != :contradicted
    }
  }
}
