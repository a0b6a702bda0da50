// One step that a stuck player can follow, and the reports that prove it.
import ./clue { Clue, clues_of, leaves, pared, proves }
import ./facts { plain_fact, tally }
import ./game { Game }
import ./jotting { Jotting, all_jottings }
import ./notebook { Notebook }
import ./pairing { Guest, Pairing, all_pairings, guest_count, guests }
import ./sieve { Lead, shortest_leads }

// Among a step's choices, its own guest stands for nobody.
pub type Advice =
  | mistake(Jotting)
  | step(guest: Guest, choices: List<Guest>)
  | nothing_more
  | complete

pub data Hint { advice: Advice, reason: List<Clue>, guesses: List<Jotting> }

spec fn Advice.is_true_of(self, pairing: Pairing) -> Bool {
  match self {
    :mistake(mark) => not mark.is_true_of(pairing)
    :step(guest, choices) => choices.has(pairing.match_of(guest))
    :nothing_more | :complete => true
  }
}

// It's a cross in ink, or a pencil mark that's sound and isn't under ink.
spec fn is_given(game: Game, notebook: Notebook, mark: Jotting) -> Bool {
  match plain_fact(game, mark.one, mark.other) {
    :open => notebook.has(mark) and mark.is_sound(game.possibilities())
    else => not mark.is_heart
  }
}

spec fn fits_what_is_given(game: Game, notebook: Notebook, pairing: Pairing) -> Bool {
  pairing.couples.size == game.party.couple_count and every mark: Jotting {
    if is_given(game, notebook, mark) { mark.is_true_of(pairing) }
  }
}

pub fn hint_for(game: Game, notebook: Notebook) -> Hint {
  // It's never wrong.
  claim result.advice.is_true_of(game.secret)

  // It shows real reports, and follows from just those and what's given.
  claim every clue in result.reason { clue.is_from(game) }
  claim every pairing: Pairing {
    if fits_what_is_given(game, notebook, pairing) and leaves(result.reason, pairing) {
      result.advice.is_true_of(pairing)
    }
  }

  Inquiry.of(game, notebook).hint()
}

// The same reports and marks give the same hint, whoever the couples are.
pub proof fn a_hint_names_nobody(game: Game, twin: Game, notebook: Notebook) {
  require game.party == twin.party and game.dinners == twin.dinners
  claim hint_for(game, notebook) == hint_for(twin, notebook)
}

pub fn Advice.follow(self, edit notebook: Notebook) {
  match self {
    :mistake(mark) => notebook.rub_out(mark.one, mark.other)
    :step(guest, choices) => notebook.pencil_in(guest, choices)
    :nothing_more | :complete => {}
  }
}

// All that a hint goes by. The secret is no part of it.
type Inquiry {
  clues: List<Clue>,
  possibilities: List<Pairing>,
  // The pencil marks that aren't under ink.
  marks: List<Jotting>,
  // The ink and the sound marks.
  givens: List<Jotting>,
  // The pairings that fit the givens and the party's rules, whatever the reports say.
  suspects: List<Pairing>,
}
  // The reports leave just the possibilities.
  claim every pairing: Pairing {
    @possibilities.has(pairing) == (@suspects.has(pairing) and leaves(@clues, pairing))
  }

fn Inquiry.of(game: Game, notebook: Notebook) -> Inquiry {
  claim result.possibilities == game.possibilities()
  claim every clue in result.clues { clue.is_from(game) }
  claim every pairing: Pairing {
    result.suspects.has(pairing) == fits_what_is_given(game, notebook, pairing)
  }

  possibilities = game.possibilities()
  marks = all_jottings().filter(mark => notebook.has(mark) and not is_inked(game, mark))
  givens = givens_of(game, notebook, possibilities)
  suspects = all_pairings(game.party.couple_count)
    .filter(pairing => givens.all(given => given.is_true_of(pairing)))
  Inquiry { clues: clues_of(game), possibilities, marks, givens, suspects }
}

fn givens_of(game: Game, notebook: Notebook, possibilities: [Pairing]) -> List<Jotting> {
  proved require possibilities == game.possibilities()
  claim every mark: Jotting { result.has(mark) == is_given(game, notebook, mark) }
  claim every mark in result { mark.is_sound(possibilities) }

  prove every mark: Jotting {
    every pairing in possibilities {
      plain_fact(game, mark.one, mark.other).is_true_of(pairing, mark.one, mark.other)
    }
  } by {
    facts.plain_facts_fit_every_possibility(game, pairing, mark.one, mark.other)
  }

  all_jottings().filter(mark => {
    if is_inked(game, mark) {
      not mark.is_heart
    } else {
      notebook.has(mark) and mark.is_sound(possibilities)
    }
  })
}

// Without the butler, the only ink is crosses.
fn is_inked(game: Game, mark: Jotting) -> Bool {
  claim plain_fact(game, mark.one, mark.other) == if result { :ruled_out } else { :open }

  plain_fact(game, mark.one, mark.other) == :ruled_out
}

fn Inquiry.hint(self) -> Hint {
  claim every clue in result.reason { @clues.has(clue) }
  claim every pairing in @suspects {
    if leaves(result.reason, pairing) { result.advice.is_true_of(pairing) }
  }

  guesses =
    @marks.filter(mark => not mark.is_sound(@possibilities) and not mark.is_mistake(@possibilities))
  if @marks.first_where(mark => mark.is_mistake(@possibilities)) is some(mistake) {
    truth = mistake.opposite()
    reason = @reason_for(truth, shortest_leads(@clues, [truth], @suspects).first())
    return Hint { advice: :mistake(mistake), reason, guesses }
  }

  news = all_jottings().filter(mark => not @shows(mark) and mark.is_sound(@possibilities))
  if news.is_empty() {
    return Hint {
      advice: if @possibilities.size == 1 { :complete } else { :nothing_more },
      reason: [],
      guesses,
    }
  }

  step = @best_step(news)
  reason = @reason_for(step.goal, step.lead)
  Hint { advice: :step(step.guest, @choices_left(step.guest, reason)), reason, guesses }
}

fn Inquiry.shows(self, mark: Jotting) -> Bool { @givens.any(given => given.shows(mark)) }

// A guest to look at, something in their row that the notebook doesn't show, and how to prove it.
data Step { guest: Guest, goal: Jotting, lead: Lead? }

// The leads are all equally short, so the step that leaves the fewest choices is best. The guests
// are numbered in the order of the alphabet. If there's no lead, any of the news will do.
fn Inquiry.best_step(self, news: [Jotting]) -> Step {
  leads = shortest_leads(@clues, news, @suspects)
  var best = Step { guest: news[0].one, goal: news[0], lead: none }, fewest = guest_count + 1
  for guest in guests {
    shown = guests.count(other => not @shows(Jotting.of(guest, other, false)))
    for lead in leads {
      found = lead.goals.map(at => news[at]).filter(goal => goal.has(guest))
      goal = found.first() else continue
      left = shown - found.count(mark => not mark.is_heart)
      if left < fewest { (best, fewest) = (Step { guest, goal, lead }, left) }
    }
  }

  best
}

// The lead's reports if they prove the goal, and otherwise as many as can't be spared.
fn Inquiry.reason_for(self, goal: Jotting, lead: Lead?) -> List<Clue> {
  claim every clue in result { @clues.has(clue) }
  claim if goal.is_sound(@possibilities) { proves(result, goal, @suspects) }

  if lead is some(proposed) {
    reason = proposed.clues.map(at => @clues[at])
    if proves(reason, goal, @suspects) { return reason }
  }

  pared(@clues, goal, @suspects)
}

fn Inquiry.choices_left(self, guest: Guest, reason: [Clue]) -> List<Guest> {
  claim every other: Guest {
    result.has(other)
      == any pairing in @suspects { leaves(reason, pairing) and pairing.match_of(guest) == other }
  }

  counts = tally(@suspects.filter(pairing => leaves(reason, pairing)), guest)
  guests.filter(other => counts[other] > 0)
}
