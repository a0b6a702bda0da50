// Works out a hint. hint.stet says what the player can rely on.
import ./clue { Clue, clues_of, leaves, pared, proves }
import ./facts { plain_fact }
import ./game { Game }
import ./hint { Hint, fits_what_is_given, is_given, is_in_pencil }
import ./jotting { Jotting, all_jottings }
import ./notebook { Notebook }
import ./pairing { Guest, Pairing, all_pairings, guest_count, guests }
import ./sieve { Lead, shortest_leads }

// All that a hint goes by. The secret is no part of it.
pub type Inquiry {
  clues: List<Clue>,
  possibilities: List<Pairing>,
  // The notebook's jottings that aren't under ink.
  pencilled: List<Jotting>,
  // The ink and the sound jottings.
  givens: List<Jotting>,
  // The pairings that fit the givens and the party's rules, whatever the reports say.
  suspects: List<Pairing>,
}
  claim not @possibilities.is_empty() and every given in @givens { given.is_sound(@possibilities) }
  // The reports leave just the possibilities.
  claim every pairing: Pairing {
    @possibilities.has(pairing) == (@suspects.has(pairing) and leaves(@clues, pairing))
  }

pub fn Inquiry.of(game: Game, notebook: Notebook) -> Inquiry {
  claim result.possibilities == game.possibilities()
  claim every jotting: Jotting {
    result.pencilled.has(jotting) == is_in_pencil(game, notebook, jotting)
  }

  claim every jotting: Jotting {
    result.givens.has(jotting) == is_given(game, notebook, jotting)
  }

  claim every clue in result.clues { clue.is_from(game) }
  claim every pairing: Pairing {
    result.suspects.has(pairing) == fits_what_is_given(game, notebook, pairing)
  }

  possibilities = game.possibilities()
  pencilled =
    all_jottings().filter(jotting => notebook.has(jotting) and not is_inked(game, jotting))
  givens = givens_of(game, notebook, possibilities)
  suspects = all_pairings(game.party.couple_count)
    .filter(pairing => givens.all(given => given.is_true_of(pairing)))
  Inquiry { clues: clues_of(game), possibilities, pencilled, givens, suspects }
}

fn givens_of(game: Game, notebook: Notebook, possibilities: [Pairing]) -> List<Jotting> {
  proved require possibilities == game.possibilities()
  claim every jotting: Jotting { result.has(jotting) == is_given(game, notebook, jotting) }
  claim every jotting in result { jotting.is_sound(possibilities) }

  prove every jotting: Jotting {
    every pairing in possibilities {
      plain_fact(game, jotting.one, jotting.other).is_true_of(pairing, jotting.one, jotting.other)
    }
  } by {
    facts.plain_facts_fit_every_possibility(game, pairing, jotting.one, jotting.other)
  }

  all_jottings().filter(jotting => {
    if is_inked(game, jotting) {
      not jotting.is_heart
    } else {
      notebook.has(jotting) and jotting.is_sound(possibilities)
    }
  })
}

// Without the butler, the only ink is crosses.
fn is_inked(game: Game, jotting: Jotting) -> Bool {
  claim plain_fact(game, jotting.one, jotting.other) == if result { :ruled_out } else { :open }

  plain_fact(game, jotting.one, jotting.other) == :ruled_out
}

pub fn Inquiry.hint(self) -> Hint {
  claim every pairing in @possibilities { result.advice.is_true_of(pairing) }
  claim every clue in result.reason { @clues.has(clue) }
  claim every pairing in @suspects {
    if leaves(result.reason, pairing) { result.advice.is_true_of(pairing) }
  }

  claim if result.advice is :mistake(jotting) {
    @pencilled.has(jotting) and jotting.is_mistake(@possibilities)
  } else {
    every jotting in @pencilled { not jotting.is_mistake(@possibilities) }
  }

  claim every jotting: Jotting {
    result.guesses.has(jotting)
      == (@pencilled.has(jotting)
        and not jotting.is_sound(@possibilities)
        and not jotting.is_mistake(@possibilities))
  }

  claim if result.advice is :step(guest, choices) {
    any jotting: Jotting {
      jotting.is_drawn_for(guest, choices)
        and jotting.is_sound(@possibilities)
        and not @givens.has(jotting)
    }
  }

  claim if result.advice is :nothing_more | :complete {
    (result.advice == :complete) == (@possibilities.size == 1) and every jotting: Jotting {
      if jotting.is_sound(@possibilities) { @shows(jotting) }
    }
  }

  guesses = @pencilled.filter(
    jotting => not jotting.is_sound(@possibilities) and not jotting.is_mistake(@possibilities)
  )
  if @pencilled.first_where(jotting => jotting.is_mistake(@possibilities)) is some(mistake) {
    truth = mistake.opposite()
    reason = @reason_for(truth, shortest_leads(@clues, [truth], @suspects).first())
    return Hint { advice: :mistake(mistake), reason, guesses }
  }

  news = all_jottings().filter(jotting => not @shows(jotting) and jotting.is_sound(@possibilities))
  if news.is_empty() {
    return Hint {
      advice: if @possibilities.size == 1 { :complete } else { :nothing_more },
      reason: [],
      guesses,
    }
  }

  step = @best_step(news)
  reason = @reason_for(step.goal, step.lead)
  choices = @choices_left(step.guest, reason)
  proof a_step_draws_something_new(self, step.guest, step.goal, reason, choices)
  Hint { advice: :step(step.guest, choices), reason, guesses }
}

proof fn a_step_draws_something_new(
  inquiry: Inquiry,
  guest: Guest,
  goal: Jotting,
  reason: [Clue],
  choices: [Guest],
) {
  require goal.has(guest) and not inquiry.shows(goal) and proves(reason, goal, inquiry.suspects)
  require every clue in reason { inquiry.clues.has(clue) }
  require inquiry.are_choices(choices, guest, reason)
  claim any jotting: Jotting {
    jotting.is_drawn_for(guest, choices)
      and jotting.is_sound(inquiry.possibilities)
      and not inquiry.givens.has(jotting)
  }

  prove every it in inquiry.suspects {
    every one: Guest { it.match_of(it.match_of(one)) == one }
  } by {
    pairing.love_is_returned(it, one)
  }

  prove every it in inquiry.possibilities { leaves(reason, it) and choices.has(it.match_of(guest)) }
  prove goal.is_sound(inquiry.possibilities)
  prove every choice in choices { (choice == goal.across_from(guest)) == goal.is_heart }
  prove choices.has(inquiry.possibilities[0].match_of(guest))

  if choices is [only] {
    spec heart = Jotting.heart(guest, only)
    prove heart.shows(goal)
      and heart.is_sound(inquiry.possibilities)
      and heart.is_drawn_for(guest, choices)
  } else {
    prove choices.size >= 2 and choices[0] != choices[1]
    prove not goal.is_heart and goal.is_drawn_for(guest, choices)
  }
}

spec fn Inquiry.are_choices(self, choices: [Guest], guest: Guest, reason: [Clue]) -> Bool {
  (every at in 1..choices.size { choices[at - 1] < choices[at] }) and every other: Guest {
    choices.has(other)
      == any pairing in @suspects { leaves(reason, pairing) and pairing.match_of(guest) == other }
  }
}

fn Inquiry.shows(self, jotting: Jotting) -> Bool { @givens.any(given => given.shows(jotting)) }

// A guest to look at, something in their row that the notebook doesn't show, and how to prove it.
data Step { guest: Guest, goal: Jotting, lead: Lead? }

// The leads are all equally short, so the step that leaves the fewest choices is best. The guests
// are numbered in the order of the alphabet. If there's no lead, any of the news will do.
fn Inquiry.best_step(self, news: [Jotting]) -> Step {
  claim news.has(result.goal) and result.goal.has(result.guest)

  leads = shortest_leads(@clues, news, @suspects)
  var best = Step { guest: news[0].one, goal: news[0], lead: none }, fewest = guest_count + 1
  for guest in guests {
    shown = guests.count(other => not @shows(Jotting.cross(guest, other)))
    for lead in leads {
      found = lead.goals.map(at => news[at]).filter(goal => goal.has(guest))
      goal = found.first() else continue
      left = shown - found.count(jotting => not jotting.is_heart)
      if left < fewest { (best, fewest) = (Step { guest, goal, lead }, left) }
    }
  }

  best
}

// The lead's reports if they prove the goal, and otherwise as many as can't be spared.
fn Inquiry.reason_for(self, goal: Jotting, lead: Lead?) -> List<Clue> {
  claim every clue in result { @clues.has(clue) }
  claim if goal.is_sound(@possibilities) { proves(result, goal, @suspects) }

  if lead is some(proposed) {
    reason = proposed.clues.map(at => @clues[at])
    if proves(reason, goal, @suspects) { return reason }
  }

  pared(@clues, goal, @suspects)
}

fn Inquiry.choices_left(self, guest: Guest, reason: [Clue]) -> List<Guest> {
  claim @are_choices(result, guest, reason)

  left = @suspects.filter(pairing => leaves(reason, pairing))
  var choices = List<Guest>()
  for other in 0..guest_count {
    if left.any(pairing => pairing.match_of(guest) == other) { choices.push(other) }
  }

  choices
}
