// One step that a stuck player can follow, and the reports that prove it.
import ./clue { Clue, leaves }
import ./facts { plain_fact }
import ./game { Game }
import ./inquiry { Inquiry }
import ./jotting { Jotting }
import ./notebook { Notebook }
import ./pairing { Guest, Pairing }

// Among a step's choices, its own guest stands for nobody.
pub type Advice =
  | mistake(Jotting)
  | step(guest: Guest, choices: List<Guest>)
  | nothing_more
  | complete

pub data Hint { advice: Advice, reason: List<Clue>, guesses: List<Jotting> }

pub spec fn Advice.is_true_of(self, pairing: Pairing) -> Bool {
  match self {
    :mistake(jotting) => not jotting.is_true_of(pairing)
    :step(guest, choices) => choices.has(pairing.match_of(guest))
    :nothing_more | :complete => true
  }
}

pub spec fn is_in_pencil(game: Game, notebook: Notebook, jotting: Jotting) -> Bool {
  notebook.has(jotting) and plain_fact(game, jotting.one, jotting.other) == :open
}

// It's a cross in ink, or a pencilled jotting that's sound and isn't under ink.
pub spec fn is_given(game: Game, notebook: Notebook, jotting: Jotting) -> Bool {
  match plain_fact(game, jotting.one, jotting.other) {
    :open => notebook.has(jotting) and jotting.is_sound(game.possibilities())
    else => not jotting.is_heart
  }
}

pub spec fn fits_what_is_given(game: Game, notebook: Notebook, pairing: Pairing) -> Bool {
  pairing.couples.size == game.party.couple_count and every jotting: Jotting {
    if is_given(game, notebook, jotting) { jotting.is_true_of(pairing) }
  }
}

pub fn hint_for(game: Game, notebook: Notebook) -> Hint {
  // It's never wrong.
  claim result.advice.is_true_of(game.secret)
  claim every pairing in game.possibilities() { result.advice.is_true_of(pairing) }

  // It shows real reports, and follows from just those and what's given.
  claim every clue in result.reason { clue.is_from(game) }
  claim every pairing: Pairing {
    if fits_what_is_given(game, notebook, pairing) and leaves(result.reason, pairing) {
      result.advice.is_true_of(pairing)
    }
  }

  // It points out a mistake just when there is one, and outlines just the guesses.
  spec possibilities = game.possibilities()
  claim if result.advice is :mistake(jotting) {
    is_in_pencil(game, notebook, jotting) and jotting.is_mistake(possibilities)
  } else {
    every jotting: Jotting {
      not (is_in_pencil(game, notebook, jotting) and jotting.is_mistake(possibilities))
    }
  }

  claim every jotting: Jotting {
    result.guesses.has(jotting)
      == (is_in_pencil(game, notebook, jotting)
        and not jotting.is_sound(possibilities)
        and not jotting.is_mistake(possibilities))
  }

  // A step gives the player something new to draw.
  claim if result.advice is :step(guest, choices) {
    any jotting: Jotting {
      jotting.is_drawn_for(guest, choices) and not notebook.has(jotting)
    }
  }

  // It only has nothing to say once all that follows from the reports is shown.
  claim if result.advice is :nothing_more | :complete {
    (result.advice == :complete) == (possibilities.size == 1) and every jotting: Jotting {
      if jotting.is_sound(possibilities) {
        any given: Jotting { is_given(game, notebook, given) and given.shows(jotting) }
      }
    }
  }

  Inquiry.of(game, notebook).hint()
}

// The same reports and notebook give the same hint, whoever the couples are.
pub proof fn a_hint_names_nobody(game: Game, twin: Game, notebook: Notebook) {
  require game.party == twin.party and game.dinners == twin.dinners
  claim hint_for(game, notebook) == hint_for(twin, notebook)
}

pub fn Advice.follow(self, edit notebook: Notebook) {
  match self {
    :mistake(jotting) => notebook.rub_out(jotting)
    :step(guest, choices) => notebook.pencil_in(guest, choices)
    :nothing_more | :complete => {}
  }
}
