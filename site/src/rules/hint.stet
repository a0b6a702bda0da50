// One step that a stuck player can follow, and the reports that prove it.
import ./clue { Clue, leaves }
import ./facts { plain_fact }
import ./game { Game }
import ./inquiry { Inquiry }
import ./jotting { Jotting }
import ./notebook { Notebook }
import ./pairing { Guest, Pairing }

// Among a step's choices, its own guest stands for nobody.
pub type Advice =
  | mistake(Jotting)
  | step(guest: Guest, choices: List<Guest>)
  | nothing_more
  | complete

pub data Hint { advice: Advice, reason: List<Clue>, guesses: List<Jotting> }

pub spec fn Advice.is_true_of(self, pairing: Pairing) -> Bool {
  match self {
    :mistake(mark) => not mark.is_true_of(pairing)
    :step(guest, choices) => choices.has(pairing.match_of(guest))
    :nothing_more | :complete => true
  }
}

pub spec fn is_in_pencil(game: Game, notebook: Notebook, mark: Jotting) -> Bool {
  notebook.has(mark) and plain_fact(game, mark.one, mark.other) == :open
}

// It's a cross in ink, or a pencil mark that's sound and isn't under ink.
pub spec fn is_given(game: Game, notebook: Notebook, mark: Jotting) -> Bool {
  match plain_fact(game, mark.one, mark.other) {
    :open => notebook.has(mark) and mark.is_sound(game.possibilities())
    else => not mark.is_heart
  }
}

pub spec fn fits_what_is_given(game: Game, notebook: Notebook, pairing: Pairing) -> Bool {
  pairing.couples.size == game.party.couple_count and every mark: Jotting {
    if is_given(game, notebook, mark) { mark.is_true_of(pairing) }
  }
}

pub fn hint_for(game: Game, notebook: Notebook) -> Hint {
  // It's never wrong.
  claim result.advice.is_true_of(game.secret)
  claim every pairing in game.possibilities() { result.advice.is_true_of(pairing) }

  // It shows real reports, and follows from just those and what's given.
  claim every clue in result.reason { clue.is_from(game) }
  claim every pairing: Pairing {
    if fits_what_is_given(game, notebook, pairing) and leaves(result.reason, pairing) {
      result.advice.is_true_of(pairing)
    }
  }

  // It points out a mistake just when there is one, and outlines just the guesses.
  spec possibilities = game.possibilities()
  claim if result.advice is :mistake(mark) {
    is_in_pencil(game, notebook, mark) and mark.is_mistake(possibilities)
  } else {
    every mark: Jotting {
      not (is_in_pencil(game, notebook, mark) and mark.is_mistake(possibilities))
    }
  }

  claim every mark: Jotting {
    result.guesses.has(mark)
      == (is_in_pencil(game, notebook, mark)
        and not mark.is_sound(possibilities)
        and not mark.is_mistake(possibilities))
  }

  // A step gives the player something new to draw.
  claim if result.advice is :step(guest, choices) {
    any mark: Jotting { mark.is_drawn_for(guest, choices) and not notebook.has(mark) }
  }

  // It only has nothing to say once all that follows from the reports is shown.
  claim if result.advice is :nothing_more | :complete {
    (result.advice == :complete) == (possibilities.size == 1) and every mark: Jotting {
      if mark.is_sound(possibilities) {
        any given: Jotting { is_given(game, notebook, given) and given.shows(mark) }
      }
    }
  }

  Inquiry.of(game, notebook).hint()
}

// The same reports and marks give the same hint, whoever the couples are.
pub proof fn a_hint_names_nobody(game: Game, twin: Game, notebook: Notebook) {
  require game.party == twin.party and game.dinners == twin.dinners
  claim hint_for(game, notebook) == hint_for(twin, notebook)
}

pub fn Advice.follow(self, edit notebook: Notebook) {
  match self {
    :mistake(mark) => notebook.rub_out(mark)
    :step(guest, choices) => notebook.pencil_in(guest, choices)
    :nothing_more | :complete => {}
  }
}
