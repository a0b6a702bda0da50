// The proof that taking hint after hint always ends, with the notebook worked out.
import ./game { Game }
import ./hint { hint_for, is_given, is_in_pencil }
import ./jotting { Jotting, all_jottings }
import ./notebook { Notebook }
import ./pairing { Guest }
import ./sheet { Sheet }

// A mistake that's drawn, or a sound jotting that isn't.
spec fn is_loose_end(game: Game, notebook: Notebook, jotting: Jotting) -> Bool {
  possibilities = game.possibilities()
  if notebook.has(jotting) {
    jotting.is_mistake(possibilities)
  } else {
    jotting.is_sound(possibilities)
  }
}

spec fn loose_ends(game: Game, notebook: Notebook) -> Int {
  all_jottings().count(jotting => is_loose_end(game, notebook, jotting))
}

// Returns the notebook once the hint has been taken, or none if it has nothing to take. Nothing
// calls this. It's only here so that its claims are proved.
pub fn after_a_hint(game: Game, notebook: Notebook) -> Notebook? {
  claim (result is none) == (hint_for(game, notebook).advice is :nothing_more | :complete)

  // A count can't fall forever.
  claim if result is some(after) { loose_ends(game, after) < loose_ends(game, notebook) }

  // Nothing is rubbed out but mistakes, and nothing is drawn but sound jottings.
  claim if result is some(after) {
    every jotting: Jotting {
      after.has(jotting) == notebook.has(jotting) or is_loose_end(game, notebook, jotting)
    }
  }

  advice = hint_for(game, notebook).advice
  if advice is :nothing_more | :complete { return none }
  var after = notebook
  advice.follow(edit after)
  prove every it in game.possibilities() {
    every one: Guest { it.match_of(it.match_of(one)) == one }
  }

  prove every jotting: Jotting {
    if after.has(jotting) != notebook.has(jotting) { is_loose_end(game, notebook, jotting) }
  }

  prove every jotting: Jotting {
    if after.has(jotting) != notebook.has(jotting) { not is_loose_end(game, after, jotting) }
  }

  prove any jotting: Jotting { after.has(jotting) != notebook.has(jotting) }
  proof fewer_are_counted(
    all_jottings(),
    jotting => is_loose_end(game, after, jotting),
    jotting => is_loose_end(game, notebook, jotting),
  )
  after
}

proof fn fewer_are_counted(
  jottings: [Jotting],
  narrow: fn(Jotting) -> Bool,
  wide: fn(Jotting) -> Bool,
) {
  require every jotting in jottings {
    if narrow(jotting) { wide(jotting) }
  }

  claim jottings.count(narrow) <= jottings.count(wide)
  claim if any jotting in jottings { wide(jotting) and not narrow(jotting) } {
    jottings.count(narrow) < jottings.count(wide)
  }

  if jottings.size > 0 {
    fewer_are_counted(jottings[..jottings.size - 1], narrow, wide)
  }
}

// When the hints end, no mistake is left, and the sheet that the page draws shows all that the
// possibilities agree on. That's just what the butler would ink.
pub proof fn the_last_hint_leaves_nothing_out(game: Game, notebook: Notebook, jotting: Jotting) {
  spec possibilities = game.possibilities()

  require hint_for(game, notebook).advice is :nothing_more | :complete

  spec square = Sheet.during(game, notebook, none, false).mark(jotting.one, jotting.other)
  claim not (is_in_pencil(game, notebook, jotting) and jotting.is_mistake(possibilities))
  claim if jotting.is_sound(possibilities) {
    if jotting.is_heart { square.is_heart } else { square.is_cross }
  }

  prove if jotting.is_sound(possibilities) {
    jotting.opposite().is_mistake(possibilities)
      and not is_in_pencil(game, notebook, jotting.opposite())
  }

  prove if jotting.is_sound(possibilities) {
    any given: Jotting { is_given(game, notebook, given) and given.shows(jotting) }
  }
}
