// The proof that taking hint after hint always ends, with the notebook worked out.
import ./game { Game }
import ./hint { hint_for, is_given, is_in_pencil }
import ./jotting { Jotting, all_jottings }
import ./notebook { Notebook }
import ./pairing { Guest }
import ./sheet { Sheet }

// A mistake that's drawn, or a sound mark that isn't.
spec fn is_loose_end(game: Game, notebook: Notebook, mark: Jotting) -> Bool {
  possibilities = game.possibilities()
  if notebook.has(mark) { mark.is_mistake(possibilities) } else { mark.is_sound(possibilities) }
}

spec fn loose_ends(game: Game, notebook: Notebook) -> Int {
  all_jottings().count(mark => is_loose_end(game, notebook, mark))
}

// Returns the notebook once the hint has been taken, or none if it has nothing to take.
pub fn after_a_hint(game: Game, notebook: Notebook) -> Notebook? {
  claim (result is none) == (hint_for(game, notebook).advice is :nothing_more | :complete)

  // A count can't fall forever.
  claim if result is some(after) { loose_ends(game, after) < loose_ends(game, notebook) }

  // Nothing is rubbed out but mistakes, and nothing is drawn but sound marks.
  claim if result is some(after) {
    every mark: Jotting {
      after.has(mark) == notebook.has(mark) or is_loose_end(game, notebook, mark)
    }
  }

  advice = hint_for(game, notebook).advice
  if advice is :nothing_more | :complete { return none }
  var after = notebook
  advice.follow(edit after)
  prove every it in game.possibilities() {
    every one: Guest { it.match_of(it.match_of(one)) == one }
  }

  prove every mark: Jotting {
    if after.has(mark) != notebook.has(mark) { is_loose_end(game, notebook, mark) }
  }

  prove every mark: Jotting {
    if after.has(mark) != notebook.has(mark) { not is_loose_end(game, after, mark) }
  }

  prove any mark: Jotting { after.has(mark) != notebook.has(mark) }
  proof fewer_are_counted(
    all_jottings(),
    mark => is_loose_end(game, after, mark),
    mark => is_loose_end(game, notebook, mark),
  )
  after
}

proof fn fewer_are_counted(
  marks: [Jotting],
  narrow: fn(Jotting) -> Bool,
  wide: fn(Jotting) -> Bool,
) {
  require every mark in marks {
    if narrow(mark) { wide(mark) }
  }

  claim marks.count(narrow) <= marks.count(wide)
  claim if any mark in marks { wide(mark) and not narrow(mark) } {
    marks.count(narrow) < marks.count(wide)
  }

  if marks.size > 0 { fewer_are_counted(marks[..marks.size - 1], narrow, wide) }
}

// When the hints end, no mistake is left, and the sheet that the page draws shows all that the
// possibilities agree on. That's just what the butler would ink.
pub proof fn the_last_hint_leaves_nothing_out(game: Game, notebook: Notebook, mark: Jotting) {
  spec possibilities = game.possibilities()

  require hint_for(game, notebook).advice is :nothing_more | :complete

  spec square = Sheet.during(game, notebook, none, false).mark(mark.one, mark.other)
  claim not (is_in_pencil(game, notebook, mark) and mark.is_mistake(possibilities))
  claim if mark.is_sound(possibilities) {
    if mark.is_heart { square.is_heart } else { square.is_cross }
  }

  prove if mark.is_sound(possibilities) {
    mark.opposite().is_mistake(possibilities) and not is_in_pencil(game, notebook, mark.opposite())
  }

  prove if mark.is_sound(possibilities) {
    any given: Jotting { is_given(game, notebook, given) and given.shows(mark) }
  }
}
