// The notebook's grid, with a square for each two guests. The arrow keys move among the squares.
import ../cast { look_of, name_of }
import ../play
import ../rules/facts { open_percent }
import ../rules/pairing { Guest, guests }
import ../rules/sheet { Mark }
import ./portrait { Cameo }
import ./symbols

pub view Grid() {
  // The square that was last pointed at or focused, and the one that the Tab key comes to.
  var current: (Guest, Guest)? = none
  var tab_stop: (Guest, Guest) = (0, 1)

  fn step(rows: Int, columns: Int) {
    row = Guest.of(@tab_stop.0 + rows) else return
    column = Guest.of(@tab_stop.1 + columns) else return
    Window.focus("square-{row}-{column}")
  }

  <table
    class="squares"
    role="grid"
    aria-label="Who loves whom"
    on.keydown.up.prevent={step(-1, 0)}
    on.keydown.down.prevent={step(1, 0)}
    on.keydown.left.prevent={step(0, -1)}
    on.keydown.right.prevent={step(0, 1)}
    on.pointerleave={if not event.touch { @current = none }}
  >
    <thead>
      <tr>
        <td class="corner"></td>
        for column in guests {
          <th scope="col" aria-label={name_of(column)} class.lit={@current?.1 == column}>
            <Cameo look={look_of(column)}/>
            {name_of(column)[..1]}
          </th>
        }
      </tr>
    </thead>
    <tbody>
      for row in guests {
        <tr class.picked={play.picked == row} class.hinted={is_hinted(row)}>
          <th scope="row" class.lit={@current?.0 == row}>
            <span>{name_of(row)}<Cameo look={look_of(row)}/></span>
          </th>
          for column in guests {
            <td>
              <Square
                row={row}
                column={column}
                tabindex={if @tab_stop == (row, column) { 0 } else { -1 }}
                on.pointerenter={@current = (row, column)}
                on.focus={(@current, @tab_stop) = ((row, column), (row, column))}
              />
            </td>
          }
        </tr>
      }
    </tbody>
  </table>
  <p class="caption">
    if @current is some((row, column)) {
      <b>"{question(row, column)}: "</b>
      {answer(row, column)}
    } else if not play.is_over {
      "Press a square once for a cross, and again for a heart."
    }
  </p>
}

view Square(row: Guest, column: Guest, ...button) {
  live mark = play.sheet.mark(row, column)
  live percent = if @mark == :blank { percent_likely(row, column) } else { none }
  live is_guess = play.hint is some(hint) and hint.guesses.any(guess => guess.is_at(row, column))

  <button
    id="square-{row}-{column}"
    class="plain square"
    class.diagonal={row == column}
    class.mistake={play.hint?.advice is some(:mistake(wrong)) and wrong.is_at(row, column)}
    class.guess={@is_guess}
    style.--likelihood="{@percent else 0}%"
    data-mark={@mark}
    aria-label={question(row, column)}
    aria-description="{answer(row, column)}{if @is_guess { ", but it’s only a guess" } else { "" }}"
    aria-disabled={not @mark.can_change}
    on.click={play.press_square(row, column)}
    ...
  >
    <svg viewBox="-13 -13 26 26" aria-hidden="true">
      if @percent is some(percent) { <text y="4.5">"{percent}"</text> }
      if @mark.is_cross { <path class="cross" d={symbols.cross}/> }
      if @mark.is_heart {
        if row == column {
          <path class="ring" d={symbols.ring}/>
        } else {
          <path class="heart" d={symbols.heart}/>
        }
      }
    </svg>
  </button>
}

fn is_hinted(row: Guest) -> Bool { play.hint?.advice is some(:step(guest, _)) and guest == row }

fn question(row: Guest, column: Guest) -> Text {
  if row == column { "{name_of(row)} unattached" } else { "{name_of(row)} and {name_of(column)}" }
}

fn percent_likely(row: Guest, column: Guest) -> Int? {
  odds = try play.odds
  open_percent(odds.tallies[row][column], odds.total)
}

fn answer(row: Guest, column: Guest) -> Text {
  mark = play.sheet.mark(row, column)
  if mark == :blank and play.odds is some(odds) {
    return "in {odds.tallies[row][column].with_commas()} of {odds.total.with_commas()} pairings"
  }

  meaning(mark)
}

table meaning(mark: Mark) -> Str {
  :blank        => "not marked"
  :pencil_cross => "you think not"
  :pencil_heart => "you think so"
  :spoken_for   => "not if your other marks are right"
  :ink_cross    => "ruled out"
  :ink_heart    => "certain"
}
