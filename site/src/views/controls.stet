// The line of advice and the buttons below the room.
import icons { Icon }
import ../cast { name_of }
import ../play

pub view Controls() {
  <div class="controls" tabindex="-1">
    <p class="prompt" role="status">{prompt()}</p>
    <div class="row">
      if play.stage == :dining { <DinnerButtons/> } else { <DanceButtons/> }
    </div>
  </div>
}

view DinnerButtons() {
  live is_solved = play.sheet.couples().size == play.party.couple_count

  <div class="shuffle">
    <button class="ghost" on.click={play.shuffle()}><Icon name={icons.shuffle}/>"Shuffle"</button>
    if play.can_undo_shuffle {
      <button class="small undo" on.click={play.undo_shuffle()}>"Undo shuffle"</button>
    }
  </div>
  <button
    class.primary={not @is_solved}
    disabled={play.evening.would_repeat()}
    on.click={play.serve()}
  >
    <Icon name={icons.utensils}/>
    "Serve dinner {play.evening.served.size + 1}"
  </button>
  <button
    class="doorway"
    class.primary={@is_solved}
    disabled={play.evening.served.is_empty()}
    on.click={play.go_to_the_dance()}
  >
    <Icon name={icons.music}/>
    "To the dance"
  </button>
}

view DanceButtons() {
  <button class="primary band" on.click={play.dance()}>
    <Icon name={icons.music}/>
    "Strike up the band"
  </button>
  <button class="ghost doorway" on.click={play.return_to_dinner()}>"Back to dinner"</button>
}

fn prompt() -> Text {
  if play.picked is some(guest) { return "Who should change places with {name_of(guest)}?" }
  if play.stage != :dining {
    return "Swap guests until every couple is side by side. There’s only one dance."
  }

  if play.evening.served.is_empty() {
    return "Any seating will do to begin. Serve dinner, and hear what the aunts saw."
  }

  if play.possibilities.size == 1 {
    return "Only one pairing fits the reports now. Find it, and go to the dance."
  }

  if play.evening.repeated_dinner() is some(at) {
    return "The aunts reported on these tables at dinner {at + 1}. Swap guests for the next."
  }

  "Pick two guests to swap them, or serve dinner."
}
