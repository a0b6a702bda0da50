// The line of advice and the buttons below the room.
import icons { Icon }
import ../cast { name_of }
import ../play

pub view Controls() {
  <div class="controls">
    <p class="prompt" role="status">{prompt()}</p>
    <div class="row">
      <button class="ghost" on.click={play.shuffle()}><Icon name={icons.shuffle}/>"Shuffle"</button>
      <button class="primary" disabled={play.evening.would_repeat()} on.click={play.serve()}>
        <Icon name={icons.utensils}/>
        "Serve dinner {play.evening.served.size + 1}"
      </button>
    </div>
  </div>
}

fn prompt() -> Text {
  if play.picked is some(guest) { return "Who should change places with {name_of(guest)}?" }
  if play.evening.served.is_empty() {
    return "Any seating will do to begin. Serve dinner, and listen to the aunts."
  }

  if play.evening.would_repeat() {
    return "The aunts have seen this seating. Pick two guests to swap them."
  }

  "Pick two guests to swap them, or serve dinner."
}
