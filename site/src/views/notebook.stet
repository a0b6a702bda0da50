// The notebook, where the player works out who loves whom.
import icons { Icon }
import ../play
import ../rules/notebook { Notebook }
import ./grid { Grid }
import ./hint { HintCard }

pub view NotebookPanel() {
  <section class="notebook" aria-label="Notebook">
    <header>
      <h3>"Notebook"</h3>
      if play.is_over {
        <span class="hearts">"The truth at last"</span>
      } else {
        <Tally/>
        <Eraser/>
      }
    </header>
    <Grid/>
    if not play.is_over {
      <HintOffer/>
      <ButlerBell/>
    }
  </section>
}

view Tally() {
  live marked = play.sheet.couples().size
  live couples = play.party.couple_count

  if @marked > @couples {
    <span class="hearts warning" role="alert">
      <Icon name={icons.triangle_alert}/>
      "{@marked} couples marked, but there are only {@couples}"
    </span>
  } else {
    <span class="hearts">"{@marked} of {@couples} couples marked"</span>
  }
}

view Eraser() {
  <button
    class="ghost icon small"
    aria-label="Erase my marks"
    data-tip="Erase my marks"
    disabled={play.evening.notebook == Notebook()}
    on.click={await play.erase_marks()}
  >
    <Icon name={icons.eraser}/>
  </button>
}

fn cost_of(help: Str) -> Text {
  if play.is_practice { return "Help costs nothing in practice." }
  "{help} costs no dinners or roses, but this game then can’t set an Unaided record."
}

view HintOffer() {
  <div class="offer">
    <p id="hint-cost">{cost_of("A hint")}</p>
    <button
      id="ask-hint"
      class="small"
      aria-describedby="hint-cost"
      disabled={not play.evening.can_have_hint()}
      on.click={
        play.ask_for_hint()
        Window.scroll_into_view("hint")
      }
      on.keydown.escape={play.close_hint()}
    >
      <Icon name={icons.lightbulb}/>
      "Hint"
    </button>
  </div>
  <HintCard on.done={Window.focus("ask-hint")}/>
}

view ButlerBell() {
  <div class="offer butler">
    <p id="butler-note">
      if play.has_butler {
        "Hobbs has inked in what’s certain. His numbers are the chances out of 100."
      } else {
        "Stuck? Hobbs can work out all that follows from the reports so far."
      }
      // Once he has come, it's too late for a warning.
      if play.is_practice or not play.has_butler { " {cost_of("He")}" }
    </p>
    <button class="small" aria-describedby="butler-note" on.click={play.toggle_butler()}>
      <Icon name={icons.concierge_bell}/>
      if play.has_butler { "That will be all" } else { "Ring for the butler" }
    </button>
  </div>
}
