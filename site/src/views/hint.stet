// The hint that's showing, with its reason.
import ../cast { name_of }
import ../play
import ../rules/hint { Advice, Hint }
import ../rules/jotting { Jotting }
import ../rules/pairing { Guest }
import ./diary { Extracts }

// `on.done` is called when one of its own controls has closed it.
pub view HintCard(on.done) {
  fn tell() {
    play.tell_hint()
    Window.scroll_into_view("hint")
  }

  fn close() {
    play.close_hint()
    on.done()
  }

  fn follow() {
    play.follow_hint()
    on.done()
  }

  <div
    id="hint"
    class="hint"
    class.open={play.hint is not none}
    tabindex="-1"
    on.keydown.escape={close()}
  >
    // A screen reader only announces what's put into a region that was already there.
    <div class="words" role="status" aria-atomic="false">
      if play.hint is some(hint) { <Words hint={hint} is_told={play.is_hint_told}/> }
    </div>
    if play.hint is some(hint) {
      <div class="row">
        match hint.advice {
          :mistake(_) => <button class="small" on.click={follow()}>"Rub it out"</button>
          :step(_, _) => if play.is_hint_told {
            <button class="small" autofocus on.click={follow()}>"Pencil it in"</button>
          } else {
            <button class="small" on.click={tell()}>"Tell me"</button>
          }
          :nothing_more | :complete => {}
        }
        <button class="ghost small" aria-label="Close the hint" on.click={close()}>"Close"</button>
      </div>
    }
  </div>
}

view Words(hint: Hint, is_told: Bool) {
  <p class="advice">{opening(hint.advice)}</p>
  if not hint.reason.is_empty() {
    <Extracts clues={hint.reason}/>
  } else if hint.advice is :mistake(_) | :step(_, _) {
    <p>"Your notebook is enough."</p>
  }
  if not hint.guesses.is_empty() { <p>"The outlined marks are only guesses."</p> }
  if is_told and hint.advice is :step(guest, choices) {
    <p class="advice">{conclusion(guest, choices)}</p>
  }
}

table opening(advice: Advice) -> Text {
  :mistake(jotting) => "Your {jotting_name(jotting)} can’t be right."
  :step(guest, _)   => "Look at {name_of(guest)}."
  :nothing_more     => "Nothing more follows from these reports."
  :complete         => "Your notebook is complete."
}

fn jotting_name(jotting: Jotting) -> Text {
  one = name_of(jotting.one)
  if jotting.one == jotting.other {
    return if jotting.is_heart { "ring for {one}" } else { "cross for {one} being unattached" }
  }

  "{if jotting.is_heart { "heart" } else { "cross" }} for {one} and {name_of(jotting.other)}"
}

fn conclusion(guest: Guest, choices: [Guest]) -> Text {
  if choices == [guest] { return "{name_of(guest)} is unattached." }
  var names: List<Text> = choices.filter(other => other != guest).map(other => "{name_of(other)}")
  if choices.has(guest) { names.push("nobody") }
  last = names.pop() else panic("the truth is always one of the choices")
  "{name_of(guest)}’s sweetheart is {if names.is_empty() { last } else { "{names.join(", ")} or {last}" }}."
}

test conclusion {
  0, [6]       => "Ada’s sweetheart is Greta."
  0, [0]       => "Ada is unattached."
  0, [0, 6, 7] => "Ada’s sweetheart is Greta, Hugo or nobody."
  6, [0, 6]    => "Greta’s sweetheart is Ada or nobody."
}
