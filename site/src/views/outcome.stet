// How the dance went.
import icons { Icon }
import ../play
import ../rules/dance { Roses, grace, parted, unites }
import ../rules/pairing { Pairing }
import ../rules/seating { Seating }
import ../words { couple_names }

pub view Outcome(line_up: Seating, secret: Pairing) {
  live missed = parted(line_up, secret)

  <section class="outcome" aria-label="Outcome" tabindex="-1" autofocus>
    <div>
      <h3>
        if @missed.is_empty() {
          "Every couple danced together!"
        } else {
          "The aunts are disappointed."
        }
      </h3>
      <p>
        if @missed.is_empty() {
          {standing()}
        } else {
          "You parted {@missed.map(couple_names).join("; ")}."
        }
      </p>
      <p>{certainty(line_up)}</p>
      if play.is_practice { <p>"This was practice, so it sets no record."</p> }
    </div>
    <div class="onward">
      <Bouquet roses={play.evening.roses()}/>
      <div class="row">
        next = if @missed.is_empty() { play.party.next() } else { none }
        <button class.primary={next is none} on.click={await play.start_over()}>
          "Play again"
        </button>
        if next is some(party) {
          <button class="primary" on.click={play.visit(party)}>"Next party"</button>
        }
      </div>
    </div>
  </section>
}

pub view Bouquet(roses: Roses) {
  <span class="bouquet" role="img" aria-label="{roses} of 3 roses">
    for rose in 1..=3 {
      <span class.won={rose <= roses}><Icon name={icons.rose}/></span>
    }
  </span>
}

fn standing() -> Text {
  dinners = play.evening.served.size
  over = dinners - play.party.par
  score = if over == 0 {
    "level with par"
  } else if over < 0 {
    "{-over} under par"
  } else {
    "{over} over par"
  }

  help = if play.evening.butler != :never_called {
    "with the butler’s help"
  } else if play.evening.has_had_hint {
    "with hints"
  } else {
    "without the butler"
  }

  "It took {dinners.with_noun("dinner", "dinners")}, {score}, {help}."
}

fn certainty(line_up: Seating) -> Text {
  total = play.possibilities.size
  suited = play.possibilities.count(pairing => unites(line_up, pairing))
  if suited == total { return "You left nothing to chance." }
  if suited == 0 { return "The reports had already ruled that line-up out." }
  "It was a gamble: your line-up suited {suited.with_commas()} of the {total.with_commas()} pairings still possible."
}
