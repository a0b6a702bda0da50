// The review after the dance, which scores each dinner.
import ../play
import ../rules/dinner { Dinner, Report }
import ../rules/game { Game }
import ../rules/review { Verdict, review }
import ../rules/seating { Seating }
import ../rules/split { Split }
import ../words { report_label }
import ./diary { Company, DinnerTables }
import ./room { show_room }

pub view Review(game: Game) {
  var verdicts: List<Verdict>? = none

  // The search for better seatings takes a moment, so the dancers are shown first.
  task judge_dinners {
    restart on game

    @verdicts = none
    await sleep(700ms)
    @verdicts = review(game)
  }

  <section class="review" aria-label="Review">
    <h3>"Review"</h3>
    <p class="muted">
      "A dinner sorts the possible pairings into piles, one for each thing that the aunts might say. "
      "The more even the piles, the less is left to luck. The most even seating of all scores 100."
    </p>
    if @verdicts is some(verdicts) {
      <ol>
        for at, verdict in verdicts key at {
          dinner = game.dinners.get(at) else continue
          <Assessment number={at + 1} dinner={dinner} verdict={verdict}/>
        }
      </ol>
    } else {
      <p role="status">"The aunts are comparing notes…"</p>
    }
  </section>
}

view Assessment(number: Int, dinner: Dinner, verdict: Verdict) {
  before = verdict.split.total()

  <li class="assessment">
    <header>
      <h4>"Dinner {number}"</h4>
      <span class="narrowing">
        "{before.with_commas()} → {verdict.split.pile(dinner.reports).with_commas()} possible"
      </span>
      <span class="grade">{grade(number, verdict)}</span>
      <b class="score" style.--score="{verdict.score()}%">"{verdict.score()}"</b>
    </header>
    <DinnerTables dinner={dinner}/>
    if before > 1 {
      <Piles name="served-{number}" split={verdict.split} heard={copy dinner.reports}/>
      <p class="luck">"{forecast(verdict.split)} The red one is what the aunts did say."</p>
    }
    <TryAgain label="Try again from here" number={number} seating={dinner.seating}/>
    if verdict.can_be_bettered() {
      <details>
        <summary>"See a more even seating"</summary>
        <Suggestion seating={verdict.best_seating}/>
        <Piles name="better-{number}" split={verdict.best_split} heard={none}/>
        <p class="better">{forecast(verdict.best_split)}</p>
        <TryAgain label="Try this seating" number={number} seating={verdict.best_seating}/>
      </details>
    }
  </li>
}

// Tries again from just before the dinner that has this number, with the guests in `seating`.
view TryAgain(label: Str, number: Int, seating: Seating) {
  <button
    class="small"
    aria-label="{label}, dinner {number}"
    on.click={if play.try_again(number - 1, seating) { show_room() }}
  >
    {label}
  </button>
}

// A bar with a piece for each pile, from the largest down. The arrow keys move among the pieces.
view Piles(name: Str, split: Split, heard: List<Report>?) {
  var tab_stop = 0

  live piles = split.piles.map((reports, size) => (reports, size)).sorted_by(((_, size)) => -size)

  fn step(by: Int) {
    if 0 <= @tab_stop + by < @piles.size { Window.focus("pile-{name}-{@tab_stop + by}") }
  }

  <div
    class="piles"
    role="group"
    aria-label="Piles of {@piles.map(((_, size)) => "{size}").join(", ")}"
    on.keydown.left.prevent={step(-1)}
    on.keydown.right.prevent={step(1)}
  >
    for at, (reports, size) in @piles key at {
      tip = "{reports.map(report_label).join(" · ")}: {size.with_noun("pairing", "pairings")}"
      <span
        id="pile-{name}-{at}"
        class.heard={heard == reports}
        style.flex-grow={size}
        role="img"
        aria-label={tip}
        data-tip={tip}
        tabindex={if at == @tab_stop { 0 } else { -1 }}
        on.focus={@tab_stop = at}
      >
        if size * 10 >= split.total() { {size.with_commas()} }
      </span>
    }
  </div>
}

view Suggestion(seating: Seating) {
  <div class="suggestion">
    for at, table in play.tables key at {
      <div style.flex-grow={table.circle.size}>
        <span>{table.aunt.label}</span><Company company={seating.guests_in(table.circle)}/>
      </div>
    }
  </div>
}

fn forecast(split: Split) -> Text {
  average = split.average_left()
  left = if average < 100.0 {
    average.to_fixed(1)
  } else {
    average.round().to_int_clamped(0, split.total()).with_commas()
  }

  "{split.piles.size.with_noun("pile", "piles")}, which would leave {left} on average."
}

fn grade(number: Int, verdict: Verdict) -> Str {
  if number == 1 { return "Any first seating is as good" }
  if verdict.split.total() == 1 { return "It was already settled" }
  if verdict.split.piles.size == 1 { return "A foregone conclusion" }
  match verdict.score() {
    100 => "Impeccable"
    85..=99 => "Very shrewd"
    60..=84 => "Respectable"
    30..=59 => "Rather lopsided"
    else => "Mere small talk"
  }
}
