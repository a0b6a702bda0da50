// The season's parties, to choose among.
import icons { Icon }
import widgets/dialog
import ../cast { look_of_aunt }
import ../play
import ../rules/party { Party }
import ../words { introduction }
import ./outcome { Bouquet }
import ./portrait { Cameo }

pub view PartiesDialog(on.close) {
  <dialog.Dialog class="parties" aria-label="The season" on.close={on.close()}>
    <header>
      <h2>"The season"</h2>
      <button class="ghost icon" aria-label="Close" on.click={on.close()}>
        <Icon name={icons.x}/>
      </button>
    </header>
    <ol>
      for party in Party.all {
        <li>
          <Card
            party={party}
            on.click={
              play.visit(party)
              on.close()
            }
          />
        </li>
      }
    </ol>
  </dialog.Dialog>
}

view Card(party: Party, ...button) {
  <button class="plain party" aria-current={party == play.party} ...>
    <b class="title">{party.title}</b>
    <span class="muted">{introduction(party)}</span>
    <span class="hostesses">
      for table in party.tables() key table.aunt { <Cameo look={look_of_aunt(table.aunt)}/> }
      <Bouquet roses={play.season.best_roses(party)}/>
    </span>
    <span class="progress">{progress(party)}</span>
  </button>
}

fn progress(party: Party) -> Text {
  var notes: List<Text> = ["Par {party.par}"]
  if play.season.fewest_dinners(party) is some(best) { notes.push("Best {best}") }
  if play.season.fewest_dinners(party, must_be_unaided: true) is some(best) {
    notes.push("Unaided {best}")
  }

  if play.season.evening_at(party)?.is_under_way() == true { notes.push("Under way") }
  notes.join(" · ")
}
