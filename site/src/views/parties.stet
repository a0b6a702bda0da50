// The season's parties, to choose among.
import ../cast { look_of_aunt }
import ../play
import ../rules/party { Party }
import ../words { introduction }
import ./modal { Modal }
import ./outcome { Bouquet }
import ./portrait { Cameo }

pub view PartiesDialog(on.close) {
  <Modal title="The season" on.close={on.close()}>
    <ol>
      for party in Party.all {
        <li>
          <Card
            party={party}
            on.click={
              play.visit(party)
              on.close()
            }
          />
        </li>
      }
    </ol>
  </Modal>
}

view Card(party: Party, ...button) {
  <button class="plain party" aria-current={party == play.party} ...>
    <b class="title">{party.title}</b>
    <span class="muted">{introduction(party)}</span>
    <span class="hostesses">
      for table in party.tables() key table.aunt { <Cameo look={look_of_aunt(table.aunt)}/> }
      <Bouquet roses={play.season.best_roses(party)}/>
    </span>
    <span class="progress">{progress(party)}</span>
  </button>
}

fn progress(party: Party) -> Text {
  var notes: List<Text> = ["Par {party.par}"]
  if play.season.fewest_dinners(party) is some(best) { notes.push("Best {best}") }
  if play.season.fewest_dinners(party, must_be_unaided: true) is some(best) {
    notes.push("Unaided {best}")
  }

  if play.season.evening_at(party)?.is_under_way() == true { notes.push("Under way") }
  notes.join(" · ")
}
