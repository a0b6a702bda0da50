// Every dinner so far: who sat together, and what each aunt said.
import icons { Icon }
import ../cast { look_of, name_of }
import ../play
import ../rules/clue { Clue }
import ../rules/dinner { Dinner, Report }
import ../rules/pairing { Guest }
import ../rules/party { Aunt }
import ../words { report_label }
import ./help { Steps }
import ./portrait { Cameo }

pub view Diary() {
  <section class="diary" aria-label="Diary">
    if play.dinners.is_empty() { <Steps/> } else { <h3>"Diary"</h3> }
    <ol aria-live="polite">
      for at, dinner in reverse play.dinners key at {
        <li><b class="ordinal">"{at + 1}"</b><DinnerTables dinner={dinner}/></li>
      }
    </ol>
  </section>
}

pub view DinnerTables(dinner: Dinner) {
  <div class="tables">
    for at, table in play.tables key at {
      <Entry
        aunt={table.aunt}
        company={dinner.seating.guests_in(table.circle)}
        report={dinner.reports[at]}
      />
    }
  </div>
}

// Single reports, each beside its dinner's number.
pub view Extracts(clues: List<Clue>) {
  <ol class="extracts">
    for at, clue in clues key at {
      <li>
        <b class="ordinal"><span class="sr-only">"Dinner "</span>"{clue.dinner + 1}"</b>
        <Entry
          aunt={clue.table.aunt}
          company={clue.seating.guests_in(clue.table.circle)}
          report={clue.report}
        />
      </li>
    }
  </ol>
}

view Entry(aunt: Aunt, company: List<Guest>, report: Report) {
  live agreement = play.sheet.agreement(company, report)

  <div
    class="entry"
    data-agreement={@agreement}
    class.blushing={not report.allows(0)}
    class.coy={aunt.is_coy}
    style.flex-grow={company.size}
  >
    <p>
      <span class="muted teller">"{aunt.label}: "</span>
      <b class="said">{report_label(report)}</b>
      if @agreement == :explained {
        <Sign label="The notebook’s hearts explain this"><Icon name={icons.check}/></Sign>
      }
      if @agreement == :contradicted {
        <Sign label="Your marks contradict this"><Icon name={icons.triangle_alert}/></Sign>
      }
    </p>
    <Company company={company}/>
  </div>
}

view Sign(label: Literal, children: view()) {
  <span class="agreement" role="img" aria-label={label} data-tip={label}>children()</span>
}

pub view Company(company: List<Guest>) {
  <div class="company">
    for guest in company {
      is_loved = company.any(other => other != guest and play.sheet.mark(guest, other).is_heart)
      <span class="diner" class.picked={play.picked == guest} class.loved={is_loved}>
        <Cameo look={look_of(guest)}/>
        <span class="name">{name_of(guest)}</span>
      </span>
    }
  </div>
}
