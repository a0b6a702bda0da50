// One table and its aunt, drawn round the middle of their bay.
import ../cast { look_of_aunt, name_of }
import ../floor_plan { table_center, toward_chair }
import ../play
import ../rules/dinner { Report }
import ../rules/pairing { all_couples }
import ../rules/party { Aunt, Table }
import ../words { couple_names, remark, report_label }
import ./portrait { Portrait }
import ./symbols

const plate_radius = 50.0

pub view DiningTable(table: Table, report: Report?) {
  <Chaperone aunt={table.aunt} report={report}/>
  <g transform="translate({table_center.x} {table_center.y})">
    <circle class="shadow" cy="6" r="88"/>
    <circle class="hem" r="81"/>
    <circle class="cloth" class.coy={table.aunt.is_coy} r="81"/>
    <circle class="embroidery" r="73"/>
    <Threads table={table}/>
    for chair in table.circle.first_chair..table.circle.first_chair + table.circle.size {
      plate = toward_chair(table, chair, plate_radius)
      <circle class="plate" cx={plate.x} cy={plate.y} r="11"/>
    }
  </g>
}

// A thread joins each two guests at a table who might still be a couple, going by the notebook.
view Threads(table: Table) {
  seating = play.evening.seating

  for pair in all_couples if seating.has_both_in(table.circle, pair) key (pair.first, pair.second) {
    mark = play.sheet.mark(pair.first, pair.second)
    if mark.is_cross { continue }
    from = toward_chair(table, seating.chairs[pair.first], plate_radius)
    to = toward_chair(table, seating.chairs[pair.second], plate_radius)
    <g class="thread" class.tied={mark.is_heart}>
      <title>{couple_names(pair)}</title>
      <line x1={from.x} y1={from.y} x2={to.x} y2={to.y}/>
      if mark.is_heart {
        <path
          d={symbols.heart}
          transform="translate({(from.x + to.x) / 2.0} {(from.y + to.y) / 2.0})"
        />
      }
    </g>
  }
}

view Chaperone(aunt: Aunt, report: Report?) {
  <g class="aunt" transform="translate(-96 -152)">
    <circle class="frame" r="39"/>
    <g transform="scale(1.12)"><Portrait look={look_of_aunt(aunt)}/></g>
    <text class="name" x="54" y="-26">"Aunt {aunt.label}"</text>
    if report is some(said) {
      <Bubble aunt={aunt} report={said}/>
    } else {
      <text class="habit" x="54" y="0">
        if aunt.is_coy { "says odd or even" } else { "counts the couples" }
      </text>
    }
  </g>
}

view Bubble(aunt: Aunt, report: Report) {
  <g class="bubble" class.blushing={not report.allows(0)}>
    <path d="M62-17h162a10 10 0 0 1 10 10v39a10 10 0 0 1-10 10H62a10 10 0 0 1-10-10V16L38 9 52 2V-7a10 10 0 0 1 10-10z"/>
    <text class="report" x="143" y="10">{report_label(report)}</text>
    <text class="remark" x="143" y="32">{remark(aunt, report)}</text>
  </g>
}
