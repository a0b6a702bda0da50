// One table and its aunt, drawn round the middle of their bay.
import ../cast { look_of_aunt }
import ../floor_plan { table_center, toward_chair }
import ../rules/party { Aunt, Table }
import ./portrait { Portrait }

const plate_radius = 50.0

pub view DiningTable(table: Table) {
  <Chaperone aunt={table.aunt}/>
  <g transform="translate({table_center.x} {table_center.y})">
    <circle class="shadow" cy="6" r="88"/>
    <circle class="hem" r="81"/>
    <circle class="cloth" class.coy={table.aunt.is_coy} r="81"/>
    <circle class="embroidery" r="73"/>
    for chair in table.circle.first_chair..table.circle.first_chair + table.circle.size {
      plate = toward_chair(table, chair, plate_radius)
      <circle class="plate" cx={plate.x} cy={plate.y} r="11"/>
    }
    <circle class="glow" r="20"/>
    <circle class="candle" r="5"/>
  </g>
}

view Chaperone(aunt: Aunt) {
  <g class="aunt" transform="translate(-96 -152)">
    <circle class="frame" r="39"/>
    <g transform="scale(1.12)"><Portrait look={look_of_aunt(aunt)}/></g>
    <text class="name" x="52" y="-24">"Aunt {aunt.label}"</text>
    <text class="habit" x="52" y="2">
      if aunt.is_coy { "says odd or even" } else { "counts the couples" }
    </text>
  </g>
}
