// The picture of the room, in which the guests are moved about.
import ../floor_plan { dance_plan, dining_plan }
import ../play
import ../rules/pairing { guests }
import ./dance_floor { DanceFloor }
import ./dining_table { DiningTable }
import ./figure { Figure }

const narrow_screen = "(max-width: 40rem)"

var is_narrow = Window.matches_media(narrow_screen)

task follow_window {
  loop {
    await Window.wait_for(["resize"])
    @is_narrow = Window.matches_media(narrow_screen)
  }
}

live plan = match play.stage {
  :dining => dining_plan(play.tables.size, @is_narrow)
  else => dance_plan(@is_narrow)
}

// Where each guest is.
live spots = match play.stage {
  :dining => play.evening.seating.chairs.map(chair => @plan.chair_at_table(play.tables, chair))
  :lining_up(line_up) | :danced(line_up) => line_up.chairs.map(place => @plan.place_on_floor(place))
}

pub view Room() {
  <div class="room" class.ballroom={play.stage != :dining}>
    <svg
      id="room"
      viewBox="0 0 {@plan.width()} {@plan.height()}"
      role="group"
      aria-label="The room"
    >
      match play.stage {
        :dining => <DiningTables/>
        :lining_up(line_up) | :danced(line_up) => <DanceFloor plan={@plan} line_up={line_up}/>
      }
      for guest in guests { <Figure guest={guest} spot={@spots[guest]}/> }
    </svg>
  </div>
}

view DiningTables() {
  for at, table in play.tables key at {
    <g transform="translate({@plan.bay(at).x} {@plan.bay(at).y})" style.--turn={at}>
      <DiningTable table={table} report={play.game.recall(at, play.evening.seating)}/>
    </g>
  }
}
