// The picture of the room, in which the guests are moved about.
import ../cast { look_of, name_of }
import ../floor_plan { Spot, dining_plan }
import ../play
import ../rules/pairing { Guest, guests }
import ./dining_table { DiningTable }
import ./portrait { Portrait }

const narrow_screen = "(max-width: 40rem)"

var is_narrow = Window.matches_media(narrow_screen)

task follow_window {
  loop {
    await Window.wait_for(["resize"])
    @is_narrow = Window.matches_media(narrow_screen)
  }
}

live plan = dining_plan(play.tables.size, @is_narrow)

// Where each guest is.
live spots = play.evening.seating.chairs.map(chair => @plan.chair_at_table(play.tables, chair))

pub view Room() {
  <div class="room">
    <svg
      id="room"
      viewBox="0 0 {@plan.width()} {@plan.height()}"
      role="group"
      aria-label="The room"
    >
      for at, table in play.tables key at {
        <g transform="translate({@plan.bay(at).x} {@plan.bay(at).y})" style.--turn={at}>
          <DiningTable table={table} report={play.game.recall(at, play.evening.seating)}/>
        </g>
      }
      for guest in guests { <Figure guest={guest} spot={@spots[guest]}/> }
    </svg>
  </div>
}

view Figure(guest: Guest, spot: Spot) {
  <g
    class="guest"
    role="button"
    tabindex="0"
    aria-label={name_of(guest)}
    aria-description={whereabouts(guest)}
    aria-pressed={play.picked == guest}
    style.translate="{spot.at.x}px {spot.at.y}px"
    on.click={play.pick(guest)}
    on.keydown.enter={play.pick(guest)}
    on.keydown.space.prevent={play.pick(guest)}
  >
    <g class="body">
      <circle class="rim" r="37"/>
      <g transform="scale(1.08)"><Portrait look={look_of(guest)}/></g>
      <g class="name" class.above={spot.is_card_above}>
        <rect class="place-card" x="-35" y="31" width="70" height="23" rx="4"/>
        <text y="48">{name_of(guest)}</text>
      </g>
    </g>
  </g>
}

fn whereabouts(guest: Guest) -> Text {
  chair = play.evening.seating.chairs[guest]
  table =
    play.tables.first_where(table => table.circle.has(chair)) else panic("every chair has a table")
  "At Aunt {table.aunt.label}’s table"
}
