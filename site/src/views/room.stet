// The picture of the room, in which the guests are moved about.
import browser
import page
import extra/sortable/dragging
import ../floor_plan { Point, dance_plan, dining_plan, spot_under }
import ../play
import ../rules/pairing { Guest, guests }
import ./dance_floor { DanceFloor }
import ./dining_table { DiningTable }
import ./figure { Figure, Ghost }

const narrow_screen = "(max-width: 40rem)"

var is_narrow = Window.matches_media(narrow_screen)

task follow_window {
  loop {
    await Window.wait_for(["resize"])
    @is_narrow = Window.matches_media(narrow_screen)
  }
}

live plan = match play.stage {
  :dining => dining_plan(play.tables.size, @is_narrow)
  else => dance_plan(@is_narrow)
}

// Where each guest is.
live spots = match play.stage {
  :dining => play.evening.seating.chairs.map(chair => @plan.chair_at_table(play.tables, chair))
  :lining_up(line_up) | :danced(line_up) => line_up.chairs.map(place => @plan.place_on_floor(place))
}

pub fn show_room() {
  Window.scroll_to("room")
  Window.focus("room")
}

// What a press on a guest has become. A click carries nobody, and is left to the Figure to hear.
type Press = click(Guest) | drag(guest: Guest, to: Point)

pub view Room() {
  // There's one from when a mouse has moved a little, or a finger has rested, until it's let go.
  var press: Press? = none

  live target = if @press is some(:drag(_, point)) { spot_under(@spots, point) } else { none }
  live drag = dragging.drag<Press>(
    on.lift: {
      @press = value
      follow()
    },
    on.follow: follow(),
    on.drop: drop(),
    on.cancel: @press = none,
  )

  // Only a mouse's press starts out as a click.
  fn begin(guest: Guest, pointer: PointerEvent) {
    if play.is_over { return }
    is_mouse = not pointer.touch and not pointer.pen
    @drag.begin(
      if is_mouse { :click(guest) } else { :drag(guest, @spots[guest].at) },
      pointer.handle,
    )
  }

  // A click becomes a drag when it leaves the guest on whom it began, and never turns back.
  fn follow() {
    match @press {
      some(:click(guest)) => if not is_pointer_on(guest) { carry(guest) }
      some(:drag(guest, _)) => carry(guest)
      none => {}
    }
  }

  fn is_pointer_on(guest: Guest) -> Bool {
    under = document.element_from_point(@drag.pointer.x, @drag.pointer.y) else return false
    under.closest("#guest-{guest}") is not none
  }

  fn carry(guest: Guest) {
    box = page.rect("#room") else return
    scale = @plan.width() / box.width
    point = Point { x: (@drag.pointer.x - box.x) * scale, y: (@drag.pointer.y - box.y) * scale }
    @press = :drag(guest, point)
    play.put_down()
  }

  fn give_up() {
    @drag.stop()
    @press = none
  }

  fn drop() {
    if @press is some(:drag(guest, _)) and @target is some(other) { play.swap(guest, other) }
    @press = none
  }

  <div class="room" class.ballroom={play.stage != :dining}>
    <svg
      id="room"
      viewBox="0 0 {@plan.width()} {@plan.height()}"
      role="group"
      tabindex="-1"
      on.keydown.escape={give_up()}
      on.touchmove={if @drag.is_lifted { event.prevent_default() }}
      aria-label="The room"
    >
      match play.stage {
        :dining => <DiningTables/>
        :lining_up(line_up) | :danced(line_up) => <DanceFloor plan={@plan} line_up={line_up}/>
      }
      for guest in guests {
        <Figure
          guest={guest}
          spot={@spots[guest]}
          id="guest-{guest}"
          class.lifted={@press is some(:drag(carried, _)) and carried == guest}
          class.target={@target == guest}
          on.pointerdown={begin(guest, event)}
        />
      }
      if @press is some(:drag(guest, point)) { <Ghost guest={guest} at={point}/> }
    </svg>
  </div>
}

view DiningTables() {
  for at, table in play.tables key at {
    <g transform="translate({@plan.bay(at).x} {@plan.bay(at).y})" style.--turn={at}>
      <DiningTable table={table} report={play.recall(at)}/>
    </g>
  }
}
