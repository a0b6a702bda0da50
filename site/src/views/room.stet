// The picture of the room, in which the guests are moved about.
import browser
import page
import extra/sortable/dragging
import ../floor_plan { Point, dance_plan, dining_plan, spot_under }
import ../play
import ../rules/pairing { Guest, guests }
import ./dance_floor { DanceFloor }
import ./dining_table { DiningTable }
import ./figure { Figure, Ghost }

const narrow_screen = "(max-width: 40rem)"

var is_narrow = Window.matches_media(narrow_screen)

task follow_window {
  loop {
    await Window.wait_for(["resize"])
    @is_narrow = Window.matches_media(narrow_screen)
  }
}

live plan = match play.stage {
  :dining => dining_plan(play.tables.size, @is_narrow)
  else => dance_plan(@is_narrow)
}

// Where each guest is.
live spots = match play.stage {
  :dining => play.evening.seating.chairs.map(chair => @plan.chair_at_table(play.tables, chair))
  :lining_up(line_up) | :danced(line_up) => line_up.chairs.map(place => @plan.place_on_floor(place))
}

pub fn show_room() {
  Window.scroll_to("room")
  Window.focus("room")
}

pub view Room() {
  // The guest who is being dragged, and where to.
  var carried: (Guest, Point)? = none

  // A mouse press is a click, and carries nobody, until it leaves the guest on whom it began.
  var clicking: Guest? = none

  live target = if @carried is some((_, point)) { spot_under(@spots, point) } else { none }
  live drag = dragging.drag<Guest>(
    on.lift: carry(value),
    on.follow: follow(),
    on.drop: drop(),
    on.cancel: @carried = none,
  )

  fn press(guest: Guest, pointer: PointerEvent) {
    if play.is_over or not @drag.begin(guest, pointer.handle) { return }
    @clicking = if pointer.touch or pointer.pen { none } else { guest }
  }

  fn is_pointer_on(guest: Guest) -> Bool {
    under = document.element_from_point(@drag.pointer.x, @drag.pointer.y) else return false
    under.closest("#guest-{guest}") is not none
  }

  fn carry(guest: Guest) {
    if @clicking == guest and is_pointer_on(guest) { return }
    @clicking = none
    box = page.rect("#room") else return
    scale = @plan.width() / box.width
    @carried =
      (guest, Point { x: (@drag.pointer.x - box.x) * scale, y: (@drag.pointer.y - box.y) * scale })
    play.put_down()
  }

  fn follow() {
    if (@carried?.0 else @clicking) is some(guest) { carry(guest) }
  }

  fn give_up() {
    @drag.stop()
    @carried = none
  }

  fn drop() {
    if @carried is some((guest, _)) and @target is some(other) { play.swap(guest, other) }
    @carried = none
  }

  <div class="room" class.ballroom={play.stage != :dining}>
    <svg
      id="room"
      viewBox="0 0 {@plan.width()} {@plan.height()}"
      role="group"
      tabindex="-1"
      on.keydown.escape={give_up()}
      on.touchmove={if @drag.is_lifted { event.prevent_default() }}
      aria-label="The room"
    >
      match play.stage {
        :dining => <DiningTables/>
        :lining_up(line_up) | :danced(line_up) => <DanceFloor plan={@plan} line_up={line_up}/>
      }
      for guest in guests {
        <Figure
          guest={guest}
          spot={@spots[guest]}
          id="guest-{guest}"
          class.lifted={@carried?.0 == guest}
          class.target={@target == guest}
          on.pointerdown={press(guest, event)}
        />
      }
      if @carried is some((guest, point)) { <Ghost guest={guest} at={point}/> }
    </svg>
  </div>
}

view DiningTables() {
  for at, table in play.tables key at {
    <g transform="translate({@plan.bay(at).x} {@plan.bay(at).y})" style.--turn={at}>
      <DiningTable table={table} report={play.recall(at)}/>
    </g>
  }
}
