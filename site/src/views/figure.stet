// A guest in the room, who can be picked to change places with another.
import ../cast { look_of, name_of }
import ../floor_plan { Point, Spot }
import ../play
import ../rules/dance { partner_of }
import ../rules/pairing { Guest }
import ../rules/party { table_index }
import ./portrait { Portrait }

pub view Figure(guest: Guest, spot: Spot, ...g) {
  <g
    class="guest"
    class.waltzing={is_with_sweetheart(guest)}
    role="button"
    tabindex="0"
    aria-label={name_of(guest)}
    aria-description={whereabouts(guest)}
    aria-disabled={play.is_over}
    aria-pressed={play.picked == guest}
    style.translate="{spot.at.x}px {spot.at.y}px"
    on.click={play.pick(guest)}
    on.keydown.enter={play.pick(guest)}
    on.keydown.space.prevent={play.pick(guest)}
    ...
  >
    <g class="body">
      <circle class="rim" r="37"/>
      <g transform="scale(1.08)"><Portrait look={look_of(guest)}/></g>
      <g class="name" class.above={spot.is_card_above}>
        <rect class="place-card" x="-35" y="31" width="70" height="23" rx="4"/>
        <text y="48">{name_of(guest)}</text>
      </g>
    </g>
  </g>
}

// The copy of a guest that follows the pointer during a drag.
pub view Ghost(guest: Guest, at: Point) {
  <g class="ghost-figure" transform="translate({at.x} {at.y}) scale(1.1)" aria-hidden="true">
    <circle class="rim" r="34"/>
    <Portrait look={look_of(guest)}/>
  </g>
}

fn is_with_sweetheart(guest: Guest) -> Bool {
  game = play.revealed else return false
  play.stage is :danced(line_up) and partner_of(line_up, guest) == game.secret.match_of(guest)
}

fn whereabouts(guest: Guest) -> Text {
  match play.stage {
    :dining => "At Aunt {play.tables[table_index(play.tables, play.evening.seating.chairs[guest])].aunt.label}’s table"
    :lining_up(line_up) | :danced(line_up) => "Dancing with {name_of(partner_of(line_up, guest))}"
  }
}
