// The ballroom floor, with a pool of light for each pair of dancers.
import ../floor_plan { Plan }
import ../play
import ../rules/dance { dancers_at, parted }
import ../rules/pairing { Couple, Pairing, max_couples }
import ../rules/seating { Seating }
import ./symbols

pub view DanceFloor(plan: Plan, line_up: Seating) {
  for spot in 0..max_couples {
    <g transform="translate({plan.bay(spot).x} {plan.bay(spot).y})" style.--turn={spot}>
      <Spotlight dancers={dancers_at(line_up, spot)}/>
    </g>
  }
  if play.revealed is some(game) {
    for couple in parted(line_up, game.secret) key couple.first {
      from = plan.place_on_floor(line_up.chairs[couple.first]).at
      to = plan.place_on_floor(line_up.chairs[couple.second]).at
      <path
        class="longing"
        d="M{from.x} {from.y}Q{(from.x + to.x) / 2.0} {(from.y + to.y) / 2.0 - 130.0} {to.x} {to.y}"
      />
    }
    // The words come last, each on a card, so that the lines pass behind them.
    for spot in 0..max_couples {
      <g transform="translate({plan.bay(spot).x} {plan.bay(spot).y})">
        <Gossip dancers={dancers_at(line_up, spot)} secret={game.secret}/>
      </g>
    }
  }
}

// Before the dance, the notebook has the player's guesses. After it, it has the truth.
view Spotlight(dancers: Couple) {
  live has_heart = play.sheet.mark(dancers.first, dancers.second).is_heart

  <g class="spotlight" class.lit={@has_heart} class.revealed={play.is_over}>
    <ellipse cy="14" rx="122" ry="76"/>
    if @has_heart {
      <g transform="translate(0 -58) scale(1.5)"><path class="heart" d={symbols.heart}/></g>
    }
  </g>
}

view Gossip(dancers: Couple, secret: Pairing) {
  <g class="gossip" class.happy={secret.couples.has(dancers)}>
    <rect x="-74" y="58" width="148" height="28" rx="14"/>
    <text y="78">{gossip(dancers, secret)}</text>
  </g>
}

fn gossip(dancers: Couple, secret: Pairing) -> Str {
  if secret.couples.has(dancers) { return "Sweethearts" }
  is_pining = [dancers.first, dancers.second].any(guest => secret.match_of(guest) != guest)
  if is_pining { "Wrong partner" } else { "Just friends" }
}
