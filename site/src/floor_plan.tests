import ./rules/party { Party }

test "every chair is drawn at its own table, inside the room and clear of the others" {
  tables = each(Party.all).tables()
  plan = dining_plan(tables.size, each(false, true))
  spots = List.filled_by(12, chair => plan.chair_at_table(tables, chair))
  for at, table in tables {
    for chair, spot in spots {
      distance = spot.at.distance_to(plan.bay(at).plus(table_center))
      expect (distance < 110.0) == table.circle.has(chair)
    }
  }

  for chair, spot in spots {
    expect 37.0 < spot.at.x < plan.width() - 37.0 and 37.0 < spot.at.y < plan.height() - 54.0
    expect spots.count(other => other.at.distance_to(spot.at) < 80.0) == 1
    expect spot_under(spots, spot.at.plus(Point { x: 20.0, y: -20.0 })) == chair
  }

  expect spot_under(spots, plan.bay(0).plus(table_center)) is none
}

test "on the dance floor, each place is beside its partner's and no other" {
  plan = dance_plan(each(false, true))
  for one in 0..12 {
    for other in 0..one {
      distance = plan.place_on_floor(one).at.distance_to(plan.place_on_floor(other).at)
      expect (distance < 100.0) == (one / 2 == other / 2)
    }
  }
}
