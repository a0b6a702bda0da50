// Where things are in the picture of the room, in the picture's own units.
import math { tau }
import ./rules/pairing { max_couples }
import ./rules/party { Table, table_index }
import ./rules/seating { Chair }

pub data Point { x: F64, y: F64 }

pub fn Point.plus(self, other: Point) -> Point { Point { x: @x + other.x, y: @y + other.y } }

fn Point.distance_to(self, other: Point) -> F64 { (@x - other.x).hypot(@y - other.y) }

// The room is a grid of equal bays, with one table in each.
pub data Plan { bay_count: Int, columns: Int, bay_height: F64 }

const bay_width = 300.0
const chair_radius = 104.0

// An aunt stands above her table, so the table is below the middle of its bay.
pub const table_center = Point { x: 0.0, y: 42.0 }

pub fn dining_plan(table_count: Int, is_narrow: Bool) -> Plan {
  Plan {
    bay_count: table_count,
    columns: if is_narrow { 2 } else { table_count },
    bay_height: 420.0,
  }
}

pub fn Plan.width(self) -> F64 { F64(@columns) * bay_width }

pub fn Plan.height(self) -> F64 { F64(@bay_count.ceil_div(@columns)) * @bay_height }

// The middle of a bay. A row that isn't full is centered.
pub fn Plan.bay(self, index: Int) -> Point {
  row = index / @columns
  gaps = max(0, (row + 1) * @columns - @bay_count)
  Point {
    x: (F64(index % @columns) + 0.5 + F64(gaps) / 2.0) * bay_width,
    y: (F64(row) + 0.5) * @bay_height,
  }
}

// A point at some distance from a table's center, in the direction of one of its chairs. They go
// clockwise, with a gap at the top for the aunt to look through.
pub fn toward_chair(table: Table, chair: Chair, distance: F64) -> Point {
  turns = (F64(chair - table.circle.first_chair) + 0.5) / F64(table.circle.size)
  angle = turns * tau
  Point { x: distance * angle.sin(), y: -distance * angle.cos() }
}

// Where a guest is drawn. A name card goes on whichever side keeps it off the table.
pub data Spot { at: Point, is_card_above: Bool = false }

pub fn Plan.chair_at_table(self, tables: [Table], chair: Chair) -> Spot {
  index = table_index(tables, chair)
  offset = toward_chair(tables[index], chair, chair_radius)
  Spot { at: @bay(index).plus(table_center).plus(offset), is_card_above: offset.y < -10.0 }
}

pub fn dance_plan(is_narrow: Bool) -> Plan {
  Plan { bay_count: max_couples, columns: if is_narrow { 2 } else { 3 }, bay_height: 210.0 }
}

pub fn Plan.place_on_floor(self, place: Chair) -> Spot {
  Spot { at: @bay(place / 2).plus(Point { x: if place % 2 == 0 { -42.0 } else { 42.0 }, y: 0.0 }) }
}

const reach = 60.0

// The index of the spot that something dropped here would land on, if any is near.
pub fn spot_under(spots: [Spot], point: Point) -> Size? {
  nearest = try spots.min_by(spot => spot.at.distance_to(point))
  if nearest.at.distance_to(point) <= reach { spots.find(nearest) } else { none }
}
