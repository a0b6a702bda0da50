// The parties of the season, and the aunts who watch their tables.
import json { Json }
import ./pairing { CoupleCount }
import ./seating { Chair, Circle }

// A coy aunt will only say whether her number was odd.
pub table Aunt | label: Str | is_coy: Bool {
  maud         | "Maud"     | false
  prudence     | "Prudence" | false
  winifred     | "Winifred" | false
  tabitha      | "Tabitha"  | false
  odile        | "Odile"    | true
}

pub data Table { aunt: Aunt, circle: Circle }

// `par` is 0.7 to 1.7 dinners more than the planner needs, on average, to be certain of the
// couples.
pub table Party | title: Str               | couple_count: CoupleCount | par: Int {
  vicarage      | "Supper at the Vicarage" | 3                         | 6
  harvest       | "The Harvest Home"       | 6                         | 6
  regatta       | "Regatta Week"           | 4                         | 7
  riviera       | "Back from the Riviera"  | 6                         | 6
  hunt          | "The Hunt Ball"          | 4                         | 7
  masquerade    | "The Winter Masquerade"  | 5                         | 7
}

pub Party is Json

pub fn Party.tables(self) -> List<Table> {
  lay_tables(match self {
    :vicarage | :harvest => [(:maud, 4), (:prudence, 4), (:winifred, 4)]
    :regatta => [(:maud, 3), (:prudence, 3), (:winifred, 3), (:tabitha, 3)]
    :riviera => [(:maud, 4), (:odile, 4), (:winifred, 4)]
    :hunt => [(:prudence, 4), (:odile, 5), (:tabitha, 3)]
    :masquerade => [(:maud, 3), (:odile, 6), (:prudence, 3)]
  })
}

fn lay_tables(sizes: [(Aunt, Int)]) -> List<Table> {
  var tables = List<Table>(), first_chair = 0
  for (aunt, size) in sizes {
    tables.push(Table { aunt, circle: Circle { first_chair, size } })
    first_chair += size
  }

  tables
}

pub fn table_index(tables: [Table], chair: Chair) -> Size {
  tables.find_where(table => table.circle.has(chair)) else panic("every chair has a table")
}

pub fn Party.next(self) -> Party? { Party.all.get(Int(self) + 1) }

test "every chair is at exactly one table" (party: Party, chair: Chair) {
  expect party.tables().count(table => table.circle.has(chair)) == 1
}

test "the later parties have one coy aunt, at a table where two couples could hide" {
  coy_tables = Party.all.map(party => party.tables().filter(table => table.aunt.is_coy))
  expect coy_tables.map(tables => tables.size) == [0, 0, 0, 1, 1, 1]
  expect coy_tables.all(tables => tables.all(table => table.circle.size >= 4))
}

test "each party keeps its tables, since a saved game's reports are worked out from them" {
  expect Party.all.map(
    party => party.tables()
      .map(table => "{table.aunt.label} {table.circle.first_chair}+{table.circle.size}")
      .join(", ")
  )
    == [
      "Maud 0+4, Prudence 4+4, Winifred 8+4",
      "Maud 0+4, Prudence 4+4, Winifred 8+4",
      "Maud 0+3, Prudence 3+3, Winifred 6+3, Tabitha 9+3",
      "Maud 0+4, Odile 4+4, Winifred 8+4",
      "Prudence 0+4, Odile 4+5, Tabitha 9+3",
      "Maud 0+3, Odile 3+6, Prudence 9+3",
    ]
}
