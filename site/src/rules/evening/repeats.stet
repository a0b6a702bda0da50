// Which dinners would only repeat an earlier one, and so can't be served.
part of evening

// The index of the latest dinner that the planned seating would repeat.
pub fn Evening.repeated_dinner(self) -> Size? {
  spec tables = @party.tables()
  claim if result is some(at) { asks_the_same(tables, @served[at], @seating) }
  claim every at, earlier in @served {
    if asks_the_same(tables, earlier, @seating) { result is some(latest) and at <= latest }
  }

  @served.find_last_where(earlier => asks_the_same(@party.tables(), earlier, @seating))
}

pub fn Evening.would_repeat(self) -> Bool {
  // One earlier dinner had the same companies, under whichever aunts, and Odile had the same one.
  spec tables = @party.tables()
  claim result == any earlier in @served {
    every table in tables {
      any other in tables {
        earlier.guests_in(other.circle) == @seating.guests_in(table.circle)
          and (other.aunt == :odile) == (table.aunt == :odile)
      }
    }
  }

  // A dinner that's refused could have taught nothing, whoever the couples are.
  claim if result {
    any earlier in @served { teaches_nothing_after(tables, earlier, @seating) }
  }

  @repeated_dinner() is not none
}
