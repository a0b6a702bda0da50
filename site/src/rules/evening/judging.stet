// Whether the dance was won, and with how many roses.
part of evening

pub fn Evening.is_won(self) -> Bool {
  claim result
    == (@stage is :danced(line_up)
      and every couple in secret_of(@party, @seed).couples { are_partners(line_up, couple) })

  @stage is :danced(line_up) and unites(line_up, secret_of(@party, @seed))
}

pub fn Evening.roses(self) -> Roses {
  claim (result > 0) == @is_won()
  claim (result >= 2) == (@is_won() and @served.size <= @party.par + 2)
  claim (result == 3) == (@is_won() and @served.size <= @party.par)

  roses_for(@is_won(), @served.size, @party.par)
}

// The dance is judged by the same couples that the aunts reported on, so a host who lines up the
// last pairing that's possible can't lose.
//
// Nothing calls this. It's only here so that its claim is proved.
fn a_certain_host_wins(take evening: Evening) -> Bool {
  claim result

  possibilities = Game.replay(evening.party, evening.seed, evening.served).possibilities()
  if evening.is_over() or possibilities.size != 1 { return true }
  evening.line_up(possibilities[0].couples)
  evening.dance()
  evening.is_won()
}
