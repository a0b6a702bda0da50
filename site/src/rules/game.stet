// One party's secret, and what its dinners have given away.
import random
import ./dinner { Dinner, Report, left_by, reports_for }
import ./pairing { Pairing, all_pairings, has_no_repeats }
import ./party { Party, Table }
import ./seating { Seating }

pub type Game {
  pub readonly party: Party,
  pub readonly tables: List<Table>,
  pub readonly secret: Pairing,
  pub readonly dinners: List<Dinner>,
}
  claim @tables == @party.tables()
  claim @secret.couples.size == @party.couple_count
  // The aunts are never wrong.
  claim every dinner in @dinners { dinner.is_true_of(@tables, @secret) }

// The same party and seed always hide the same couples.
pub fn secret_of(party: Party, seed: Int) -> Pairing {
  claim result.couples.size == party.couple_count

  var rng = random.stream(seed, Int(party))
  Pairing.draw(party.couple_count, edit rng)
}

pub fn Game.new(party: Party, seed: Int) -> Game {
  Game { party, tables: party.tables(), secret: secret_of(party, seed), dinners: [] }
}

pub fn Game.replay(party: Party, seed: Int, served: [Seating]) -> Game {
  claim result.party == party and result.dinners.map(dinner => dinner.seating) == served
  claim result.secret == secret_of(party, seed)
  claim every dinner in result.dinners {
    dinner.reports == reports_for(result.tables, dinner.seating, result.secret)
  }

  var game = Game(party, seed)
  for seating in served { game.serve(seating) }

  game
}

// Every report is worked out afresh after each move, and comes out as it did before.
pub proof fn earlier_reports_stand(party: Party, seed: Int, served: [Seating], longer: [Seating]) {
  require served.is_prefix_of(longer)
  claim if Game.replay(party, seed, served) returns before {
    if Game.replay(party, seed, longer) returns after { before.dinners.is_prefix_of(after.dinners) }
  }
}

pub fn Game.serve(edit self, seating: Seating) {
  claim @dinners.size == old @dinners.size + 1 and @dinners[old @dinners.size].seating == seating
  claim (old @dinners).is_prefix_of(@dinners)
  claim identical(self, Game { ..old self, dinners: @dinners })

  dinner = Dinner { seating, reports: reports_for(@tables, seating, @secret) }
  @dinners.push(dinner)
}

// What a table's aunt has said about just the guests whom `seating` puts with her, if anything.
pub fn Game.recall(self, table_index: Size, seating: Seating) -> Report? {
  claim if result is some(report) { report.is_true_at(@tables[table_index], seating, @secret) }

  // She only speaks of a company that she has seen, so no report comes without a dinner.
  claim (result is not none) == any dinner in @dinners {
    dinner.seating.guests_in(@tables[table_index].circle)
      == seating.guests_in(@tables[table_index].circle)
  }

  circle = @tables[table_index].circle
  company = seating.guests_in(circle)
  dinner = try @dinners.first_where(dinner => dinner.seating.guests_in(circle) == company)
  dinner.reports[table_index]
}

// The pairings that nothing the aunts have said rules out.
pub fn Game.possibilities(self) -> List<Pairing> {
  claim result.has(@secret)
  claim has_no_repeats(result)

  // Their order gives nothing away either.
  claim result == left_by(@dinners, @tables, all_pairings(@party.couple_count))
  claim every pairing: Pairing {
    result.has(pairing)
      == (pairing.couples.size == @party.couple_count
        and every dinner in @dinners { dinner.is_true_of(@tables, pairing) })
  }

  all_pairings(@party.couple_count)
    .filter(pairing => @dinners.all(dinner => dinner.fits(@tables, pairing)))
}
