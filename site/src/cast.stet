// The guests' names, and what everybody looks like.
import ./rules/pairing { Guest }
import ./rules/party { Aunt }

pub type Hairdo = bob | parted | bun | long | curls | bald | quiff

pub type Ornament =
  | headband
  | monocle
  | flower
  | spectacles
  | pearls
  | bow_tie
  | beret
  | beard
  | boater
  | earrings
  | scarf
  | plumed_hat
  | lorgnette
  | turban

pub table Look | label: Str | backdrop: Literal | clothes: Literal | skin: Literal | hair: Literal
    | hairdo: Hairdo | ornament: Ornament {
  ada      | "Ada"      | "#f2b8b0" | "#a3294b" | "#f7d7bd" | "#241a1c" | :bob    | :headband
  basil    | "Basil"    | "#b9d3a8" | "#3d5a3a" | "#f3c9a8" | "#9a9187" | :bald   | :monocle
  clara    | "Clara"    | "#f7dd8c" | "#d9772b" | "#8d5a3b" | "#22161a" | :curls  | :flower
  dev      | "Dev"      | "#a9cbe8" | "#27466e" | "#c68d5e" | "#1d1719" | :parted | :spectacles
  edith    | "Edith"    | "#cdb9e3" | "#5d3f8c" | "#f9dfcb" | "#7a4326" | :bun    | :pearls
  felix    | "Felix"    | "#9fd8d0" | "#22303a" | "#fadcc4" | "#d2622a" | :quiff  | :bow_tie
  greta    | "Greta"    | "#d9dde3" | "#2f6f73" | "#f8dcc6" | "#e0b34e" | :bob    | :beret
  hugo     | "Hugo"     | "#f5c08e" | "#6b3f24" | "#edbf9b" | "#56331f" | :parted | :beard
  iris     | "Iris"     | "#b4bcf0" | "#3b43a0" | "#f8d9c4" | "#a8362a" | :long   | :earrings
  jasper   | "Jasper"   | "#ee9f8c" | "#f4ecdc" | "#7a4b30" | "#1c1416" | :parted | :boater
  kit      | "Kit"      | "#d8e38f" | "#4b5563" | "#efcda4" | "#25222b" | :quiff  | :scarf
  leela    | "Leela"    | "#f3b5d6" | "#137a68" | "#b97c50" | "#1d1418" | :long   | :flower
  maud     | "Maud"     | "#5b2a4a" | "#2a1526" | "#f3d3bd" | "#d8d4d0" | :curls  | :plumed_hat
  prudence | "Prudence" | "#35506b" | "#17212e" | "#f0d0b8" | "#b5b3b5" | :bun    | :lorgnette
  winifred | "Winifred" | "#7a4a2b" | "#4a2236" | "#a87250" | "#f1eee9" | :curls  | :pearls
  tabitha  | "Tabitha"  | "#56602f" | "#2c2a1c" | "#e9c3a3" | "#c9c2b8" | :bob    | :spectacles
  odile    | "Odile"    | "#1f6f7a" | "#33205c" | "#e8c0a0" | "#cfc6dc" | :bob    | :turban
}

// The guests come first in the table, in order.
pub fn look_of(guest: Guest) -> Look { Look.all[guest] }

pub fn name_of(guest: Guest) -> Str { look_of(guest).label }

pub table look_of_aunt(aunt: Aunt) -> Look {
  :maud     => :maud
  :prudence => :prudence
  :winifred => :winifred
  :tabitha  => :tabitha
  :odile    => :odile
}
