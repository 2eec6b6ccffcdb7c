// Writes yards as miles and chains. Reading them is the old module's job.
import ./old_module { Mileage }

const yards_per_chain = 22
pub const yards_per_mile = 80 * yards_per_chain

data Parts { miles: Int, chains: Int, yards: Int }

fn split(yards: Int) -> Parts {
  require yards >= 0

  claim result.miles * 1760 + result.chains * 22 + result.yards == yards
  claim 0 <= result.chains < 80 and 0 <= result.yards < 22

  Parts {
    miles: yards / yards_per_mile,
    chains: yards % yards_per_mile / yards_per_chain,
    yards: yards % yards_per_chain,
  }
}

// Odd yards are shown only if there are any, and are never rounded away.
fn Parts.odd_yards(self) -> Text {
  if @yards == 0 { "" } else { " {@yards}yd" }
}

fn Parts.in_full(self) -> Text { "{@miles}m {@chains.zero_pad(2)}ch{@odd_yards()}" }

spec fn odd_yards_text(yards: Int) -> [u8] {
  if yards % 22 == 0 { [] } else { " ".bytes + signed_decimal(yards % 22) + "yd" }
}

pub spec fn position_text(yards: Int) -> [u8] {
  signed_decimal(yards / 1760)
    + "m "
    + zero_padded(yards % 1760 / 22, 2)
    + "ch"
    + odd_yards_text(yards)
}

pub spec fn length_text(yards: Int) -> [u8] {
  if yards >= 1760 { return position_text(yards) }
  signed_decimal(yards / 22) + "ch" + odd_yards_text(yards)
}

// As on a milepost: 0m 04ch.
pub fn position(mileage: Mileage) -> Text {
  claim result == position_text(mileage)

  split(mileage).in_full()
}

// Like a position, but with no miles if it's under one: 4ch.
pub fn length(yards: Int) -> Text {
  require yards >= 0

  claim result == length_text(yards)

  parts = split(yards)
  if parts.miles > 0 { parts.in_full() } else { "{parts.chains}ch{parts.odd_yards()}" }
}
