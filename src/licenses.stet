// Ships, and the sizes of ship that each class of license covers.
import json { Json }
import server/store

pub type Name = Text
  where not it.is_blank(), "can't be blank", it.char_count() <= 100, "is too long"

pub type Hundredths = Decimal(2)
pub Hundredths is store.Row

pub type Meters = Hundredths where it > 0
pub type Tonnage = Int where it > 0

pub data Ship is Json { name: Name, length_m: Meters, draft_m: Meters, gross_tonnage: Tonnage }

// A class has no limit on a measure that it leaves out.
pub data LicenseClass is Json {
  name: Name,
  max_length_m: Meters? = none,
  max_draft_m: Meters? = none,
  max_gross_tonnage: Tonnage? = none,
}

pub fn LicenseClass.covers(self, ship: Ship) -> Bool {
  // A ship is refused when it's over some limit, and only then.
  claim result
    == not ((@max_length_m is some(most) and ship.length_m > most)
      or (@max_draft_m is some(most) and ship.draft_m > most)
      or (@max_gross_tonnage is some(most) and ship.gross_tonnage > most))

  ship.length_m <= (@max_length_m else ship.length_m)
    and ship.draft_m <= (@max_draft_m else ship.draft_m)
    and ship.gross_tonnage <= (@max_gross_tonnage else ship.gross_tonnage)
}
