// The compounds that a round's teams choose from.
import ./round { Cents, Milligrams }

pub const max_compounds = 10_000

// A compound's id or a family's name. It has no spaces, so that a stray one can't make a second
// compound or family that looks like the first.
pub type Code = Text
  where 1 <= it.size <= 64 and it.bytes.all(byte => byte is '!'..='~'),
    "must be 1 to 64 printable ASCII characters, with no spaces"

// For people and their models to read, as in SMILES. The service doesn't look inside it.
pub type Structure = Text where it.size <= 500

pub data Compound {
  family: Code,       // Compounds of one family count as similar.
  cost_cents: Cents,  // The price of one test.
  stock_mg: Milligrams,
  structure: Structure = "",
}

// The compounds by id, in the order that the organizer gave them.
pub type Catalog = Map<Text, Compound>

// A team's compounds by id, from the most promising down.
pub type RankedList = List<Text> where Set.of(it).size == it.size, "can't name a compound twice"
