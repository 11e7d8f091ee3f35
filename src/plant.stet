// A plant is a bracketed string, as in any L-system. Parts follow each other from the root upward,
// and a side branch stands in brackets after the part that bears it.

pub table Kind | title: Str {
  tip          | "Tip"
  bud          | "Bud"
  stem         | "Stem"
  leaf         | "Leaf"
  flower       | "Flower"
}

pub data Part {
  kind: Kind,
  age: Int = 0,            // in weeks
  length: F64 = 0.0,       // in centimeters, and 0 for all but stems
  angle: F64 = 0.0,        // in degrees, clockwise from straight up
  values: List<F64> = [],  // the gardener's own values and signals
  luck: u64 = 0,           // the seed of this part's own chances
}

// The angle without its whole turns, which a rule can pile up until no sine can be taken.
pub fn Part.heading(self) -> F64 { @angle % 360.0 }

pub type Symbol = part(Part) | open | close

pub type Plant = List<Symbol>
