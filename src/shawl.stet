// A shawl in one edition and size, and the pieces that the guild publishes it in.
import json { Json }
import ./errata { Correction }
import ./stitches { Symbols, Times }

pub type Name = Text where not it.is_blank(), "can't be blank"

pub table Part | title: Str {
  center       | "Center"
  border       | "Border"
  edging       | "Edging"
}

pub data Motif is Json { name: Name, designer: Name, rows: List<Text> }
  where not rows.is_empty(), "a motif needs at least one row"

// Where a section's first stitches come from. `carry_on` takes those that the last section left.
pub type Start = cast_on(Size) | pick_up(Size) | carry_on

// `passes` is how many times the motif's rows are worked.
pub data Plan is Json { start: Start, passes: Times }

pub data Section { part: Part, motif: Motif, plan: Plan, corrections: List<Correction> }

pub data Shawl {
  title: Name,
  designer: Name,
  edition: Text,
  size: Text,
  symbols: Symbols,
  sections: List<Section>,
}
