// All that an engineer says about an extrusion.
import ./beam { Beam }
import ./geometry { max_length }
import ./loads { Limits, LoadCase, Material }

// Thicknesses are in nanometers, so the least is a micrometer.
pub const min_thickness = 1000

pub type Thickness = Int where min_thickness <= it <= max_length

// A wall that's drawn at or below its minimum is left as it is.
pub data Wall { drawn: Thickness, minimum: Thickness }

// What the section has to withstand.
pub data Duty { limits: Limits, cases: List<LoadCase> } where cases.size > 0

pub data Design {
  beam: Beam,
  // There's a wall for each strip.
  walls: List<Wall>,
  material: Material,
  // A wall that's thinned gets a multiple of this.
  step: Thickness,
  duty: Duty?,
} where walls.size == beam.lines.size
