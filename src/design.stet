// All that an engineer says about an extrusion.
import ./beam { Beam, Properties }
import ./geometry { max_length }
import ./loads { Limits, LoadCase, Material, Response }

// Thicknesses are in nanometers, so the least is a micrometer.
pub const min_thickness = 1000

pub type Thickness = Int where min_thickness <= it <= max_length

// A wall that's drawn at or below its minimum is left as it is.
pub data Wall { drawn: Thickness, minimum: Thickness }

// What the section has to withstand.
pub data Duty { limits: Limits, cases: List<LoadCase> } where cases.size > 0

pub data Design {
  beam: Beam,
  // There's a wall for each strip.
  walls: List<Wall>,
  material: Material,
  // A wall that's thinned gets a multiple of this.
  step: Thickness,
  duty: Duty?,
} where walls.size == beam.lines.size

// The results for one choice of thicknesses, with a response for each load case.
pub data Analysis {
  thicknesses: List<Thickness>,
  properties: Properties,
  responses: List<Response>,
}

pub fn Design.drawn(self) -> List<Thickness> { @walls.map(wall => wall.drawn) }

pub fn Design.analyze(self, take thicknesses: List<Thickness>) -> Analysis {
  properties = @beam.properties(thicknesses.map(thickness => geometry.to_mm(thickness)))
  responses = match @duty {
    some(duty) => duty.cases.map(load => load.response(@beam, properties, @material))
    none => List<Response>()
  }

  Analysis { thicknesses, properties, responses }
}

pub fn Duty.is_met(self, analysis: Analysis) -> Bool {
  analysis.responses.all(response => @limits.allow(response))
}
