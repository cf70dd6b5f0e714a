// The report that the command prints.
import ./beam { Properties }
import ./design { Analysis, Design, Duty }
import ./columns { Column, lay_out }
import ./gaps
import ./geometry { Point }
import ./listing { Listing }
import ./loads { LoadCase, Response, allow_usage }
import ./numbers { fixed, fixed_unless_tiny, over_limit, significant }

// The section at one point in the work, with the title of its columns.
data Stage { title: Str, analysis: read Analysis }

pub fn render(
  design: Design,
  listing: Listing,
  drawn: Analysis,
  thinned: Analysis?,
  show_flows: Bool,
) -> Text {
  var stages: List<Stage> = [Stage { title: "as drawn", analysis: drawn }]
  if thinned is some(analysis) { stages.push(Stage { title: "thinned", analysis }) }

  var parts: List<Text> = [summary(design) + gap_warnings(design, listing)]
  if not design.beam.layout.cells.is_empty() { parts.push(cell_table(design, listing)) }
  parts.push(property_table(design, stages))
  if design.duty is some(duty) {
    if show_flows {
      parts.append(listing.cases.map(load => flow_table(design, listing, duty.cases[load], stages)))
    }

    parts.push(case_table(listing, duty, stages))
    parts.push(wall_table(design, listing, duty, stages))
    if design.checks_buckling() { parts.push(panel_table(design, listing, duty, stages)) }
    if not design.is_met_by(drawn) { parts.push(breaches(design, listing, duty, drawn)) }
  }

  if thinned is some(analysis) { parts.push(savings(design, drawn, analysis)) }
  parts.join("\n")
}

fn summary(design: Design) -> Text {
  strips = design.beam.section.strips.size.with_noun("strip", "strips")
  joints = design.beam.section.joints.size.with_noun("joint", "joints")
  cells = design.beam.layout.cells.size.with_noun("closed cell", "closed cells")
  "{strips}, {joints}, {cells}\n"
}

fn gap_warnings(design: Design, listing: Listing) -> Text {
  section = design.beam.section
  warnings = gaps.find(section, design.drawn(), listing).map(gap => {
    (joint, strip) = (section.joints[gap.joint].name, section.strips[gap.strip].name)
    nearness = match gap.near {
      :centerline(mm) => "is only {fixed(mm, 3)} mm from"
      :metal => "touches the metal of"
    }

    "Warning: joint {joint} {nearness} strip {strip}, but isn't joined to it.\n"
  })

  warnings.join("")
}

fn cell_table(design: Design, listing: Listing) -> Text {
  cells = listing.cells(design.beam.section, design.beam.layout)
  joints = design.beam.section.joints
  outlines = cells.map(cell => cell.joints.map(joint => joints[joint].name).join(" "))
  lay_out([
    Column {
      heading: ["Cell"],
      cells: List.filled_by(cells.size, index => "{index + 1}"),
      align: :left,
    },
    Column { heading: ["Area (mm²)"], cells: cells.map(cell => significant(cell.area)) },
    Column { heading: ["Joints, counterclockwise"], cells: outlines, align: :left },
  ])
}

// Returns each property's label and value.
fn property_values(design: Design, properties: Properties) -> List<(Text, Text)> {
  (inertia, material) = (properties.inertia, design.material)
  origin = design.beam.section.joints[0].at.mm_from(Point { x: 0, y: 0 })
  (centroid, shear_center) = (origin + inertia.centroid, origin + properties.shear_center)

  product = without_noise(inertia.product(), (inertia.about_x() * inertia.about_y()).sqrt())
  difference = without_noise(inertia.about_x() - inertia.about_y(), inertia.strong)
  strong_axis = if product == 0.0 and difference < 0.0 {
    90.0
  } else {
    (-2.0 * product).atan2(difference).to_degrees() / 2.0
  }

  // There are 1e6 mm² in a m².
  (elastic, shear) = (material.elastic_modulus / 1e6, material.shear_modulus / 1e6)
  [
    ("Area (mm²)", significant(inertia.area)),
    ("Mass (kg/m)", significant(inertia.area / 1e6 * material.density)),
    ("Centroid x (mm)", fixed(centroid.x, 3)),
    ("Centroid y (mm)", fixed(centroid.y, 3)),
    ("Shear center x (mm)", fixed(shear_center.x, 3)),
    ("Shear center y (mm)", fixed(shear_center.y, 3)),
    ("Ixx (mm⁴)", significant(inertia.about_x())),
    ("Iyy (mm⁴)", significant(inertia.about_y())),
    ("Ixy (mm⁴)", significant(product)),
    ("Torsion constant J (mm⁴)", significant(properties.torsion_constant)),
    ("Strong axis, from x (°)", fixed(strong_axis, 2)),
    ("Bending stiffness, strong axis (N·m²)", significant(elastic * inertia.strong)),
    ("Bending stiffness, weak axis (N·m²)", significant(elastic * inertia.weak)),
    ("Twisting stiffness GJ (N·m²)", significant(shear * properties.torsion_constant)),
  ]
}

// A symmetric section should show a zero, and not what rounding left of terms as large as `scale`.
fn without_noise(value: F64, scale: F64) -> F64 {
  if value.abs() < 1e-11 * scale { 0.0 } else { value }
}

fn property_table(design: Design, stages: [Stage]) -> Text {
  values = stages.map(stage => property_values(design, stage.analysis.properties))
  var shown: List<Column> = [
    Column { heading: ["Property"], cells: values[0].map(pair => pair.0), align: :left },
  ]
  for index, stage in stages {
    shown.push(Column { heading: [stage.title], cells: values[index].map(pair => pair.1) })
  }

  lay_out(shown)
}

fn flow_table(design: Design, listing: Listing, load: LoadCase, stages: [Stage]) -> Text {
  strips = listing.strips.map(strip => design.beam.section.strips[strip])
  joints = design.beam.section.joints
  routes = strips.map(strip => "{joints[strip.from].name} → {joints[strip.to].name}")
  var shown: List<Column> = [
    Column { heading: ["", "Wall"], cells: strips.map(strip => strip.name), align: :left },
    Column { heading: ["", "Positive"], cells: routes, align: :left },
  ]

  for stage in stages {
    flows = load.flows(design.beam, stage.analysis.properties)
    for (place, s) in [("Start", 0.0), ("Middle", 0.5), ("End", 1.0)] {
      shown.push(Column {
        heading: [place, stage.title],
        cells: listing.strips.map(strip => fixed(flows[strip].at(s), 2)),
      })
    }
  }

  "Shear flow (N/mm) in case {load.name}\n" + lay_out(shown)
}

fn case_table(listing: Listing, duty: Duty, stages: [Stage]) -> Text {
  names = Column {
    heading: ["", "Load case"],
    cells: listing.cases.map(load => duty.cases[load].name) + ["(limit)"],
    align: :left,
  }

  stresses = stages.map(stage => Column {
    heading: ["Stress (MPa)", stage.title],
    cells: listing.cases.map(load => fixed(stage.analysis.responses[load].peak_stress(), 2))
      + [fixed_unless_tiny(duty.limits.stress, 2)],
  })

  twists = stages.map(stage => Column {
    heading: ["Twist (°/m)", stage.title],
    cells: listing.cases.map(load => fixed(stage.analysis.responses[load].twist, 4))
      + [fixed_unless_tiny(duty.limits.twist, 4)],
  })

  if duty.limits.buckling is none { return lay_out([names] + stresses + twists) }

  usages = stages.map(stage => Column {
    heading: ["Buckling", stage.title],
    cells: listing.cases.map(load => fixed(stage.analysis.responses[load].peak_usage(), 3))
      + [fixed(1.0, 3)],
  })

  lay_out([names] + stresses + twists + usages)
}

fn wall_table(design: Design, listing: Listing, duty: Duty, stages: [Stage]) -> Text {
  names = listing.strips.map(strip => design.beam.section.strips[strip].name)
  var shown: List<Column> = [Column { heading: ["", "Wall"], cells: names, align: :left }]
  for stage in stages {
    cells = listing.strips.map(strip => numbers.thickness(stage.analysis.thicknesses[strip]))
    shown.push(Column { heading: ["Thick (mm)", stage.title], cells })
  }

  for stage in stages {
    responses = stage.analysis.responses
    worst = List.filled_by(names.size, strip => worst_case(listing, responses, strip))
    stresses = listing.strips.map(strip => responses[worst[strip]].stresses[strip])
    shown.push(Column {
      heading: ["Stress (MPa)", stage.title],
      cells: stresses.map(stress => fixed(stress, 2)),
    })

    shown.push(Column {
      heading: ["", "in case"],
      cells: listing.strips.map(strip => duty.cases[worst[strip]].name),
      align: :left,
    })
  }

  lay_out(shown)
}

// The case that gives a wall its largest stress. Only an exact tie goes to the first in the file,
// so rounding may decide between a load and its mirror image. `worst_usage` doesn't let it, and
// making the two agree would change which case some reports name.
fn worst_case(listing: Listing, responses: [Response], strip: Size) -> Size {
  listing.cases.max_by(load => responses[load].stresses[strip]) else panic("a duty has a load case")
}

fn panel_table(design: Design, listing: Listing, duty: Duty, stages: [Stage]) -> Text {
  (panels, strips) = (design.beam.panels, design.beam.section.strips)
  listed = listing.panels(panels)
  var shown: List<Column> = [
    Column {
      heading: ["", "Panel"],
      cells: List.filled_by(listed.size, index => "{index + 1}"),
      align: :left,
    },
    Column {
      heading: ["", "Width (mm)"],
      cells: listed.map(panel => fixed(panels[panel.index].width, 2)),
    },
    Column {
      heading: ["", "Edges"],
      cells: listed.map(panel => "{panels[panel.index].edges.title}"),
      align: :left,
    },
  ]

  for stage in stages {
    worst = listed.map(panel => worst_usage(listing, stage.analysis.responses, panel.index))
    shown.push(Column {
      heading: ["Buckling", stage.title],
      cells: worst.map(((usage, _)) => fixed(usage, 3)),
    })

    shown.push(Column {
      heading: ["", "in case"],
      cells: worst.map(((_, load)) => duty.cases[load].name),
      align: :left,
    })
  }

  walls = listed.map(panel => panel.strips.map(strip => strips[strip].name).join(" "))
  lay_out(shown + [Column { heading: ["", "Walls"], cells: walls, align: :left }])
}

// A panel's largest usage, and the first case that gives it. Unlike in `worst_case`, rounding
// mustn't break a tie, as between a load and its mirror image, or two that leave the panel
// unstressed.
fn worst_usage(listing: Listing, responses: [Response], panel: Size) -> (F64, Size) {
  usage = responses.map(response => response.usages[panel]).max() else panic("a duty has a case")
  tied = usage * (1.0 - 1e-11) - 1e-13
  load = listing.cases.first_where(load => responses[load].usages[panel] >= tied)
    else panic("some case has the largest usage")
  (usage, load)
}

// A line for each limit that a load case breaks.
fn breaches(design: Design, listing: Listing, duty: Duty, analysis: Analysis) -> Text {
  panels = if design.checks_buckling() { listing.panels(design.beam.panels) } else { [] }
  var text = ""
  for load in listing.cases {
    name = duty.cases[load].name
    response = analysis.responses[load]
    for strip in listing.strips {
      stress = response.stresses[strip]
      if duty.limits.allow_stress(stress) { continue }
      wall = design.beam.section.strips[strip].name
      shown = over_limit(stress, duty.limits.stress)
      text.add("Case {name} stresses wall {wall} to {shown} MPa, which is over the limit.\n")
    }

    if not duty.limits.allow_twist(response.twist) {
      shown = over_limit(response.twist, duty.limits.twist)
      text.add("Case {name} twists the beam by {shown} °/m, which is over the limit.\n")
    }

    for position, panel in panels {
      usage = response.usages[panel.index]
      if allow_usage(usage) { continue }
      shown = over_limit(usage, 1.0)
      text.add("Case {name} takes panel {position + 1} to {shown} times its buckling limit.\n")
    }
  }

  text + "The section fails as drawn, so no wall was thinned.\n"
}

fn savings(design: Design, drawn: Analysis, thinned: Analysis) -> Text {
  walls = drawn.thicknesses.size
  count = List
    .filled_by(walls, wall => thinned.thicknesses[wall] < drawn.thicknesses[wall])
    .count(is_thinner => is_thinner)
  if count == 0 {
    return "The section meets its limits as drawn, but no wall could be thinned.\n"
  }

  percent = 100.0 * (1.0 - thinned.properties.inertia.area / drawn.properties.inertia.area)
  assurance = if design.checks_buckling() {
    "Every load case still meets the stress, twist and buckling limits. Only local buckling is checked.\n"
  } else {
    "Every load case still meets the stress and twist limits. Buckling isn't checked.\n"
  }

  "Thinned {count} of {walls.with_noun("wall", "walls")}, which saves {fixed(percent, 1)}% of the mass.\n"
    + assurance
}
