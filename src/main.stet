// twist [--flows] [--as-drawn] FILE
//
// Exits with 1 if the section fails its limits as drawn, with 2 if the input is refused or can't be
// read, and with 3 if the output was lost.
import cli
import io
import system
import ./annealing
import ./design { Design, Thickness }
import ./fields { Mistake }
import ./input { Drawing }
import ./report
import ./section { Refusal }
import ./thinning { Thinned }
import ./warnings { Warning }

// Finds the stiffness, shear center and stresses of a thin-walled section, and thins its walls.
data Options {
  file: cli.FileOrDash,  // the section and its loads, or - for standard input
  flows: Bool,           // also print the shear flow along each wall, in each load case
  as_drawn: Bool,        // analyze the section without thinning it
}

Options is cli.Cli { file as "FILE" }

type NotUtf8 {}

fn read_design(file: cli.FileOrDash) -> Drawing {
  text = io.reader_or_stdin(file.path()).read_all().into_text() else fail NotUtf8 {}
  input.parse(text)
}

// Its claims are what the command promises about the walls that it reports.
fn thin_and_analyze(extrusion: Design) -> Thinned? {
  // In what's reported, no wall is overstressed and the beam isn't overtwisted, in any load case.
  // The allowance for rounding is written out again here, so that it can't grow unnoticed.
  claim if result is some(thinned) {
    extrusion.duty is some(duty)
      and thinned.analysis.responses.size == duty.cases.size
      and every response in thinned.analysis.responses {
        response.twist.abs() <= duty.limits.twist * (1.0 + 1e-10)
          and response.stresses.size == extrusion.walls.size
          and every stress in response.stresses { stress <= duty.limits.stress * (1.0 + 1e-10) }
      }
  }

  // If buckling is checked, no panel is left out, and none is over its limit in any load case.
  claim if result is some(thinned) and extrusion.checks_buckling() {
    every response in thinned.analysis.responses {
      response.usages.size == extrusion.beam.panels.size
        and every usage in response.usages { usage <= 1.0 + 1e-10 }
    }
  }

  // Those stresses, twists and usages are the ones for the walls that are reported.
  claim if result is some(thinned) {
    identical(thinned.analysis, extrusion.analyze(thinned.analysis.thicknesses))
  }

  // No wall gains metal, or loses more than was allowed.
  claim if result is some(thinned) {
    every index, wall in extrusion.walls {
      min(wall.minimum, wall.drawn) <= thinned.analysis.thicknesses[index] <= wall.drawn
    }
  }

  // The walls of a group only differ if all are left as they're drawn.
  claim if result is some(thinned) {
    every group in extrusion.groups.all {
      every wall in group.walls {
        thinned.analysis.thicknesses[wall] == thinned.analysis.thicknesses[group.walls[0]]
      }
        or every wall in group.walls {
          thinned.analysis.thicknesses[wall] == extrusion.walls[wall].drawn
        }
    }
  }

  // No group could be a step thinner. A wall that names none is a group by itself.
  claim if result is some(thinned) {
    every group in 0..extrusion.groups.all.size {
      every thinner: List<Thickness> {
        if extrusion.loses_a_step(group, thinned.analysis.thicknesses, thinner) {
          not extrusion.is_adequate(thinner)
        }
      }
    }
  }

  // A section that meets its limits as drawn always gets a result.
  claim (result is not none)
    == (extrusion.duty is not none and extrusion.is_adequate(extrusion.drawn()))

  thinning.thin(extrusion, annealing.usual_trials(extrusion))
}

fn log(message: Str) { Log.line("twist: {system.unquoted_line(message)}") }

fn warn(found: [Warning]) {
  for warning in found { log("warning: {warning.message()}") }
}

fn report_error(exit_code: u8, message: Str) -> u8 {
  log(message)
  exit_code
}

// Returns `exit_code`, unless the text couldn't be written.
fn print_and_return(text: Str, exit_code: u8) -> u8 {
  io.with_stdout(add => add(text)) catch e {
    return report_error(3, "the output is incomplete: {e.text()}")
  }

  exit_code
}

fn main() -> u8 {
  // A plain print can't fail, so if it were lost, the exit code wouldn't be ours to choose.
  claim Console.print never called
  claim Console.line never called

  options = cli.read<Options>("twist", prints_help: false) catch e {
    if e.reason is not :help { return cli.report(e) }
    return print_and_return(e.help.map(line => "{line}\n").join(""), 0)
  }

  drawing = read_design(options.file) catch e {
    return match e {
      io.Error(error) => report_error(2, "{error}")
      NotUtf8(_) => report_error(2, "the input isn't UTF-8 text")
      Mistake(mistake) => report_error(2, "line {mistake.line_number}: {mistake.message}")
      Refusal(refusal) => report_error(2, refusal.message())
    }
  }

  extrusion = drawing.design
  warn(warnings.about_drawing(extrusion, drawing.listing))

  drawn = extrusion.analyze(extrusion.drawn())
  thinned = if options.as_drawn { none } else { thin_and_analyze(extrusion) }
  if thinned is some(found) {
    warn(warnings.about_thinning(extrusion, drawing.listing, found))
  }

  text = report.render(extrusion, drawing.listing, drawn, thinned?.analysis, options.flows)
  print_and_return(text, if extrusion.is_met_by(drawn) { 0 } else { 1 })
}
