// Runs a route one leg at a time. A leg is a stretch of converters that are joined by pipes, so a
// new one begins wherever the document has to pass through a file.
import file_changes
import io
import ./drawer { Converter, Drawer }
import ./original { Original }
import ./pipeline { Conditions, StageReport }
import ./working_folder

// Adds the last stage's output to `output`, and reports on each stage up to the end of the first
// leg in which one failed. Between legs, the document waits in a file in `scratch` that has no
// name.
pub fn run(
  route: [Converter],
  document: Original,
  tools: Drawer,
  scratch: Path,
  output: io.File,
  conditions: Conditions,
) -> List<StageReport> {
  var reports = List<StageReport>(), so_far: io.File? = none
  loop {
    leg = first_leg(route[reports.size..])
    if reports.size + leg.size == route.size {
      return reports + run_leg(leg, document, so_far, tools, scratch, output, conditions)
    }

    leg_output = file_changes.create_unnamed(scratch)
    reports += run_leg(leg, document, so_far, tools, scratch, leg_output, conditions)
    if reports.any(report => report.ending.fault() is not none) { return reports }
    so_far = leg_output
  }
}

fn first_leg(route: [Converter]) -> [Converter] {
  for index in 1..route.size {
    if route[index - 1].writes_file() or route[index].reads_file() { return route[..index] }
  }

  route
}

// Its input is the output of the legs so far, or the document if it's the first.
fn run_leg(
  leg: [Converter],
  document: Original,
  so_far: io.File?,
  tools: Drawer,
  scratch: Path,
  output: io.File,
  conditions: Conditions,
) -> List<StageReport> {
  if so_far is none and not leg.any(link => link.reads_file() or link.writes_file()) {
    return pipeline.run(leg, tools, document.path, output, conditions)
  }

  work = working_folder.create(
    scratch,
    extension_of(leg[0].from, tools),
    extension_of(leg[leg.size - 1].to, tools),
  )

  reports = {
    var source = document.path
    if so_far is some(file) {
      work.write_input(file)
      source = work.input_path
    } else if leg[0].reads_file() {
      work.write_input(io.open(document.path))
      document.check_unchanged()  // Or the copy may be torn.
    }

    pipeline.run(leg, tools, source, output, conditions, work)
  } catch e {
    work.remove()
    fail e
  }

  work.remove()
  reports
}

fn extension_of(format_name: Str, tools: Drawer) -> Text {
  format = tools.format(format_name) else panic("the drawer declares each converter's formats")
  format.file_extension()
}
