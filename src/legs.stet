// Runs a route one leg at a time. A leg is a stretch of converters that are joined by pipes, so a
// new one begins wherever the document has to pass through a file.
import file_changes
import io
import ./drawer { Converter, Drawer }
import ./endings { Ending }
import ./original { Original }
import ./pipeline { Conditions, StageReport }
import ./working_folder

// A disk that has refused a write may still have a few blocks free.
const probe_bytes = 64 << 10

// Adds the last stage's output to `output`, and reports on each stage up to the end of the first
// leg in which one failed. Between legs, the document waits in a file in `scratch` that has no
// name.
pub fn run(
  route: [Converter],
  document: Original,
  tools: Drawer,
  scratch: Path,
  output: io.File,
  conditions: Conditions,
) -> List<StageReport> {
  var reports = List<StageReport>(), so_far: io.File? = none
  loop {
    leg = first_leg(route[reports.size..])
    if reports.size + leg.size == route.size {
      return reports + run_leg(leg, document, so_far, tools, scratch, output, conditions)
    }

    leg_output = file_changes.create_unnamed(scratch)
    reports += run_leg(leg, document, so_far, tools, scratch, leg_output, conditions)
    if reports.any(report => report.ending.fault() is not none) { return reports }
    so_far = leg_output
  }
}

fn first_leg(route: [Converter]) -> [Converter] {
  for index in 1..route.size {
    if route[index - 1].writes_file() or route[index].reads_file() { return route[..index] }
  }

  route
}

// Its input is the output of the legs so far, or the document if it's the first.
fn run_leg(
  leg: [Converter],
  document: Original,
  so_far: io.File?,
  tools: Drawer,
  scratch: Path,
  output: io.File,
  conditions: Conditions,
) -> List<StageReport> {
  if so_far is none and not leg.any(link => link.reads_file() or link.writes_file()) {
    return pipeline.run(leg, tools, document.path, output, conditions)
  }

  work = working_folder.create(
    scratch,
    extension_of(leg[0].from, tools),
    extension_of(leg[leg.size - 1].to, tools),
  )

  reports = {
    var source = document.path
    if so_far is some(file) {
      work.write_input(file)
      source = work.input_path
    } else if leg[0].reads_file() {
      work.write_input(io.open(document.path))
      document.check_unchanged()  // Or the copy may be torn.
    }

    stages = pipeline.run(leg, tools, source, output, conditions, work)
    if leg[leg.size - 1].writes_file() and may_have_lacked_room(stages[leg.size - 1].ending) {
      check_for_room(scratch)
    }

    stages
  } catch e {
    work.remove()
    fail e
  }

  work.remove()
  reports
}

// Even an exit with 0 and no file may be how a converter meets a full disk.
fn may_have_lacked_room(ending: Ending) -> Bool {
  ending.fault() is not none and ending.flaw is not some(:over_limit(_))
}

// A full disk is no reason to settle for a lossier route. A write finds a full quota too.
fn check_for_room(scratch: Path) {
  file_changes.create_unnamed(scratch).add(List.filled(probe_bytes, u8(0))) catch e {
    if e.reason is not :too_large { fail io.error(scratch, e.reason) }
  }
}

fn extension_of(format_name: Str, tools: Drawer) -> Text {
  format = tools.format(format_name) else panic("the drawer declares each converter's formats")
  format.file_extension()
}
