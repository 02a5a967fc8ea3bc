// Runs a route one leg at a time. A leg is a stretch of converters that are joined by pipes, so a
// new one begins wherever the document has to pass through a file.
import file_changes
import io
import ./drawer { Converter, Drawer }
import ./endings { Ending }
import ./original { Original }
import ./pipeline { Conditions }
import ./stages { StageReport }
import ./wiring { Wiring }
import ./working_folder { WorkingFolder }

// A disk that has refused a write may still have a few blocks free.
const probe_bytes = 64 << 10

// What the pipeline has said of each stage, in all the legs so far.
spec fn reports_so_far() -> [StageReport] {
  run_leg.calls.flat_map(call => if call.result is some(reports) { reports } else { [] })
}

spec fn all_went_well(reports: [StageReport]) -> Bool {
  every report in reports { endings.went_well(report.ending) }
}

// Adds the last stage's output to `output`, and reports on each stage up to the end of the first
// leg in which one failed. Between legs, the document waits in a file in `scratch` that has no
// name.
pub fn run(
  route: [Converter],
  document: Original,
  tools: Drawer,
  scratch: Path,
  output: io.File,
  conditions: Conditions,
) -> List<StageReport> {
  claim if succeeds { result == reports_so_far() and result.size <= route.size }

  // Each leg is the next part of the route, and starts only if every stage before it went well.
  claim before run_leg(leg, _, _, _, _, _, _) {
    done = reports_so_far().size
    all_went_well(reports_so_far()) and done <= route.size and leg.is_prefix_of(route[done..])
  }

  // The first leg is given the document, and each other one what the last leg wrote.
  claim before run_leg(_, source, input, _, _, _, _) {
    identical(source.path, document.path) and match input {
      some(file) => last run_leg(output: written) returned _ and identical(written, file)
      none => run_leg never called
    }
  }

  // If all went well, the whole route has run, and its last leg wrote the output.
  claim if succeeds and all_went_well(result) {
    result.size == route.size
      and last run_leg(output: written) returned _
      and identical(written, output)
  }

  var reports = List<StageReport>(), so_far: io.File? = none
  loop {
    invariant reports == reports_so_far() and all_went_well(reports) and reports.size <= route.size

    leg = first_leg(route[reports.size..])
    if reports.size + leg.size == route.size {
      return reports + run_leg(leg, document, so_far, tools, scratch, output, conditions)
    }

    leg_output = file_changes.create_unnamed(scratch)
    reports += run_leg(leg, document, so_far, tools, scratch, leg_output, conditions)
    if reports.any(report => report.ending.fault() is not none) { return reports }
    so_far = leg_output
  }
}

fn first_leg(route: [Converter]) -> [Converter] {
  claim pipeline.is_leg(result) and result.is_prefix_of(route)

  for index in 1..route.size {
    if route[index - 1].writes_file() or route[index].reads_file() { return route[..index] }
  }

  route
}

// Its input is the output of the legs so far, or the document if it's the first.
fn run_leg(
  leg: [Converter],
  document: Original,
  so_far: io.File?,
  tools: Drawer,
  scratch: Path,
  output: io.File,
  conditions: Conditions,
) -> List<StageReport> {
  proved require pipeline.is_leg(leg)
  claim pipeline.run.calls.size <= 1
  claim if succeeds {
    result.size == leg.size and any pipeline.run(chain, _, _, written, _) returned reports {
      chain == leg and identical(written, output) and reports == result
    }
  }

  // An input file is a copy of the leg's input, and no converter starts until it's complete. If
  // it's a copy of the document, that's then known not to have changed.
  claim before WorkingFolder.write_input(_, source) {
    match so_far {
      some(file) => identical(source, file)
      none => any io.open(path) returned file {
        identical(path, document.path) and identical(source, file)
      }
    }
  }

  claim before pipeline.run(_, _, wiring, _, _) {
    match wiring {
      :pipes_only(source) | :from_document(source, _) => so_far is none
        and not leg.any(link => link.reads_file())
        and identical(source, document.path)
      :from_copy(work) => any WorkingFolder.write_input(filled, _) returned _ {
        filled.paths == work.paths
      }
        and (so_far is not none
          or after WorkingFolder.write_input returned _ { Original.check_unchanged returned _ })
    }
  }

  // However the leg ends, its working folder is removed, and it fails if that does.
  claim after working_folder.create returned _ { WorkingFolder.remove called }
  claim if succeeds { WorkingFolder.remove never failed }

  if so_far is none and not leg.any(link => link.uses_files()) {
    return pipeline.run(leg, tools, :pipes_only(document.path), output, conditions)
  }

  work = working_folder.create(
    scratch,
    extension_of(leg[0].from, tools),
    extension_of(leg[leg.size - 1].to, tools),
  )

  reports = {
    wiring: Wiring = if so_far is none and not leg[0].reads_file() {
      :from_document(document.path, work)
    } else {
      copy_input(document, so_far, work)
      :from_copy(work)
    }

    stage_reports = pipeline.run(leg, tools, wiring, output, conditions)
    if leg[leg.size - 1].writes_file()
        and may_have_lacked_room(stage_reports[leg.size - 1].ending) {
      check_for_room(scratch)
    }

    stage_reports
  } catch e {
    work.remove()
    fail e
  }

  work.remove()
  reports
}

fn copy_input(document: Original, so_far: io.File?, work: WorkingFolder) {
  if so_far is some(file) { return work.write_input(file) }

  work.write_input(document.open())
  document.check_unchanged()  // Or the copy may be torn.
}

// Even an exit with 0 and no file may be how a converter meets a full disk.
fn may_have_lacked_room(ending: Ending) -> Bool {
  ending.fault() is not none and not ending.is_over_limit()
}

// A full disk is no reason to settle for a lossier route. A write finds a full quota too.
fn check_for_room(scratch: Path) {
  file_changes.create_unnamed(scratch).add(List.filled(probe_bytes, u8(0))) catch e {
    if e.reason is not :too_large { fail io.error(scratch, e.reason) }
  }
}

fn extension_of(format_name: Str, tools: Drawer) -> Text {
  format = tools.format(format_name) else panic("the drawer declares each converter's formats")
  format.file_extension()
}
