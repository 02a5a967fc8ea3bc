// Tries one route. This is the only module that can make a Product, and only those are delivered.
import exec
import file_changes
import io
import ./drawer { Converter, Drawer }
import ./endings { Blame, Ending }
import ./inspection { Flaw, Inspector }
import ./legs
import ./original { Original }
import ./pipeline { Conditions }
import ./routes { Route }
import ./stages { StageReport }

// The output of a chain in which every stage went well.
pub type Product {
  pub readonly output: io.File,
  pub readonly route: Route,
  stage_endings: List<Ending>,
}
  claim @stage_endings.size == @route.size
  claim every ending in @stage_endings { endings.went_well(ending) }

pub data Breakdown {
  earlier: Route,  // The converters that came before it.
  converter: Converter,
  status: exec.ExitStatus,
  fault: Text,
  last_words: Text,
}

pub type Outcome = finished(Product) | broke_down(Breakdown)

// The file needs no converter, but isn't what its format says.
pub data BadOriginal { flaw: Flaw }

spec fn is_first_to_fail(breakdown: Breakdown, route: [Converter], reports: [StageReport]) -> Bool {
  stage = breakdown.earlier.size
  stage < reports.size <= route.size
    and breakdown.earlier == route[..stage]
    and breakdown.converter == route[stage]
    and breakdown.status == reports[stage].ending.status
    and not endings.went_well(reports[stage].ending)
    and every earlier in 0..stage { endings.went_well(reports[earlier].ending) }
}

// The output goes to a file in `scratch` that has no name, so that nothing of a failed chain is
// left behind, even after a kill.
pub fn run(
  route: [Converter],
  document: Original,
  tools: Drawer,
  scratch: Path,
  conditions: Conditions,
) -> Outcome {
  claim if succeeds and result is :finished(product) { product.route == route }

  // A product is what this route wrote from this document, and has the pipeline's own records.
  claim legs.run.calls.size <= 1
  claim if succeeds and result is :finished(product) {
    any legs.run(chain, source, _, _, output, _) returned reports {
      chain == route
        and identical(source.path, document.path)
        and identical(output, product.output)
        and product.stage_endings == reports.map(report => report.ending)
    }
  }

  // The converter that's named is the first that didn't go well.
  claim if succeeds and result is :broke_down(breakdown) {
    any legs.run(chain) returned reports {
      chain == route and is_first_to_fail(breakdown, route, reports)
    }
  }

  // A breakdown is made just once, and only to be returned.
  claim if succeeds {
    match result {
      :broke_down(breakdown) =>
        breakdown_of.calls.size == 1 and breakdown_of.calls[0].result == breakdown
      :finished(_) => breakdown_of never called
    }
  }

  // There's no verdict until the document is known not to have changed meanwhile.
  claim if succeeds {
    after legs.run returned _ { Original.check_unchanged returned _ }
  }

  claim if succeeds and route.is_empty() { copy_checked returned _ }

  output = file_changes.create_unnamed(scratch)
  if route.is_empty() { copy_checked(document, tools, output) }
  reports = legs.run(route, document, tools, scratch, output, conditions)
  document.check_unchanged()

  stage_endings = reports.map(report => report.ending)
  blame =
    endings.blame(stage_endings) else return :finished(Product { output, route, stage_endings })
  :broke_down(breakdown_of(route, reports, blame))
}

fn breakdown_of(route: [Converter], reports: [StageReport], blame: Blame) -> Breakdown {
  Breakdown {
    earlier: route[..blame.stage],
    converter: route[blame.stage],
    status: reports[blame.stage].ending.status,
    fault: blame.fault,
    last_words: reports[blame.stage].last_words,
  }
}

fn copy_checked(document: Original, tools: Drawer, output: io.File) {
  // Each chunk is checked before it's written, and so is the end of the document.
  claim before io.File.add(_, chunk) { last Inspector.add(_, chunk) returned none }
  claim if succeeds { last Inspector.flaw_at_end returned none }

  var inspector = Inspector(tools.format(document.format) else panic("its format is declared"))
  document.open().read_with(chunk => {
    if inspector.add(chunk) is some(flaw) { fail BadOriginal { flaw } }
    output.add(chunk)
  })

  if inspector.flaw_at_end() is some(flaw) { fail BadOriginal { flaw } }
}
