// Tries routes for one document, from the cheapest on, until one of them works.
part proofs/conversion

import io
import ./attempt { Breakdown }
import ./delivery
import ./drawer { Converter, Drawer }
import ./notes
import ./original { Original }
import ./pipeline { Conditions }
import ./routes { Request, Route }

// The request has what the failures ruled out, too.
pub data NoRoute { request: Request }

const max_failures = 3  // Of one converter, on one file.

// How often this converter has been blamed so far. A claim can't count the outcomes of attempts,
// which may hold a file, so this counts the breakdowns that were made for them.
spec fn failures_of(name: Text) -> Int {
  attempt.breakdown_of.calls.count(
    call => call.result is some(made) and made.converter.name == name
  )
}

// Whether the converter couldn't start or ran out of time, which no other input is likely to mend.
spec fn is_hopeless(breakdown: Breakdown) -> Bool {
  breakdown.status is :not_runnable | :failed(_) | :timed_out
}

// The route as far as the converter that failed.
spec fn failed_chain(breakdown: Breakdown) -> [Converter] {
  breakdown.earlier + [breakdown.converter]
}

// Whether it has failed three times so far, or hopelessly.
spec fn is_given_up(name: Text) -> Bool {
  failures_of(name) >= 3 or any attempt.run returned :broke_down(breakdown) {
    breakdown.converter.name == name and is_hopeless(breakdown)
  }
}

// Whether an attempt so far began with just these converters, and broke down at the last of them.
spec fn has_failed(chain: [Converter]) -> Bool {
  any attempt.run returned :broke_down(breakdown) { failed_chain(breakdown) == chain }
}

// Whether the request allows this route, and no failure so far has ruled it out.
spec fn is_left(route: [Converter], converters: [Converter], request: Request) -> Bool {
  routes.leads_to(request.to, route, converters, request)
    and every link in route { not is_given_up(link.name) }
    and every size in 1..=route.size { not has_failed(route[..size]) }
}

// The cause may be an earlier converter's output that passed its check, so the one that failed
// usually gets another try behind others.
fn rule_out(edit request: Request, breakdown: Breakdown) {
  claim rules_out(request, old request, breakdown)

  name = breakdown.converter.name
  dead_end = breakdown.earlier + [breakdown.converter]
  request.dead_ends.push(dead_end)
  if breakdown.status is :not_runnable | :failed(_) | :timed_out
      or failure_count(request.dead_ends, name) >= max_failures {
    request.given_up.push(name)
  }
}

fn failure_count(dead_ends: [Route], name: Text) -> Int {
  dead_ends.count(dead_end => dead_end.last() is some(link) and link.name == name)
}

// Returns the path of the result, and its note.
pub fn convert(
  document: Original,
  request: Request,
  tools: Drawer,
  into: Path,
  conditions: Conditions,
  on_breakdown: fn(Breakdown),
) -> (Text, Text) {
  proved require request.dead_ends.is_empty() and request.given_up.is_empty()

  // No converter is run that loses something required, however many have failed before it.
  claim before attempt.run(route, _, _, _, _) {
    every link in route {
      every feature in link.loses { not request.keep.has(feature) }
    }
  }

  // Each route that's tried is one of those that are left, and no other of them costs less.
  claim before attempt.run(route, _, _, _, _) { is_left(route, tools.converters, request) }
  claim before attempt.run(route, _, _, _, _) {
    every other: [Converter] {
      if is_left(other, tools.converters, request) {
        routes.declared_cost(route) <= routes.declared_cost(other)
      }
    }
  }

  // A breakdown is only the end if no route is left, and only then does it say so.
  claim after attempt.run returned :broke_down(_) { attempt.run called or fails NoRoute(_) }
  claim if fails NoRoute(_) {
    every other: [Converter] { not is_left(other, tools.converters, request) }
  }

  // The note begins with the summary of the route that made the result.
  claim before delivery.deliver(_, _, product, note, _, _) {
    notes.route_summary(document.name, request, product.route).bytes.is_prefix_of(note)
  }

  // It's saved with this document's fingerprint, which is taken before any converter reads it.
  claim before Original.fingerprint(source) {
    identical(source, document) and attempt.run never called
  }

  claim before delivery.deliver(_, _, _, _, fingerprint, _) {
    any Original.fingerprint returned taken { taken == fingerprint }
  }

  claim before delivery.deliver(_, _, _, _, _, document_mode) { document_mode == document.mode }
  claim if succeeds { delivery.deliver(note: result.1) returned _ }

  folder = io.Folder.open_or_create(into)
  name = document.result_name(request.to)

  // This saves waiting for a result that can't be kept.
  _ = delivery.check_name_is_free(folder, name)

  // Each attempt ends by checking that the document is still the one that this was taken from.
  fingerprint = document.fingerprint()

  // A converter can only fail so often, so the routes run out in the end.
  var remaining = request, breakdowns = List<Breakdown>()
  loop {
    invariant asks_the_same(remaining, request) and records_failures(remaining)

    proof routes.ruling_out_all(tools.converters, request, remaining)
    route = routes.cheapest(tools.converters, remaining) else fail NoRoute { request: remaining }
    match attempt.run(route, document, tools, into, conditions) {
      :finished(product) => {
        note = notes.compose(document.name, request, product.route, breakdowns)
        delivery.deliver(folder, name, product, note, fingerprint, document.mode)
        return (folder.name_of(name), note)
      }
      :broke_down(breakdown) => {
        on_breakdown(breakdown)
        rule_out(edit remaining, breakdown)
        breakdowns.push(breakdown)
      }
    }
  }
}
