// Tries routes for one document, from the cheapest on, until one of them works.
import io
import ./attempt { Breakdown }
import ./delivery
import ./drawer { Drawer }
import ./original { Original }
import ./pipeline { Conditions }
import ./routes { Request }
import ./wording

// The request leaves out the converters that failed, too.
pub data NoRoute { request: Request }

// Returns the path of the result, and its note.
pub fn convert(
  document: Original,
  request: Request,
  tools: Drawer,
  into: Path,
  conditions: Conditions,
  on_breakdown: fn(Breakdown),
) -> (Text, Text) {
  // No converter is run that loses something required, however many have failed before it.
  claim before attempt.run(route, _, _, _, _) {
    every link in route {
      every feature in link.loses { not request.keep.has(feature) }
    }
  }

  // The first route to be tried costs no more than any other that the request allows.
  claim before attempt.run(route, _, _, _, _) {
    attempt.run.calls.size > 0 or routes.is_cheapest(route, tools.converters, request)
  }

  folder = io.Folder.open_or_create(into)
  name = "{document.base_name()}.{request.to}"
  delivery.check_name_is_free(folder, name)  // This saves waiting for a result that can't be kept.

  // Each breakdown takes a converter out of play, so the routes run out in the end.
  var remaining = request, breakdowns = List<Breakdown>()
  loop {
    route = routes.cheapest(tools.converters, remaining) else fail NoRoute { request: remaining }
    match attempt.run(route, document, tools, into, conditions) {
      :finished(product) => {
        note = wording.note(document.name, request, product.route, breakdowns)
        delivery.deliver(folder, name, product, note)
        return (folder.name_of(name), note)
      }
      :broke_down(breakdown) => {
        on_breakdown(breakdown)
        remaining.without.push(breakdown.converter)
        breakdowns.push(breakdown)
      }
    }
  }
}
