// Tries routes for one document, from the cheapest on, until one of them works.
import io
import ./attempt { Breakdown }
import ./delivery
import ./drawer { Converter, Drawer }
import ./original { Original }
import ./pipeline { Conditions }
import ./routes { Request }
import ./wording

// The request leaves out the converters that failed, too.
pub data NoRoute { request: Request }

// Whether this converter has been blamed for the breakdown of an attempt so far.
spec fn has_failed(name: Text) -> Bool {
  any attempt.run returned :broke_down(breakdown) { breakdown.converter.name == name }
}

// Whether the request allows this route, and none of its converters has failed so far.
spec fn is_left(route: [Converter], converters: [Converter], request: Request) -> Bool {
  routes.leads_to(request.to, route, converters, request)
    and every link in route { not has_failed(link.name) }
}

// Returns the path of the result, and its note.
pub fn convert(
  document: Original,
  request: Request,
  tools: Drawer,
  into: Path,
  conditions: Conditions,
  on_breakdown: fn(Breakdown),
) -> (Text, Text) {
  // No converter is run that loses something required, however many have failed before it.
  claim before attempt.run(route, _, _, _, _) {
    every link in route {
      every feature in link.loses { not request.keep.has(feature) }
    }
  }

  // Each route that's tried is one of those that are left, and no other of them costs less.
  claim before attempt.run(route, _, _, _, _) { is_left(route, tools.converters, request) }
  claim before attempt.run(route, _, _, _, _) {
    every other: [Converter] {
      if is_left(other, tools.converters, request) {
        routes.declared_cost(route) <= routes.declared_cost(other)
      }
    }
  }

  // A breakdown is only the end if no route is left, and only then does it say so.
  claim after attempt.run returned :broke_down(_) { attempt.run called or fails NoRoute(_) }
  claim if fails NoRoute(_) {
    every other: [Converter] { not is_left(other, tools.converters, request) }
  }

  // The note begins with the summary of the route that made the result.
  claim before delivery.deliver(_, _, product, note) {
    wording.route_summary(document.name, request, product.route).bytes.is_prefix_of(note)
  }

  claim if succeeds { delivery.deliver(note: result.1) returned _ }

  folder = io.Folder.open_or_create(into)
  name = "{document.base_name()}.{request.to}"

  // This saves waiting for a result that can't be kept.
  _ = delivery.check_name_is_free(folder, name)

  // Each breakdown takes a converter out of play, so the routes run out in the end.
  var remaining = request, breakdowns = List<Breakdown>()
  loop {
    invariant every converter: Text {
      remaining.without.has(converter) == (request.without.has(converter) or has_failed(converter))
    }

    prove every other: [Converter] {
      is_left(other, tools.converters, request)
        == routes.leads_to(request.to, other, tools.converters, remaining)
    } by {
      routes.ruling_out(request.to, other, tools.converters, request, remaining)
    }

    route = routes.cheapest(tools.converters, remaining) else fail NoRoute { request: remaining }
    match attempt.run(route, document, tools, into, conditions) {
      :finished(product) => {
        note = wording.note(document.name, request, product.route, breakdowns)
        delivery.deliver(folder, name, product, note)
        return (folder.name_of(name), note)
      }
      :broke_down(breakdown) => {
        on_breakdown(breakdown)
        remaining.without.push(breakdown.converter.name)
        breakdowns.push(breakdown)
      }
    }
  }
}
