// Finds the cheapest chain of converters from one format to another.
import ./drawer { Converter }

// The converters in the order that they run. It's empty if the file needs no converting.
pub type Route = List<Converter>

pub data Request {
  from: Text,
  to: Text,
  keep: List<Text> = [],     // The features that the user requires.
  without: List<Text> = [],  // The converters that have failed, or that the user has ruled out.
}

// Whether `route` is a chain of these converters that leads from the request's format to `end`,
// loses nothing that's required, and has no converter that's ruled out.
pub spec fn leads_to(
  end: Text,
  route: [Converter],
  converters: [Converter],
  request: Request,
) -> Bool {
  claim if result {
    every link in route {
      every feature in link.loses { not request.keep.has(feature) }
    }
  }

  last = route.last() else return end == request.from
  last.to == end
    and converters.has(last)
    and not request.without.has(last.name)
    and every feature in request.keep { not last.loses.has(feature) }
    and leads_to(last.from, route[..route.size - 1], converters, request)
}

// Ruling out more converters takes away the routes that have one of them, and no others.
pub proof fn ruling_out(
  end: Text,
  route: [Converter],
  converters: [Converter],
  request: Request,
  stricter: Request,
) {
  require stricter.from == request.from and stricter.keep == request.keep
  require every name in request.without { stricter.without.has(name) }
  claim leads_to(end, route, converters, stricter)
    == (leads_to(end, route, converters, request)
      and every link in route { not stricter.without.has(link.name) })
  claim if leads_to(end, route, converters, request) {
    every link in route { not request.without.has(link.name) }
  }

  if route.last() is some(last) {
    ruling_out(last.from, route[..route.size - 1], converters, request, stricter)
  }
}

pub spec fn declared_cost(route: [Converter]) -> Int { route.sum(link => Int(link.cost)) }

pub fn cost(route: [Converter]) -> Int {
  claim result == declared_cost(route)

  route.sum(link => Int(link.cost))
}

// Everything that the route loses, each once, in the order that it's lost.
pub fn losses(route: [Converter]) -> List<Text> {
  claim every link in route {
    every feature in link.loses { result.has(feature) }
  }

  claim every feature in result {
    any link in route { link.loses.has(feature) }
  }

  var lost = List<Text>()
  for link in route {
    for feature in link.loses { lost.push_unique(feature) }
  }

  lost
}

fn Request.allows(self, converter: Converter) -> Bool {
  not @without.has(converter.name) and not @keep.any(feature => converter.loses.has(feature))
}

// Lower is better. At the same cost, fewer losses win, and then fewer converters.
type Rank { cost: Int = 0, loss_count: Int = 0, length: Int = 0 }

Rank is Ordered

fn Rank.after(self, link: Converter) -> Rank {
  Rank { cost: @cost + link.cost, loss_count: @loss_count + link.loses.size, length: @length + 1 }
}

type Candidate { route: Route = [], rank: Rank = Rank {} }

// Returns the cheapest route that the request allows, or none if there isn't one.
pub fn cheapest(converters: [Converter], request: Request) -> Route? {
  claim if result is some(route) { leads_to(request.to, route, converters, request) }
  claim if result is some(route) {
    every link in route {
      every feature in link.loses { not request.keep.has(feature) }
    }
  }

  claim every other: [Converter] {
    if leads_to(request.to, other, converters, request) {
      result is some(route) and declared_cost(route) <= declared_cost(other)
    }
  }

  // Bellman-Ford: extend the best known route to each format, until nothing improves.
  var best = Map<Text, Candidate>()
  best[request.from] = Candidate {}
  while improve(edit best, converters, request) {}

  prove every other: [Converter] {
    if leads_to(request.to, other, converters, request) {
      best.get(request.to) is some(known) and known.rank.cost <= declared_cost(other)
    }
  } by {
    no_route_is_cheaper(request.to, other, best, converters, request)
  }

  best.get(request.to)?.route
}

// Tries each converter on the end of the best route to its input. Returns whether any did better.
fn improve(edit best: Map<Text, Candidate>, converters: [Converter], request: Request) -> Bool {
  proved require is_sound(best, converters, request)
  claim is_sound(best, converters, request)
  claim result or every link in converters { is_no_shortcut(link, best, request) }

  var has_improved = false
  for link in converters {
    invariant is_sound(best, converters, request)

    start = best.get(link.from) else continue
    rank = start.rank.after(link)
    if best.get(link.to) is some(known) and known.rank <= rank { continue }
    if not request.allows(link) { continue }

    best[link.to] = Candidate { route: start.route + [link], rank }
    has_improved = true
  }

  has_improved
}

// Each candidate is a real route with its true cost, and it's free to stay at the start.
spec fn is_sound(best: Map<Text, Candidate>, converters: [Converter], request: Request) -> Bool {
  best.get(request.from) is some(start) and start.rank.cost <= 0 and every end, known in best {
    leads_to(end, known.route, converters, request)
      and known.rank.cost == declared_cost(known.route)
  }
}

spec fn is_no_shortcut(link: Converter, best: Map<Text, Candidate>, request: Request) -> Bool {
  if request.allows(link) and best.get(link.from) is some(start) {
    best.get(link.to) is some(known) and known.rank.cost <= start.rank.cost + link.cost
  } else {
    true
  }
}

// If no single converter is a shortcut, then no chain of them is.
proof fn no_route_is_cheaper(
  end: Text,
  route: [Converter],
  best: Map<Text, Candidate>,
  converters: [Converter],
  request: Request,
) {
  require is_sound(best, converters, request)
  require every link in converters { is_no_shortcut(link, best, request) }
  claim if leads_to(end, route, converters, request) {
    best.get(end) is some(known) and known.rank.cost <= declared_cost(route)
  }

  if route.last() is some(last) {
    no_route_is_cheaper(last.from, route[..route.size - 1], best, converters, request)
  }
}
