// Finds the cheapest chain of converters from one format to another.
part proofs/routes

import ./drawer { Converter }

// The converters in the order that they run. It's empty if the file needs no converting.
pub type Route = List<Converter>

pub data Request {
  from: Text,
  to: Text,
  keep: List<Text> = [],     // The features that the user requires.
  without: List<Text> = [],  // The converters that the user has left out.

  // What failures on this file have ruled out.
  dead_ends: List<Route> = [],  // No route may begin with one of these.
  given_up: List<Text> = [],    // No route may have one of these converters.
}

// Whether `route` is a chain of these converters that leads from the request's format to `end`,
// passes through no format twice, loses nothing that's required, and isn't ruled out.
pub spec fn leads_to(
  end: Text,
  route: [Converter],
  converters: [Converter],
  request: Request,
) -> Bool {
  claim if result {
    every link in route {
      every feature in link.loses { not request.keep.has(feature) }
    }
  }

  last = route.last() else return end == request.from
  earlier = route[..route.size - 1]
  last.to == end
    and converters.has(last)
    and may_follow(last, earlier, request)
    and leads_to(last.from, earlier, converters, request)
}

spec fn may_follow(link: Converter, earlier: [Converter], request: Request) -> Bool {
  not request.without.has(link.name)
    and not request.given_up.has(link.name)
    and every feature in request.keep { not link.loses.has(feature) }
    and link.to != request.from
    and every other in earlier { other.to != link.to }
    and every dead_end in request.dead_ends { dead_end != earlier + [link] }
}

pub spec fn declared_cost(route: [Converter]) -> Int { route.sum(link => Int(link.cost)) }

pub fn cost(route: [Converter]) -> Int {
  claim result == declared_cost(route)

  route.sum(link => Int(link.cost))
}

// Everything that the route loses, each once, in the order that it's lost.
pub fn losses(route: [Converter]) -> List<Text> {
  claim every link in route {
    every feature in link.loses { result.has(feature) }
  }

  claim every feature in result {
    any link in route { link.loses.has(feature) }
  }

  var lost = List<Text>()
  for link in route {
    for feature in link.loses { lost.push_unique(feature) }
  }

  lost
}

fn Request.allows(self, converter: Converter) -> Bool {
  not @without.has(converter.name)
    and not @given_up.has(converter.name)
    and not @keep.any(feature => converter.loses.has(feature))
}

// Lower is better. At the same cost, fewer losses win, and then fewer converters.
type Rank { cost: Int = 0, loss_count: Int = 0, length: Int = 0 }

Rank is Ordered

fn Rank.after(self, link: Converter) -> Rank {
  Rank { cost: @cost + link.cost, loss_count: @loss_count + link.loses.size, length: @length + 1 }
}

type Candidate {
  route: Route = [],
  rank: Rank = Rank {},
  stem: Route = [],  // As much of its beginning as it shares with a dead end.
  round: Int = 0,    // The round of the search that found it.
}

// The best known routes to each format, in the order that they were found. A dearer route may be
// able to go on where a cheaper one can't, so each stem has a best of its own.
type Best = Map<Text, List<Candidate>>

// Returns the cheapest route that the request allows, or none if there isn't one.
pub fn cheapest(converters: [Converter], request: Request) -> Route? {
  claim if result is some(route) { leads_to(request.to, route, converters, request) }
  claim if result is some(route) {
    every link in route {
      every feature in link.loses { not request.keep.has(feature) }
    }
  }

  claim every other: [Converter] {
    if leads_to(request.to, other, converters, request) {
      result is some(route) and declared_cost(route) <= declared_cost(other)
    }
  }

  // Bellman-Ford: extend the best known routes to each format, until nothing improves.
  var best: Best = Map(), round = 1
  best[request.from] = [Candidate {}]
  while improve(edit best, converters, request, round) { round += 1 }

  prove every other: [Converter] {
    if leads_to(request.to, other, converters, request) {
      covers(best, request.to, stem_of(other, request), declared_cost(other))
    }
  } by {
    no_route_is_cheaper(request.to, other, best, converters, request)
  }

  routes_to(best, request.to).min_by(known => known.rank)?.route
}

fn routes_to(best: Best, format: Text) -> [Candidate] { best.get(format) else [] }

// Tries each converter on the end of the best routes to its input. Returns whether any did better.
fn improve(edit best: Best, converters: [Converter], request: Request, round: Int) -> Bool {
  proved require round > 0 and is_sound(best, converters, request) and predates(best, round)
  proved require are_tried(converters, round - 1, best, request)
  claim is_sound(best, converters, request) and predates(best, round + 1)
  claim are_tried(converters, round, best, request) and (result or predates(best, round))

  var has_improved = false
  for index, link in converters {
    invariant is_sound(best, converters, request) and predates(best, round + 1)
    invariant are_tried(converters, round - 1, best, request)

    // The converters so far have also been tried on the routes from the last round.
    invariant are_tried(converters[..index], round, best, request)

    spec before = best
    shortcuts = find_shortcuts(best, link, request, round)
    if shortcuts.is_empty() { continue }

    adopt(edit best, link.to, shortcuts)
    proof stays_sound(best, before, link.to, shortcuts, converters, request)
    proof stay_tried(converters, round - 1, best, before, link.to, shortcuts, request)
    proof stay_tried(converters[..index], round, best, before, link.to, shortcuts, request)
    proof is_now_tried(link, round, best, before, shortcuts, request)
    has_improved = true
  }

  has_improved
}

fn find_shortcuts(best: Best, link: Converter, request: Request, round: Int) -> List<Candidate> {
  proved require round > 0 and are_tried([link], round - 1, best, request)
  proved require every start in routes_to(best, link.from) {
    is_accurate(start, request)
      and is_backed(start, best)
      and ends_in(start.route, link.from, request)
  }

  claim every found in result {
    found.round == round
      and is_backed(found, best)
      and any start in routes_to(best, link.from) { is_extension(found, start, link, request) }
  }

  claim every start in routes_to(best, link.from) {
    is_no_shortcut(link, start, best, request)
      or any found in result { is_extension(found, start, link, request) }
  }

  routes_to(best, link.from).filter_map(start => {
    if start.round < round - 1 { return none }  // Every converter has been tried on it already.
    start.shortcut(link, best, request, round)
  })
}

// Returns this route with `link` on its end, unless that's ruled out or a known one is as good.
fn Candidate.shortcut(
  self,
  link: Converter,
  best: Best,
  request: Request,
  round: Int,
) -> Candidate? {
  proved require is_accurate(self, request) and ends_in(@route, link.from, request)
  proved require is_backed(self, best) and routes_to(best, link.from).has(self)
  claim result is not none or is_no_shortcut(link, self, best, request)
  claim if result is some(found) {
    found.round == round and is_extension(found, self, link, request) and is_backed(found, best)
  }

  is_loop = link.to == request.from or @route.any(earlier => earlier.to == link.to)
  if is_loop or not request.allows(link) { return none }

  size = @route.size
  is_stem = request.dead_ends.any(dead_end => {
    size < dead_end.size and dead_end[size] == link and dead_end[..size] == @route
  })

  stem = if is_stem { @route + [link] } else { @stem }
  if is_stem and request.dead_ends.has(stem) { return none }

  rank = @rank.after(link)
  is_beaten = routes_to(best, link.to).any(known => known.rank <= rank and known.stem == stem)
  if is_beaten { none } else { Candidate { route: @route + [link], rank, stem, round } }
}

// Adds these routes to `end`, in place of the ones that they beat.
fn adopt(edit best: Best, end: Text, shortcuts: [Candidate]) {
  claim covers_all(best, old best) and has_only(best, old best, end, shortcuts)
  claim every found in shortcuts { covers(best, end, found.stem, found.rank.cost) }

  for found in shortcuts {
    edit rivals = best.get_or_insert(end, [])
    rivals.retain(known => known.rank < found.rank or known.stem != found.stem)
    rivals.push(found)
  }
}
