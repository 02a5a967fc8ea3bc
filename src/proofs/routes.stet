// Why the search finds the cheapest route, and what ruling out more does to the routes that are
// left.
part of routes

// A stricter request takes away the routes that have a converter that it has given up, or that
// begin with one of its dead ends, and no others.
pub proof fn ruling_out(
  end: Text,
  route: [Converter],
  converters: [Converter],
  request: Request,
  stricter: Request,
) {
  require stricter.from == request.from
    and stricter.keep == request.keep
    and stricter.without == request.without
  require every name in request.given_up { stricter.given_up.has(name) }
  require every dead_end in request.dead_ends { stricter.dead_ends.has(dead_end) }
  claim leads_to(end, route, converters, stricter)
    == (leads_to(end, route, converters, request)
      and every link in route { not stricter.given_up.has(link.name) }
      and every dead_end in stricter.dead_ends {
        dead_end.size == 0 or not dead_end.is_prefix_of(route)
      })

  claim if leads_to(end, route, converters, request) {
    every link in route { not request.given_up.has(link.name) }
      and every dead_end in request.dead_ends {
        dead_end.size == 0 or not dead_end.is_prefix_of(route)
      }
  }

  if route.last() is some(last) {
    ruling_out(last.from, route[..route.size - 1], converters, request, stricter)
  }
}

// The same for every route at once, where nothing was ruled out before.
pub proof fn ruling_out_all(converters: [Converter], request: Request, stricter: Request) {
  require stricter.from == request.from
    and stricter.keep == request.keep
    and stricter.without == request.without
  require request.given_up.is_empty() and request.dead_ends.is_empty()
  claim every route: [Converter] {
    leads_to(request.to, route, converters, stricter)
      == (leads_to(request.to, route, converters, request)
        and every link in route { not stricter.given_up.has(link.name) }
        and every size in 1..=route.size {
          not any dead_end in stricter.dead_ends { dead_end == route[..size] }
        })
  } by {
    ruling_out(request.to, route, converters, request, stricter)
  }
}

spec fn stem_of(route: [Converter], request: Request) -> [Converter] {
  claim result.is_prefix_of(route)

  if route.size == 0 or any dead_end in request.dead_ends { route.is_prefix_of(dead_end) } {
    route
  } else {
    stem_of(route[..route.size - 1], request)
  }
}

spec fn ends_in(route: [Converter], end: Text, request: Request) -> Bool {
  if route.last() is some(last) { last.to == end } else { request.from == end }
}

// Whether its cost and its stem are those of its route.
spec fn is_accurate(known: Candidate, request: Request) -> Bool {
  known.rank.cost == declared_cost(known.route) and known.stem == stem_of(known.route, request)
}

spec fn is_real(known: Candidate, end: Text, converters: [Converter], request: Request) -> Bool {
  leads_to(end, known.route, converters, request) and is_accurate(known, request)
}

spec fn is_extension(
  found: Candidate,
  start: Candidate,
  link: Converter,
  request: Request,
) -> Bool {
  found.route == start.route + [link]
    and found.rank.cost == start.rank.cost + link.cost
    and may_follow(link, start.route, request)
    and is_accurate(found, request)
}

// Whether a route with this stem is known to reach `end` for no more than `price`.
spec fn covers(best: Best, end: Text, stem: [Converter], price: Int) -> Bool {
  any known in routes_to(best, end) { known.stem == stem and known.rank.cost <= price }
}

spec fn covers_all(best: Best, before: Best) -> Bool {
  every end, rivals in before {
    every known in rivals { covers(best, end, known.stem, known.rank.cost) }
  }
}

// Whether it has no routes but those that it had before, and these to `end`.
spec fn has_only(best: Best, before: Best, end: Text, added: [Candidate]) -> Bool {
  every format, rivals in best {
    every known in rivals {
      routes_to(before, format).has(known) or (format == end and added.has(known))
    }
  }
}

// Whether the formats that it passes after its stem are covered, so that it loses nothing by being
// unable to go back to them.
spec fn is_backed(known: Candidate, best: Best) -> Bool {
  every at in known.stem.size..known.route.size - 1 {
    covers(best, known.route[at].to, known.stem, known.rank.cost)
  }
}

// Each candidate is a real route with its true cost, and it's free to stay at the start.
spec fn is_sound(best: Best, converters: [Converter], request: Request) -> Bool {
  covers(best, request.from, [], 0) and every end, rivals in best {
    every known in rivals {
      is_real(known, end, converters, request) and is_backed(known, best)
    }
  }
}

spec fn predates(best: Best, round: Int) -> Bool {
  every _, rivals in best {
    every known in rivals { known.round < round }
  }
}

spec fn is_no_shortcut(link: Converter, start: Candidate, best: Best, request: Request) -> Bool {
  not may_follow(link, start.route, request)
    or covers(best, link.to, stem_of(start.route + [link], request), start.rank.cost + link.cost)
}

// Whether none of these converters is a shortcut from a route that was found before this round.
spec fn are_tried(links: [Converter], round: Int, best: Best, request: Request) -> Bool {
  every link in links {
    every start in routes_to(best, link.from) {
      start.round >= round or is_no_shortcut(link, start, best, request)
    }
  }
}

proof fn stays_sound(
  best: Best,
  before: Best,
  end: Text,
  added: [Candidate],
  converters: [Converter],
  request: Request,
) {
  require covers_all(best, before) and has_only(best, before, end, added)
  require is_sound(before, converters, request)
  require every found in added {
    is_real(found, end, converters, request) and is_backed(found, before)
  }

  claim is_sound(best, converters, request)
}

proof fn stay_tried(
  links: [Converter],
  round: Int,
  best: Best,
  before: Best,
  end: Text,
  added: [Candidate],
  request: Request,
) {
  require covers_all(best, before) and has_only(best, before, end, added)
  require are_tried(links, round, before, request) and every found in added { found.round >= round }
  claim are_tried(links, round, best, request)
}

proof fn is_now_tried(
  link: Converter,
  round: Int,
  best: Best,
  before: Best,
  added: [Candidate],
  request: Request,
) {
  require covers_all(best, before) and has_only(best, before, link.to, added)
  require every found in added {
    found.round == round and covers(best, link.to, found.stem, found.rank.cost)
  }

  require every start in routes_to(before, link.from) {
    is_no_shortcut(link, start, before, request)
      or any found in added { is_extension(found, start, link, request) }
  }

  claim are_tried([link], round, best, request)
}

// If no single converter is a shortcut, then no chain of them is.
proof fn no_route_is_cheaper(
  end: Text,
  route: [Converter],
  best: Best,
  converters: [Converter],
  request: Request,
) {
  require is_sound(best, converters, request)
  require every link in converters {
    every start in routes_to(best, link.from) { is_no_shortcut(link, start, best, request) }
  }

  claim if leads_to(end, route, converters, request) {
    covers(best, end, stem_of(route, request), declared_cost(route))
  }

  if route.last() is some(last) and leads_to(end, route, converters, request) {
    earlier = route[..route.size - 1]
    no_route_is_cheaper(last.from, earlier, best, converters, request)
    stand_in = routes_to(best, last.from).first_where(known => {
      known.stem == stem_of(earlier, request) and known.rank.cost <= declared_cost(earlier)
    })

    if stand_in is some(start) {
      same_stem(start.route, earlier, last, converters, request)
      prove is_no_shortcut(last, start, best, request)
      prove is_backed(start, best)
    }
  }
}

// If two routes to a format have the same stem, then one can go on as the other does, unless it has
// already been there since its stem.
proof fn same_stem(
  one: [Converter],
  other: [Converter],
  link: Converter,
  converters: [Converter],
  request: Request,
) {
  require leads_to(link.from, one, converters, request)
    and leads_to(link.to, other + [link], converters, request)
  require stem_of(one, request) == stem_of(other, request)
  claim stem_of(one + [link], request) == stem_of(other + [link], request)
  claim may_follow(link, one, request)
    or (stem_of(other + [link], request) == stem_of(one, request)
      and any at in stem_of(one, request).size..one.size - 1 { one[at].to == link.to })
}
