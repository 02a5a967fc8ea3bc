// Why the request that `convert` plans with allows just the routes that no failure has ruled out.
part of conversion

spec fn asks_the_same(remaining: Request, request: Request) -> Bool {
  remaining.from == request.from
    and remaining.to == request.to
    and remaining.keep == request.keep
    and remaining.without == request.without
}

// Whether its dead ends, and the converters that it has given up, are those of the attempts so far.
spec fn records_failures(remaining: Request) -> Bool {
  every chain: [Converter] {
    has_failed(chain) == any dead_end in remaining.dead_ends { dead_end == chain }
  }
    and every name: Text {
      failure_count(remaining.dead_ends, name) == failures_of(name)
    }
    and every name: Text { remaining.given_up.has(name) == is_given_up(name) }
}

// Whether `stricter` differs from `request` by just this breakdown.
spec fn rules_out(stricter: Request, request: Request, breakdown: Breakdown) -> Bool {
  asks_the_same(stricter, request)
    and stricter.dead_ends == request.dead_ends + [failed_chain(breakdown)]
    and every name: Text {
      failure_count(stricter.dead_ends, name)
        == failure_count(request.dead_ends, name) + Int(name == breakdown.converter.name)
    }
    and every name: Text {
      stricter.given_up.has(name)
        == (request.given_up.has(name)
          or (name == breakdown.converter.name
            and (is_hopeless(breakdown) or failure_count(stricter.dead_ends, name) >= 3)))
    }
}
