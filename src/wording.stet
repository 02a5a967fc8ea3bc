// What the user reads about a converter that failed, or a file that has no route.
import printf
import ./attempt { Breakdown }
import ./drawer { Converter }
import ./routes { Request }

pub fn describe(breakdown: Breakdown) -> Text {
  earlier = breakdown.earlier.map(link => link.name)
  after = if earlier.is_empty() { "" } else { " after {earlier.join(", ")}" }
  text = "{breakdown.converter.name} failed{after}: {breakdown.fault}"
  if breakdown.last_words.is_empty() { return text }

  "{text}, and said: {printf.replace_control_chars(breakdown.last_words)}"
}

// Explains a request that has no route, and says so if requiring less would give it one.
pub fn why_no_route(converters: [Converter], request: Request) -> Text {
  var failed = List<Text>()
  for dead_end in request.dead_ends {
    if dead_end.last() is some(link) { failed.push_unique(link.name) }
  }

  named = request.without + failed  // Each that failed is named, whether or not it was given up.
  var text = "no route from {request.from} to {request.to}"
  if not named.is_empty() { text += " without {named.join(", ")}" }

  if routes.cheapest(converters, Request { ..request, keep: [] }) is some(route) {
    in_the_way = routes.losses(route).filter(feature => request.keep.has(feature))
    text += " keeps all that you require (the cheapest would lose {in_the_way.join(", ")})"
  }

  text
}
