// What the user reads about a route.
import printf
import ./attempt { Breakdown }
import ./drawer { Converter }
import ./routes { Request }

fn list_or_nothing(names: [Text]) -> Text {
  if names.is_empty() { "nothing" } else { names.join(", ") }
}

pub spec fn loss_line(lost: [Text]) -> [u8] {
  "Lost: " + (if lost.is_empty() { "nothing" } else { lost.join(", ") }) + "\n"
}

pub fn file_line(file_name: Str) -> Text { "File: {printf.replace_control_chars(file_name)}\n" }

// A few lines that say what the route does to the file, and all that it loses.
pub fn route_summary(file_name: Str, request: Request, route: [Converter]) -> Text {
  claim result.bytes.contains(loss_line(routes.losses(route)))

  var text = file_line(file_name)
  text += "Route: {request.from} to {request.to}, at a cost of {routes.cost(route)}\n"
  for index, link in route {
    text += "  {index + 1}. {link.name} ({link.from} to {link.to}) "
    text += "loses {list_or_nothing(link.loses)}\n"
  }

  text + "Lost: {list_or_nothing(routes.losses(route))}\n"
}

// What's delivered with a result: the route that made it, and why no cheaper one did.
pub fn note(file_name: Str, request: Request, route: [Converter], breakdowns: [Breakdown]) -> Text {
  claim route_summary(file_name, request, route).bytes.is_prefix_of(result)
  claim result.bytes.contains(loss_line(routes.losses(route)))

  var text = route_summary(file_name, request, route)
  if not request.keep.is_empty() { text += "Required: {request.keep.join(", ")}\n" }
  if not request.without.is_empty() { text += "Left out: {request.without.join(", ")}\n" }
  for breakdown in breakdowns { text += "Planned around: {describe(breakdown)}\n" }

  text
}

const fingerprint_label = "SHA-256 of the document: "

// A saved note ends with this line, which is never printed.
pub fn fingerprint_line(fingerprint: Str) -> Text { "{fingerprint_label}{fingerprint}\n" }

pub data SavedNote { text: Text, fingerprint: Text }

// Takes the fingerprint's line out of a saved note. Only the first counts, since the user may have
// added another note to this one.
pub fn split_fingerprint(saved_note: Str) -> SavedNote? {
  (before, after) = saved_note.cut_text("\n{fingerprint_label}")
  (fingerprint, rest) = (try after).cut('\n')
  SavedNote { text: "{before}\n{rest else ""}", fingerprint: fingerprint.trim() }
}

pub fn lists_losses(saved_note: Str) -> Bool { not loss_lists(saved_note).is_empty() }

fn loss_lists(saved_note: Str) -> List<Str> {
  saved_note.lines().filter_map(line => line.strip_prefix("Lost: "))
}

// Whether a saved note shows that its route didn't lose this feature. The user may have written on
// it, so every line of losses counts, however its names are set apart.
pub fn shows_kept(saved_note: Str, feature: Str) -> Bool {
  lists_losses(saved_note) and not loss_lists(saved_note).any(list => mentions(list, feature))
}

fn mentions(list: Str, name: Str) -> Bool {
  list.bytes.split_where(byte => not drawer.is_name_byte(byte)).any(word => word == name.bytes)
}

// A saved note in whole lines that are safe to print. One that nobody has written on is unchanged.
pub fn printable(saved_note: Str) -> Text {
  var text = ""
  for line in saved_note.lines() {
    text += line.split('\t').map(part => printf.replace_control_chars(part)).join("\t") + "\n"
  }

  text
}

pub fn describe(breakdown: Breakdown) -> Text {
  earlier = breakdown.earlier.map(link => link.name)
  after = if earlier.is_empty() { "" } else { " after {earlier.join(", ")}" }
  text = "{breakdown.converter.name} failed{after}: {breakdown.fault}"
  if breakdown.last_words.is_empty() { return text }

  "{text}, and said: {printf.replace_control_chars(breakdown.last_words)}"
}

// Explains a request that has no route, and says so if requiring less would give it one.
pub fn why_no_route(converters: [Converter], request: Request) -> Text {
  var failed = List<Text>()
  for dead_end in request.dead_ends {
    if dead_end.last() is some(link) { failed.push_unique(link.name) }
  }

  // The ones that the user left out come first, and then each that failed, given up or not.
  named = request.without.filter(name => not failed.has(name)) + failed
  var text = "no route from {request.from} to {request.to}"
  if not named.is_empty() { text += " without {named.join(", ")}" }

  if routes.cheapest(converters, Request { ..request, keep: [] }) is some(route) {
    in_the_way = routes.losses(route).filter(feature => request.keep.has(feature))
    text += " keeps all that you require (the cheapest would lose {in_the_way.join(", ")})"
  }

  text
}
