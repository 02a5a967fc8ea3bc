fn link(name: Str, from: Str, to: Str, price: u32, loses: List<Text> = []) -> Converter {
  Converter { name, from, to, cost: price, loses, command: [name] }
}

fn names(converters: [Converter], request: Request) -> Text {
  route = cheapest(converters, request) else return "no route"
  route.map(step => step.name).join(" ")
}

fn office() -> List<Converter> {
  [
    link("direct", "wpd", "txt", 9, ["tracked-changes"]),
    link("unrtf", "rtf", "txt", 2, ["page-numbers"]),
    link("wpd2rtf", "wpd", "rtf", 1),
    link("rtf2wpd", "rtf", "wpd", 0),
  ]
}

const to_text = Request { from: "wpd", to: "txt" }

test "a longer route wins if it's cheaper" { expect names(office(), to_text) == "wpd2rtf unrtf" }

test "what the user requires rules out a cheaper route, or all of them" {
  expect names(office(), Request { ..to_text, keep: ["page-numbers"] }) == "direct"
  expect names(office(), Request { ..to_text, keep: ["page-numbers", "tracked-changes"] })
    == "no route"
}

test "a converter that's ruled out is planned around" {
  expect names(office(), Request { ..to_text, without: ["wpd2rtf"] }) == "direct"
  expect names(office(), Request { ..to_text, given_up: ["wpd2rtf"] }) == "direct"
}

test "a dead end rules out only the routes that begin with it" {
  sloppy = link("sloppy", "wpd", "rtf", 1)
  unrtf = link("unrtf", "rtf", "txt", 1)
  converters = [sloppy, unrtf, link("careful", "wpd", "rtf", 3), link("other", "rtf", "txt", 9)]
  expect names(converters, Request { ..to_text, dead_ends: [[sloppy, unrtf]] }) == "careful unrtf"
  expect names(converters[..2] + [converters[3]], Request {
    ..to_text,
    dead_ends: [[sloppy, unrtf]],
  }) == "sloppy other"
}

test "a dead end isn't got around by passing through a format twice" {
  failed: Route = [link("sloppy", "wpd", "rtf", 1), link("unrtf", "rtf", "txt", 1)]
  loops = [
    link("again", "rtf", "rtf", 0),
    link("out", "rtf", "odt", 0),
    link("back", "odt", "rtf", 0),
    link("undo", "rtf", "wpd", 0),
  ]
  request = Request { ..to_text, dead_ends: [failed] }
  expect names(failed + loops, request) == "no route"

  // The cheapest way to odt can't go back to rtf, but a dearer one can.
  expect names(failed + loops + [link("dear", "wpd", "odt", 9)], request) == "dear back unrtf"
}

test "a file that's already in the format needs no converter" {
  expect cheapest(each(office(), List<Converter>()), Request { from: "rtf", to: "rtf" }) == []
}

test "a tie goes to fewer losses, and then to fewer converters" {
  lossy = link("lossy", "wpd", "txt", 2, ["fonts"])
  pair = [link("a", "wpd", "rtf", 1), link("b", "rtf", "txt", 1)]
  expect names([lossy, pair[0], pair[1]], to_text) == "a b"
  expect names([pair[0], pair[1], link("clean", "wpd", "txt", 2)], to_text) == "clean"
}

test "the largest costs add up exactly" {
  most = u32.max_value()
  pair = [link("a", "wpd", "rtf", most), link("b", "rtf", "txt", 1)]
  expect cost(pair) == 1 << 32
  expect names([pair[0], pair[1], link("direct", "wpd", "txt", most)], to_text) == "direct"
}

test "a feature that's lost twice is listed once" {
  route = [link("a", "x", "y", 1, ["fonts", "notes"]), link("b", "y", "z", 1, ["pages", "fonts"])]
  expect losses(route) == ["fonts", "notes", "pages"]
}

type Node = Int where 0 <= it <= 4
type Price = u32 where it <= 5
data Edge { from: Node, to: Node, price: Price, loses_pages: Bool }
type Edges = List<Edge> where it.size <= 16

// Tries every route that doesn't come back to a format. Returns the lowest cost, with the fewest
// losses at that cost, and then the fewest converters.
fn best_by_trying_all(edges: [Edge], at: Int, visited: List<Int>) -> (Int, Int, Int)? {
  if at == 4 { return (0, 0, 0) }
  edges
    .filter(edge => edge.from == at and not visited.has(edge.to))
    .filter_map(edge => {
      (price, loss_count, length) = try best_by_trying_all(edges, edge.to, visited + [edge.to])
      (price + edge.price, loss_count + Int(edge.loses_pages), length + 1)
    })
    .min()
}

fn converters_for(edges: [Edge]) -> List<Converter> {
  var converters = List<Converter>()
  for index, edge in edges {
    loses: List<Text> = if edge.loses_pages { ["pages"] } else { [] }
    converters.push(link("c{index}", "{edge.from}", "{edge.to}", edge.price, loses))
  }

  converters
}

test "agrees with trying every route" (edges: Edges, keeps_pages: Bool) {
  converters = converters_for(edges)
  request = Request { from: "0", to: "4", keep: if keeps_pages { ["pages"] } else { [] } }
  usable = edges.filter(edge => not (keeps_pages and edge.loses_pages))
  found = cheapest(converters, request)
    .map(route => (cost(route), Int(route.sum(step => step.loses.size)), Int(route.size)))
  expect found == best_by_trying_all(usable, 0, [0])
}

type Pick = Int where 0 <= it < 16

// The costs are all 0 or 1, so that many routes tie in every way.
test "dead ends don't change which route wins a tie" (edges: [Edge; 16], picks: [Pick; 5]) {
  converters = converters_for(edges.map(edge => Edge { ..edge, price: edge.price % 2 }))
  broken = picks.map(pick => "c{pick}")
  var request = Request { from: "0", to: "4" }
  expected = names(converters, Request { ..request, without: broken })
  while cheapest(converters, request) is some(route)
      and route.find_where(step => broken.has(step.name)) is some(stage) {
    request.dead_ends.push(route[..stage + 1])
  }

  expect names(converters, request) == expected
}
