// Runs the real main on generated drawers in which some converters are broken, and compares what it
// does with trying every route.
import exec { Script }
import server/scenarios { read_file, run_command }
import ./main

with scenarios

type Node = Int where 0 <= it <= 3  // The document is in f0, and is wanted in f3.
type Price = Int where 0 <= it <= 5
type Behavior = works | exits_with_1 | writes_junk
data Features { fonts: Bool = false, pages: Bool = false }
data Edge { from: Node, to: Node, price: Price, loses: Features, behavior: Behavior }
type Edges = List<Edge> where it.size <= 12

fn Features.names(self) -> List<Text> {
  var names = List<Text>()
  if @fonts { names.push("fonts") }
  if @pages { names.push("pages") }
  names
}

fn Edge.keeps(self, required: Features) -> Bool {
  not (@loses.fonts and required.fonts) and not (@loses.pages and required.pages)
}

fn drawer_text(edges: [Edge]) -> Text {
  var text = "feature fonts\nfeature pages\n"
  for node in 0..=3 { text += "format f{node}\nbegins \"F{node}\"\n" }
  for index, edge in edges {
    loses = if edge.loses == Features {} { "nothing" } else { edge.loses.names().join(" ") }
    text += "converter c{index}\nfrom f{edge.from}\nto f{edge.to}\ncost {edge.price}\n"
    text += "loses {loses}\nrun c{index}\n"
  }

  text
}

fn Edge.script(self, name: Str) -> Script {
  output = if @behavior is :writes_junk { "junk" } else { "F{@to} by {name}" }
  Script { code: Int(@behavior is :exits_with_1), steps: [:read_to_end, :stdout(output)] }
}

// Tries every route that doesn't come back to a format, and returns the lowest cost.
fn lowest_cost(edges: [Edge], at: Int = 0, visited: List<Int> = [0]) -> Int? {
  if at == 3 { return 0 }
  edges
    .filter(edge => edge.from == at and not visited.has(edge.to))
    .filter_map(edge => (try lowest_cost(edges, edge.to, visited + [edge.to])) + edge.price)
    .min()
}

// The number of the converter that's named by this word of each line.
fn numbers_in(lines: [Str], word: Int) -> List<Int> {
  lines.map(line => line.words().get(word)?.trim_prefix("c").to_int() else panic("it's named"))
}

fn expect_best_working_route(edges: [Edge], required: Features) {
  files: [(Str, [u8])] = [("drawer", drawer_text(edges)), ("a", "F0")]
  scenarios.run(main.main, autostart: false, files: files, () => {
    for index, edge in edges { Exec.register("c{index}", edge.script("c{index}")) }
    keep = required.names().map(name => " --keep {name}").join("")
    result = run_command("--drawer drawer --into out --to f3 a{keep}")

    // Nothing that loses what's required was even started, and only the broken were blamed, once.
    expect numbers_in(Exec.calls.map(call => call[0][..]), 0).all(n => edges[n].keeps(required))
    blamed = numbers_in(result.stderr.lines().filter(line => line.contains(" failed: ")), 2)
    expect blamed.all(n => edges[n].behavior is not :works and blamed.count(m => m == n) == 1)

    usable = edges.filter(edge => edge.behavior is :works and edge.keeps(required))
    cost = lowest_cost(usable) else {
      expect result.exit_code == 1 and result.stderr.contains("a: no route from f0 to f3")
      expect read_file("out/a.f3") is none and read_file("out/a.f3.note") is none
      return
    }

    note = read_file("out/a.f3.note") else ""
    steps = numbers_in(note.lines().filter(line => line.starts_with("  ")), 1)
    expect result.exit_code == 0 and note.contains("at a cost of {cost}\n")
    expect steps.sum(n => edges[n].price) == cost and steps.all(n => usable.has(edges[n]))
    expect Exec.calls.last_items(steps.size).map(call => call[0]) == steps.map(n => "c{n}")
    expect read_file("out/a.f3") == "F3 by c{steps[steps.size - 1]}"
    expect numbers_in(note.lines().filter(line => line.starts_with("Planned around")), 2) == blamed

    lost = note.lines().first_where(line => line.starts_with("Lost: ")) else ""
    expect lost.contains("fonts") == steps.any(n => edges[n].loses.fonts)
    expect lost.contains("pages") == steps.any(n => edges[n].loses.pages)
  })
}

test "the cheapest route that works is delivered, whichever converters are broken" (
  edges: Edges,
  required: Features,
) {
  expect_best_working_route(edges, required)
}

test "one route after another fails, in order of cost" {
  direct = Edge { from: 0, to: 3, price: 0, loses: Features {}, behavior: :exits_with_1 }
  edges = [
    Edge { ..direct, price: 5, behavior: each(Behavior.all) },
    Edge { ..direct, price: 4, loses: Features { pages: true }, behavior: each(Behavior.all) },
    Edge { ..direct, price: 3, loses: Features { fonts: true }, behavior: :works },
    Edge { ..direct, to: 1, behavior: :works },
    Edge { ..direct, from: 1, price: 2, behavior: :writes_junk },
    Edge { ..direct, from: 1, price: 1 },
    direct,
  ]

  expect_best_working_route(edges, Features { fonts: true, pages: each(false, true) })
}
