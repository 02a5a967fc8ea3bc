// Runs the real main on generated drawers in which some converters are broken, and compares what it
// does with trying every route.
import exec { Script }
import server/scenarios { read_file }
import ./helpers { on_machine, writes }

with scenarios

type Node = Int where 0 <= it <= 3  // The document is in f0, and is wanted in f3.
type Price = Int where 0 <= it <= 5
data Features { fonts: Bool = false, pages: Bool = false }
data Edge { from: Node, to: Node, price: Price, loses: Features, behavior: Behavior }
type Edges = List<Edge> where it.size <= 12

// One that cuts the document short leaves off its final period, which passes the check. One that
// needs it whole then writes nothing.
table Behavior | fault: Str? {
  works        | none
  cuts_short   | none
  needs_whole  | none
  exits_with_1 | "it exited with code 1"
  writes_junk  | "its output has the wrong opening bytes"
  hangs        | "it ran out of time"
  cannot_start | "it couldn't start: it isn't a program"
}

fn Features.names(self) -> List<Text> {
  var names = List<Text>()
  if @fonts { names.push("fonts") }
  if @pages { names.push("pages") }
  names
}

fn Edge.keeps(self, required: Features) -> Bool {
  not (@loses.fonts and required.fonts) and not (@loses.pages and required.pages)
}

fn drawer_text(edges: [Edge]) -> Text {
  var text = "feature fonts\nfeature pages\n"
  for node in 0..=3 { text += "format f{node}\nbegins \"F{node}\"\n" }
  for index, edge in edges {
    loses = if edge.loses == Features {} { "nothing" } else { edge.loses.names().join(" ") }
    text += "converter c{index}\nfrom f{edge.from}\nto f{edge.to}\ncost {edge.price}\n"
    text += "loses {loses}\nrun c{index}\n"
  }

  text
}

fn Edge.output(self, name: Str) -> Text {
  if @behavior is :cuts_short { "F{@to} by {name}" } else { "F{@to} by {name}." }
}

fn Edge.script(self, name: Str) -> Script {
  match @behavior {
    :works | :cuts_short => writes(@output(name))
    :needs_whole => Script { steps: [:read_until("."), :read_to_end, :stdout(@output(name))] }
    :exits_with_1 => Script { code: 1, steps: [:read_to_end, :stdout(@output(name))] }
    :writes_junk => writes("junk")
    :hangs => Script { steps: [:sleep(1h)] }
    :cannot_start => Script { runnable: false }
  }
}

type Chain = List<Int>  // The numbers of its converters.

// Every route that doesn't come back to a format.
fn all_chains(edges: [Edge], at: Int = 0, visited: List<Int> = [0]) -> List<Chain> {
  if at == 3 { return [[]] }
  var chains = List<Chain>()
  for number, edge in edges {
    if edge.from != at or visited.has(edge.to) { continue }
    for rest in all_chains(edges, edge.to, visited + [edge.to]) { chains.push([number] + rest) }
  }

  chains
}

fn rank(edges: [Edge], chain: [Int]) -> (Int, Int, Int) {
  (chain.sum(n => Int(edges[n].price)), chain.sum(n => edges[n].loses.names().size), chain.size)
}

// The first stage that should fail, and how.
fn first_failure(edges: [Edge], chain: [Int]) -> (Int, Text)? {
  for stage, number in chain {
    behavior = edges[number].behavior
    if behavior.fault is some(fault) { return (stage, fault) }
    if behavior is :needs_whole and stage > 0 and edges[chain[stage - 1]].behavior is :cuts_short {
      return (stage, "its output is empty")
    }
  }

  none
}

fn names_of(chain: [Int]) -> Text { chain.map(n => "c{n}").join(", ") }

fn number_in(name: Str) -> Int {
  name.trim_prefix("c").to_int() else panic("it's a converter")
}

fn chains_started(edges: [Edge]) -> List<Chain> {
  var chains = List<Chain>()
  for number in Exec.calls.map(call => number_in(call[0])) {
    if edges[number].from == 0 { chains.push([]) }
    chains[chains.size - 1].push(number)
  }

  chains
}

data Trial { delivered: Chain? = none, blamed: List<Int> = [], lines: List<Text> = [] }

// Follows the chains that were started. Each has to be the best of those that no failure has ruled
// out, and they may only end with one that works, or when none is left.
fn expect_fair_trial(edges: [Edge], required: Features) -> Trial {
  var left = all_chains(edges).filter(chain => chain.all(n => edges[n].keeps(required)))
  var trial = Trial {}
  for chain in chains_started(edges) {
    expect trial.delivered is none and left.has(chain)
    expect left.all(other => rank(edges, chain) <= rank(edges, other))
    (stage, fault) = first_failure(edges, chain) else {
      trial.delivered = chain
      continue
    }

    culprit = chain[stage]
    after = if stage == 0 { "" } else { " after {names_of(chain[..stage])}" }
    trial.blamed.push(culprit)
    trial.lines.push("c{culprit} failed{after}: {fault}")
    left.retain(other => other.first_items(stage + 1) != chain[..stage + 1])
    if edges[culprit].behavior is :hangs | :cannot_start
        or trial.blamed.count(n => n == culprit) == 3 {
      left.retain(other => not other.has(culprit))
    }
  }

  expect trial.delivered is not none or left.is_empty()
  trial
}

fn lines_after(prefix: Str, text: Str) -> List<Text> {
  text.lines().filter_map(line => "{try line.strip_prefix(prefix)}")
}

fn expect_best_working_route(edges: [Edge], required: Features) {
  on_machine([("drawer", drawer_text(edges)), ("a", "F0.")], [], () => {
    for index, edge in edges { Exec.register("c{index}", edge.script("c{index}")) }
    keep = required.names().map(name => " --keep {name}").join("")
    result = helpers.convert("--timeout 1s --to f3 a{keep}")

    trial = expect_fair_trial(edges, required)
    complaints = lines_after("readable: a: ", result.stderr)
    steps = trial.delivered else {
      var named = List<Int>()
      for number in trial.blamed { named.push_unique(number) }
      without = if named.is_empty() { "" } else { " without {names_of(named)}" }
      expect result.exit_code == 1 and complaints[..complaints.size - 1] == trial.lines
      expect complaints[complaints.size - 1].cut_text(" keeps all that you require").0
        == "no route from f0 to f3{without}"
      expect read_file("out/a.f3") is none and read_file("out/a.f3.note") is none
      return
    }

    note = read_file("out/a.f3.note") else ""
    expect result.exit_code == 0 and note.contains("at a cost of {rank(edges, steps).0}\n")
    expect lines_after("  ", note).map(line => number_in(line.words().get(1) else "")) == steps
    expect complaints == trial.lines and lines_after("Planned around: ", note) == trial.lines

    last = steps[steps.size - 1]
    expect read_file("out/a.f3") == edges[last].output("c{last}")

    lost = note.lines().first_where(line => line.starts_with("Lost: ")) else ""
    expect lost.contains("fonts") == steps.any(n => edges[n].loses.fonts)
    expect lost.contains("pages") == steps.any(n => edges[n].loses.pages)
  })
}

test "the cheapest route that works is delivered, whichever converters are broken" (
  edges: Edges,
  required: Features,
) {
  expect_best_working_route(edges, required)
}

type Starter = Behavior where it is :works | :cuts_short

// In a drawer that's drawn freely, few routes share a converter. Here most of them do.
test "a route is only given up if a failure has ruled it out" (
  starters: [(Price, Starter); 5],
  followers: [(Price, Behavior); 5],
) {
  starts = [(0, 1), (0, 1), (0, 1), (0, 1), (0, 2)]
  ways_on = [(1, 2), (2, 1), (1, 3), (1, 3), (2, 3)]
  var edges = List<Edge>()
  for index in 0..5 {
    edges.push(lossless(starts[index], starters[index].0, starters[index].1))
    edges.push(lossless(ways_on[index], followers[index].0, followers[index].1))
  }

  expect_best_working_route(edges, Features {})
}

fn lossless(ends: (Int, Int), price: Price, behavior: Behavior) -> Edge {
  Edge { from: ends.0, to: ends.1, price, loses: Features {}, behavior }
}

test "one route after another fails, in order of cost" {
  direct = Edge { from: 0, to: 3, price: 0, loses: Features {}, behavior: :exits_with_1 }
  edges = [
    Edge { ..direct, price: 5, behavior: each(Behavior.all) },
    Edge { ..direct, price: 4, loses: Features { pages: true }, behavior: each(Behavior.all) },
    Edge { ..direct, price: 3, loses: Features { fonts: true }, behavior: :works },
    Edge { ..direct, to: 1, behavior: :works },
    Edge { ..direct, from: 1, price: 2, behavior: :writes_junk },
    Edge { ..direct, from: 1, price: 1 },
    direct,
  ]

  expect_best_working_route(edges, Features { fonts: true, pages: each(false, true) })
}
