// These tests run chains of fake converters, in simulated time. test/run.sh uses real ones.
import exec { Script, ScriptStep }
import server/scenarios { read_file, run_command }

with scenarios

// Runs the programs a, b and c in a chain on the file `in`, and prints how each stage ended.
fn run_chain() -> u8 {
  {
    tools = drawer.parse("format x\nbegins \"X:\"")
    route = ["a", "b", "c"].map(name => Converter {
      name,
      from: "x",
      to: "x",
      cost: 1,
      loses: [],
      command: [name],
    })

    output = io.create_new("out", replacing: none)
    for report in run(route, tools, "in", output, Conditions { folder: ".", time_limit: 1m }) {
      words = if report.last_words.is_empty() { "" } else { " ({report.last_words})" }
      Console.print("{report.ending.fault() else "ok"}{words}")
    }
  } catch _ {
    return 1
  }

  0
}

fn expect_endings(a: Script, b: Script, c: Script, expected: Str, check: fn() = nothing_more) {
  scenarios.run(run_chain, autostart: false, files: [("in", "X:original")], () => {
    Exec.register("a", a)
    Exec.register("b", b)
    Exec.register("c", c)
    expect run_command("").stdout.lines().join("; ") == expected
    check()
  })
}

fn nothing_more() {}

fn writes(text: Str) -> Script { Script { steps: [:read_to_end, :stdout(text)] } }

// More than the pipes and queues between two stages can hold.
fn long_stream() -> Text { "X:" + "word ".repeat(200_000) }

test "each stage gets the whole output of the one before" {
  expect_endings(writes(long_stream()), writes("X:b"), writes("X:c"), "ok; ok; ok", () => {
    expect Exec.stdin_of(1) == long_stream() and Exec.stdin_of(2) == "X:b"
    expect read_file("out") == "X:c"
  })
}

test "a stage that fails stops the later ones before their input ends" {
  fails_late = Script { code: 3, steps: [:stdout("X:half"), :stderr("hm\nbad block\n")] }
  expect_endings(
    fails_late,
    writes("X:b"),
    writes("X:c"),
    "it exited with code 3 (bad block); it was stopped; it was stopped",
    () => { expect read_file("out") == "" },
  )
}

test "a stage that fails doesn't drag down the earlier ones" {
  expect_endings(
    writes(long_stream()),
    Script { code: 1 },
    writes("X:c"),
    "ok; it exited with code 1; it was stopped",
  )
}

test "a stream with the wrong opening never reaches the next stage" {
  liar = Script { steps: [:stdout("X"), :sleep(1s), :stdout("ML"), :sleep(1h)] }
  expect_endings(
    liar,
    writes("X:b"),
    writes("X:c"),
    "its output has the wrong opening bytes; it was stopped; it was stopped",
    () => { expect Exec.stdin_of(1) == "" },
  )
}

test "the stage that hangs runs out of time, and not the one that it blocks" {
  expect_endings(
    writes(long_stream()),
    Script { steps: [:sleep(1h)] },
    writes("X:c"),
    "ok; it ran out of time; it was stopped",
  )
}

test "waiting for its input doesn't use up a stage's time" {
  slow = Script { steps: [:read_to_end, :sleep(50s), :stdout("X:slow")] }
  expect_endings(slow, slow, slow, "ok; ok; ok")
}

test "a stage that succeeds early doesn't hide a later failure before it" {
  fails_late = Script { code: 2, steps: [:stdout("X:a"), :sleep(5s)] }
  expect_endings(
    fails_late,
    Script { steps: [:stdout("X:b")] },
    writes("X:c"),
    "it exited with code 2; ok; ok",
  )
}

test "a stage that exits with 0 and no output has failed" {
  expect_endings(
    writes("X:a"),
    writes(""),
    writes("X:c"),
    "ok; its output is empty; it was stopped",
  )
}

test "a flaw stays on the record, though good output and an exit with 0 follow it" {
  stubborn = Script {
    ignores_signals: true,
    steps: [:read_to_end, :stdout("no"), :sleep(500ms), :stdout("X:fine")],
  }

  expect_endings(
    writes("X:a"),
    stubborn,
    writes("X:c"),
    "ok; its output has the wrong opening bytes; it was stopped",
    () => { expect Exec.stdin_of(2) == "" },
  )
}
