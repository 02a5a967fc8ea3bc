// These tests run chains of fake converters, in simulated time. test/run.sh uses real ones.
import exec { Script }
import sockets
import server/scenarios { main_host, read_file, run_command, wait }
import ./helpers { start_converting, writes }
import ./main

with scenarios

const max_output = 1_100_000  // A little more than a long stream.

// Runs the programs a, b and c in a chain on the file `in`, and prints how each stage ended.
fn run_chain() -> u8 {
  {
    tools = drawer.parse("format x\nbegins \"X:\"")
    route = ["a", "b", "c"].map(name => Converter {
      name,
      from: "x",
      to: "x",
      cost: 1,
      loses: [],
      command: [name],
    })

    output = io.create_new("out", replacing: none)
    conditions = Conditions { folder: ".", time_limit: 1m, max_output }
    for report in run(route, tools, :pipes_only("in"), output, conditions) {
      words = if report.last_words.is_empty() { "" } else { " ({report.last_words})" }
      Console.print("{report.ending.fault() else "ok"}{words}")
    }
  } catch _ {
    return 1
  }

  0
}

fn with_chain(a: Script, b: Script, c: Script, check: fn([Str])) {
  scenarios.run(run_chain, autostart: false, files: [("in", "X:original")], () => {
    Exec.register("a", a)
    Exec.register("b", b)
    Exec.register("c", c)
    check(run_command("").stdout.lines())
  })
}

fn expect_endings(a: Script, b: Script, c: Script, expected: Str, check: fn() = nothing_more) {
  with_chain(a, b, c, verdicts => {
    expect verdicts.join("; ") == expected
    check()
  })
}

fn nothing_more() {}

// More than the pipes and queues between two stages can hold.
fn long_stream() -> Text { "X:" + "word ".repeat(200_000) }

test "each stage gets the whole output of the one before" {
  expect_endings(writes(long_stream()), writes("X:b"), writes("X:c"), "ok; ok; ok", () => {
    expect Exec.stdin_of(1) == long_stream() and Exec.stdin_of(2) == "X:b"
    expect read_file("out") == "X:c"
  })
}

test "output that comes in pieces is passed on whole, even if its opening is cut" {
  in_pieces = Script {
    steps: [:read_to_end, :stdout("X"), :sleep(1s), :stdout(":one"), :sleep(1s), :stdout(" two")],
  }

  expect_endings(in_pieces, writes("X:b"), in_pieces, "ok; ok; ok", () => {
    expect Exec.stdin_of(1) == "X:one two" and read_file("out") == "X:one two"
  })
}

test "a stage that fails stops the later ones before their input ends" {
  fails_late = Script { code: 3, steps: [:stdout("X:half"), :stderr("hm\nbad block\n")] }
  expect_endings(
    fails_late,
    writes("X:b"),
    writes("X:c"),
    "it exited with code 3 (bad block); it was stopped; it was stopped",
    () => { expect read_file("out") == "" },
  )
}

test "a stage that fails doesn't drag down the earlier ones" {
  expect_endings(
    writes(long_stream()),
    Script { code: 1 },
    writes("X:c"),
    "ok; it exited with code 1; it was stopped",
  )
}

test "a stream with the wrong opening never reaches the next stage" {
  liar = Script { steps: [:stdout("X"), :sleep(1s), :stdout("ML"), :sleep(1h)] }
  expect_endings(
    liar,
    writes("X:b"),
    writes("X:c"),
    "its output has the wrong opening bytes; it was stopped; it was stopped",
    () => { expect Exec.stdin_of(1) == "" },
  )
}

test "the stage that hangs runs out of time, and not the one that it blocks" {
  expect_endings(
    writes(long_stream()),
    Script { steps: [:sleep(1h)] },
    writes("X:c"),
    "ok; it ran out of time; it was stopped",
  )
}

test "waiting for its input doesn't use up a stage's time" {
  slow = Script { steps: [:read_to_end, :sleep(50s), :stdout("X:slow")] }
  expect_endings(slow, slow, slow, "ok; ok; ok")
}

test "a stage that succeeds early doesn't hide a later failure before it" {
  fails_late = Script { code: 2, steps: [:stdout("X:a"), :sleep(5s)] }
  expect_endings(
    fails_late,
    Script { steps: [:stdout("X:b")] },
    writes("X:c"),
    "it exited with code 2; ok; ok",
  )
}

test "a stage that exits with 0 and no output has failed" {
  expect_endings(
    writes("X:a"),
    writes(""),
    writes("X:c"),
    "ok; its output is empty; it was stopped",
  )
}

test "a flaw stays on the record, though good output and an exit with 0 follow it" {
  stubborn = Script {
    ignores_signals: true,
    steps: [:read_to_end, :stdout("no"), :sleep(500ms), :stdout("X:fine")],
  }

  expect_endings(
    writes("X:a"),
    stubborn,
    writes("X:c"),
    "ok; its output has the wrong opening bytes; it was stopped",
    () => { expect Exec.stdin_of(2) == "" },
  )
}

table Conduct         | verdict: Str {
  works               | "ok"
  works_slowly        | "ok"
  fails_at_once       | "it exited with code 1"
  fails_at_the_end    | "it exited with code 2"
  is_no_program       | "it couldn't start: it isn't a program"
  hangs               | "it ran out of time"
  writes_junk         | "its output has the wrong opening bytes"
  writes_nothing      | "its output is empty"
  fills_the_limit     | "ok"
  passes_the_limit    | "its output was over the limit of 1100000 bytes"
  passes_it_and_fails | "its output was over the limit of 1100000 bytes"
  runs_away           | "its output was over the limit of 1100000 bytes"
}

fn Conduct.output(self, name: Str, is_long: Bool) -> Text {
  if self is :fills_the_limit | :passes_the_limit | :passes_it_and_fails | :runs_away {
    return "X:{name}" + ".".repeat(max_output - 3)
  }

  (if is_long { long_stream() } else { "X:" }) + name
}

fn Conduct.script(self, output: Str) -> Script {
  match self {
    :works => writes(output)
    :works_slowly => Script { steps: [:sleep(20s), :read_to_end, :sleep(20s), :stdout(output)] }
    :fails_at_once => Script { code: 1 }
    :fails_at_the_end => Script { code: 2, steps: [:stdout(output), :read_to_end, :sleep(5s)] }
    :is_no_program => Script { runnable: false }
    :hangs => Script { steps: [:sleep(1h)] }
    :writes_junk => Script { steps: [:stdout("junk"), :sleep(1h)] }
    :writes_nothing => writes("")
    :fills_the_limit => writes(output)
    :passes_the_limit => Script { steps: [:read_to_end, :stdout(output), :sleep(1s), :stdout(".")] }
    :passes_it_and_fails => Script {
      code: 1,
      ignores_signals: true,
      steps: [:stdout(output + ".")],
    }
    :runs_away => Script { ignores_signals: true, steps: [:stdout(output.repeat(2)), :sleep(1h)] }
  }
}

test "whatever the others do, the first stage to misbehave is the first with a fault" (
  conducts: [Conduct; 3],
  is_long: Bool,
) {
  outputs = [0, 1, 2].map(stage => conducts[stage].output("{stage}", is_long))
  scripts = [0, 1, 2].map(stage => conducts[stage].script(outputs[stage]))
  with_chain(scripts[0], scripts[1], scripts[2], verdicts => {
    expect (read_file("out") else "").size <= max_output
    for stage, conduct in conducts {
      expect verdicts[stage] == conduct.verdict
      if conduct.verdict != "ok" { return }
      if stage > 0 { expect Exec.stdin_of(stage) == outputs[stage - 1] }
    }

    expect read_file("out") == outputs[2]
  })
}

// Each way for the second converter of three to be stopped, 10 s or more after it has started.
type Stop = time_runs_out | first_fails | own_output_is_bad | disk_fills | ctrl_c

// The second converter. It never reads its input, and needs most of its 2 s to clean up.
fn hang_tidily(program: Str) -> u8 {
  {
    io.save("scratch", "")
    _ = sockets.until_signal([:term], 1h, () => {
      _ = tasks.sleep(10s)
      if program == "own_output_is_bad" { io.write_stdout("junk") }
      _ = tasks.sleep(1h)
    })

    _ = tasks.sleep(1.8s)
    io.remove("scratch")
  } catch _ {}

  1
}

fn with_stopped_chain(stop: Stop, waiting_bytes: Size, scene: fn()) {
  var text = "format txt\n"
  for index, command in ["first", stop.name, "last"] {
    to = if index == 2 { "txt" } else { "f{index + 1}" }
    text += "format f{index}\nbegins \"X:\"\nconverter c{index}\nfrom f{index}\nto {to}\n"
    text += "cost 1\nloses nothing\nrun {command}\n"
  }

  files: [(Str, [u8])] = [("drawer", text), ("in", "X:original")]
  scenarios.run(main.main, autostart: false, files: files, other_programs: hang_tidily, () => {
    Exec.register("first", Script {
      code: Int(stop is :first_fails),
      steps: [:stdout("X:" + ".".repeat(waiting_bytes)), :sleep(10s)],
    })

    Exec.register("last", Script { steps: [:sleep(10s), :stdout(long_stream()), :sleep(1h)] })
    scene()
  })
}

test "however a converter is stopped, and whatever input is waiting, it gets to clean up" {
  stop = each(Stop.all)
  with_stopped_chain(stop, each(0, 60_000, 100_000, 300_000, 1_000_000), () => {
    process = start_converting("--from f0 --timeout 20s in")
    wait(5s)
    expect read_file("scratch") is not none
    if stop is :ctrl_c { process.signal(:int) }
    if stop is :disk_fills {
      main_host().edit_disk(disk => { disk.free_bytes = 1000 })
    }

    expect process.wait_for_exit(1m) == if stop is :ctrl_c { 130 } else { 1 }
    expect read_file("scratch") is none
  })
}

test "with no working files to remove, a second Ctrl-C doesn't wait for a converter" {
  with_stopped_chain(:ctrl_c, 0, () => {
    process = start_converting("--from f0 in")
    for _ in 0..2 {
      wait(500ms)
      process.signal(:int)
    }

    expect process.wait_for_exit(500ms) == 130
  })
}
