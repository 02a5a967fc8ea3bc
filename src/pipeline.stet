// Runs a route's converters at the same time, joined by pipes. Each pipe passes through this
// program, which checks what flows in it.
import children { Children }
import exec
import io
import tasks
import ./drawer { Converter, Drawer }
import ./endings { Ending }
import ./inspection { Flaw, Inspector }

pub data Conditions {
  folder: Path,          // Where the converters run.
  time_limit: Duration,  // How long each one may hold up the chain.
}

pub data StageReport {
  ending: Ending,
  last_words: Text,  // The last line that it wrote to standard error.
}

const max_queued_bytes = 256 << 10
const kept_error_bytes = 300
const tick = 250ms

// How long a converter has to clean up when it's stopped, and its helpers have when it exits.
const grace = 2s

type Stage {
  inspector: Inspector,
  backlog: List<u8> = [],      // Its output that the next stage hasn't taken yet.
  is_held_back: Bool = false,  // The next stage's input is full, so this one isn't being read.
  time_used: Duration = 0s,
  flaw: Flaw? = none,
  errors: List<u8> = [],
  ending: Ending? = none,
}

type Pipeline { stages: List<Stage> = [], processes: Children<Int>, time_limit: Duration }

// Feeds `source` through the route, adds the last stage's output to `output` whatever becomes of
// the chain, and reports on each stage once they have all ended.
pub fn run(
  route: [Converter],
  tools: Drawer,
  source: Path,
  output: io.File,
  conditions: Conditions,
) -> List<StageReport> {
  claim if succeeds { result.size == route.size }

  var pipeline = Pipeline {
    processes: Children<Int>.new(max_queued_bytes),
    time_limit: conditions.time_limit,
  }

  for index, link in route {
    // The first converter gets the file itself, so it can seek in it, or open /dev/stdin.
    input: exec.Stdio = if index == 0 { :file(source, :read) } else { :pipe }
    pipeline.start(link, tools, input, conditions.folder)
  }

  pipeline.run_to_end(output) catch e {
    pipeline.processes.stop_all()
    fail e
  }

  pipeline.stages.map(stage => stage.report())
}

fn Pipeline.start(edit self, link: Converter, tools: Drawer, input: exec.Stdio, folder: Path) {
  options = exec.Start { input, output: :pipe, error: :pipe, folder, group: :tree(grace) }
  started = exec.start(exec.any_program(link.command[0], link.command[1..]), options)

  // A machine that's short of processes or files is no reason to settle for a lossier route.
  if started is :failed(reason) and reason is :busy | :too_many | :canceled | :other {
    fail io.Error { path: link.command[0], reason }
  }

  if not @processes.add(@stages.size, started, stop: exec.StopOptions { grace }) {
    panic("each stage has its own number")
  }

  format = tools.format(link.to) else panic("the drawer declares each converter's formats")
  @stages.push(Stage { inspector: Inspector(format) })
}

fn Pipeline.run_to_end(edit self, output: io.File) {
  while not @processes.is_empty() {
    holdup = @stages.find_where(stage => stage.ending is none and not stage.is_held_back)
    round_start = Clock.monotonic()
    tasks.limit_waits(tick, () => @processes.wait())
    if tasks.is_canceled() { fail output.error(:canceled) }

    while @processes.next() is some(event) { @handle(event) }
    for index in 0..@stages.size - 1 { @pass_on(index) }

    edit last = @stages.last() else panic("there's a stage for each process")
    output.add(last.backlog)
    last.backlog.clear()

    // A much longer round means that this program was suspended or stuck on its disk, which isn't
    // the converter's doing.
    if holdup is some(index) {
      @charge(index, min(Clock.monotonic() - round_start, tick * 2))
    }
  }
}

// Only the stage that the others are waiting for is charged, so a hang is never blamed on a stage
// that's merely blocked by it.
fn Pipeline.charge(edit self, index: Int, time: Duration) {
  @stages[index].time_used += time
  if @stages[index].time_used >= @time_limit { @processes.set_time_limit(index, 0s) }
}

fn Pipeline.handle(edit self, event: children.Event<Int>) {
  match event {
    :output(index, chunk) => {
      edit stage = @stages[index]
      if stage.flaw is not none { return }

      stage.flaw = stage.inspector.add(chunk)
      if stage.flaw is none { stage.backlog.extend(chunk) } else { @stop_from(index) }
    }
    :error(index, chunk) => {
      edit stage = @stages[index]
      stage.errors = copy concat([stage.errors, chunk]).last_items(kept_error_bytes)
    }
    :exited(index, result) => {
      edit stage = @stages[index]
      if stage.flaw is none and result.status is :exited(0) {
        stage.flaw = stage.inspector.flaw_at_end()
      }

      ending = Ending { status: result.status, has_all_output: result.complete, flaw: stage.flaw }
      stage.ending = ending
      if ending.fault() is not none { @stop_from(index + 1) }
    }
    :writable(_) => {}  // Every backlog is tried after each round.
  }
}

// The earlier stages run on, since one of them may yet turn out to be the cause.
fn Pipeline.stop_from(edit self, first: Int) {
  for index in first..@stages.size { @processes.stop(index) }
}

// Gives a stage's output to the next. If that one has gone, the output is dropped, so the stage can
// still finish and be judged by itself, where a shell would have it killed by SIGPIPE.
fn Pipeline.pass_on(edit self, index: Int) {
  edit stage = @stages[index]
  if not stage.inspector.has_good_opening() { return }

  stage.is_held_back =
    not stage.backlog.is_empty() and @processes.send(index + 1, stage.backlog) is :full
  @processes.pause(index, :output, stage.is_held_back)
  if stage.is_held_back { return }

  stage.backlog.clear()

  // The next stage only sees its input end if that input is whole.
  if stage.ending is some(ending) and ending.fault() is none { @processes.close(index + 1) }
}

fn Stage.report(self) -> StageReport {
  StageReport {
    ending: @ending else panic("every process has ended"),
    last_words: (@errors.utf8_lossy().trim().lines().last() else "").trim(),
  }
}
