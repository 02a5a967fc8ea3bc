// Runs a leg's converters at the same time, joined by pipes. Each pipe passes through this
// program, which checks what flows in it.
import children { Children }
import exec { Exec }
import io
import net { ConnId, Net }
import system
import tasks
import ./drawer { Converter, Drawer }
import ./endings { BadOutput, Ending }
import ./inspection { ByteLimit, Inspector }
import ./interrupts { despite_ctrl_c }
import ./launch
import ./pipes { PipeFault, ReadChecker }
import ./working_folder { WorkingFolder }

pub data Conditions {
  folder: Path,           // Where the converters run.
  time_limit: Duration,   // How long each one may hold up the chain.
  max_output: ByteLimit,  // How many bytes each one may write.
}

pub data StageReport {
  ending: Ending,
  last_words: Text,  // The last line that it wrote to standard error.
}

const max_backlog_bytes = 256 << 10
const kept_error_bytes = 300
const tick = 250ms

type Stage {
  inspector: Inspector,
  writes_file: Bool,           // Its inspector then sees nothing until it has exited cleanly.
  input: ConnId?,              // The pipe that it reads, unless it's the first or couldn't start.
  backlog: List<u8> = [],      // Its output that the next stage hasn't taken yet.
  is_held_back: Bool = false,  // The next stage's input is full, so this one isn't being read.
  time_used: Duration = 0s,
  errors: List<u8> = [],
  exit: exec.RunResult? = none,
  file_fault: BadOutput? = none,  // What was wrong in its output folder, if it has one.
  handed_on: ProofOnly<List<u8>> = proof_only([]),  // Its output that has left the backlog.
}
  // No byte of good output is dropped or repeated while it waits here.
  claim @inspector.flaw is not none or @handed_on + @backlog == @inspector.stream

fn Stage.release_backlog(edit self, size: Size) {
  require size <= @backlog.size

  @handed_on = proof_only(@handed_on + @backlog[..size])
  @backlog.remove_range(0, size)
}

// Gives the next stage as much of the backlog as it has room for, and returns whether none is left.
// If that stage has gone, the backlog is dropped, so this one can still finish and be judged by
// itself, where a shell would have it killed by SIGPIPE.
//
// `Children.send` won't do, since a child is killed with no warning if it's stopped while bytes are
// queued for it there.
fn Stage.feed(edit self, next_input: ConnId?) -> Bool {
  claim if succeeds { result == @backlog.is_empty() }

  // Only the bytes that the pipe took leave the backlog, unless nobody is left to read it.
  claim before Net.write_some(_, bytes) { bytes == old @backlog }
  claim Stage.release_backlog.calls.size <= 1
  claim before Stage.release_backlog(_, size) {
    next_input is none
      or (last Net.write_some returned :sent(sent) and sent == size)
      or last Net.is_open returned false
      or last Net.peek returned :has_input | :broken
  }

  if next_input is some(pipe) and pipes.write_some(pipe, @backlog) is some(size) {
    @release_backlog(size)
  } else {
    @release_backlog(@backlog.size)
  }

  @backlog.is_empty()
}

fn Stage.write_backlog(edit self, output: io.File) {
  claim before io.File.add(file, bytes) { identical(file, output) and bytes == old @backlog }
  claim if succeeds {
    io.File.add.calls.size == 1 and io.File.add returned _ and @backlog.is_empty()
  }

  output.add(@backlog)
  @release_backlog(@backlog.size)
}

// The flaw is the inspector's own, and isn't kept anywhere else, so it can't be lost on the way.
fn Stage.ending(self) -> Ending? {
  exit = try @exit
  is_at_end = exit.status is :exited(0) and (exit.complete or not @writes_file)
  flaw = if is_at_end { @inspector.flaw_at_end() } else { @inspector.flaw }
  bad_output = @file_fault else flaw.map(found => BadOutput.flawed(found))
  Ending { status: exit.status, has_all_output: exit.complete, bad_output }
}

// Holds all that's in the stage's output folder to the limit.
fn Stage.measure_folder(edit self, work: WorkingFolder) {
  if @file_fault is none and @inspector.max_size is some(limit) and work.is_output_over(limit) {
    @file_fault = :folder_over_limit(limit)
  }
}

// Checks the file that the stage wrote as if it were a stream, and adds it to `output`.
fn Stage.collect_file(edit self, link: Converter, work: WorkingFolder, output: io.File) {
  claim @exit == old @exit
    and @inspector.format == old @inspector.format
    and @inspector.max_size == old @inspector.max_size
  claim if succeeds {
    @inspector.stream == old @inspector.stream + output_in_file()
  }

  // The file is only looked for after a clean exit.
  claim before WorkingFolder.open_output {
    (old @exit) is some(exit) and exit.status is :exited(0) and exit.complete
  }

  // It only passes if its whole folder is within the limit, and it has been read to its end.
  claim if succeeds and @ending() is some(ending) and endings.went_well(ending) {
    last io.File.next_at returned none
      and if @inspector.max_size is some(limit) { is_folder_within(limit) } else { true }
  }

  exit = @exit else panic("every process has ended")
  @measure_folder(work)
  if exit.status is not :exited(0) or not exit.complete or @file_fault is not none { return }

  match work.open_output(link.picks_file_name()) {
    :bad(fault) => @file_fault = fault
    :found(file) => {
      var at: Size = 0
      while file.next_at(edit at) is some(chunk) {
        invariant @inspector.stream == old @inspector.stream + output_in_file()

        if @inspector.add(chunk) is not none { return }
        @backlog.extend(chunk)
        @write_backlog(output)
      }
    }
  }
}

fn Stage.has_ended_well(self) -> Bool { @ending() is some(ending) and ending.fault() is none }

spec fn Stage.is_new(self) -> Bool {
  @exit is none and @inspector.stream.size == 0 and @backlog.size == 0
}

spec fn Stage.has_failed(self) -> Bool {
  @inspector.flaw is not none
    or @file_fault is not none
    or (@ending() is some(ending) and not endings.went_well(ending))
}

type Pipeline { stages: List<Stage> = [], processes: Children<Int>, time_limit: Duration }

// All that the stage's process has been reported to write, so far.
spec fn output_of(stage: Int) -> [u8] {
  Children<Int>.next.calls.flat_map(call => {
    if call.result is some(some(:output(index, chunk))) and index == stage { chunk } else { [] }
  })
}

// All that has been read from the last stage's output file.
spec fn output_in_file() -> [u8] {
  io.File.next_at.calls.flat_map(call => if call.result is some(some(chunk)) { chunk } else { [] })
}

spec fn whole_output_of(stage: Int, link: Converter) -> [u8] {
  if link.writes_file() { output_of(stage) + output_in_file() } else { output_of(stage) }
}

spec fn is_folder_within(limit: Int) -> Bool {
  last WorkingFolder.is_output_over(_, measured_against) returned false
    and measured_against == limit
}

// Whether only the first converter reads a file, and only the last writes one.
pub spec fn is_leg(route: [Converter]) -> Bool {
  every index in 1..route.size {
    not route[index - 1].writes_file() and not route[index].reads_file()
  }
}

// Whether these are the converter's own words, with no change but the working folder's paths.
spec fn is_command_of(link: Converter, words: [Text], work: read WorkingFolder?) -> Bool {
  if link.uses_files() and work is some(folder) {
    words == link.command.map(word => folder.paths.fill_in(word))
  } else {
    words == link.command
  }
}

// Whether its process has been reported to exit with 0, and to leave no work running.
spec fn has_exited_cleanly(stage: Int) -> Bool {
  any Children<Int>.next returned some(:exited(index, exit)) {
    index == stage and exit.status is :exited(0) and exit.complete
  }
}

// Feeds `source` through the route, adds the last stage's output to `output` whatever becomes of
// the chain, and reports on each stage once they have all ended. If the first converter reads a
// file, that has to be in `work` already, and `source` isn't used.
pub fn run(
  route: [Converter],
  tools: Drawer,
  source: Path,
  output: io.File,
  conditions: Conditions,
  work: read WorkingFolder? = none,
) -> List<StageReport> {
  proved require is_leg(route)
  proved require work is not none or every link in route { not link.uses_files() }
  claim if succeeds { result.size == route.size }

  // The claims of these functions say when a stage may be cut off, or its output let go.
  claim if succeeds { Children<Int>.stop_all never called }
  claim never uses Children.stop except [Pipeline.stop_from, Children.stop_all]
  claim never uses Children.close except [Pipeline.pass_on]
  claim never uses Stage.release_backlog except [Stage.feed, Stage.write_backlog]

  // No input waits in `Children`, and no process is just dropped, so each gets time to clean up.
  claim never uses Children.send
  claim if fails {
    Children<Int>.stop_all called or Pipeline.run_to_end returned _
  }

  // A stage only gets a clean record if it exited cleanly, and all its output fits its format.
  claim if succeeds {
    every stage, report in result {
      if endings.went_well(report.ending) {
        has_exited_cleanly(stage)
          and tools.format(route[stage].to) is some(format)
          and inspection.fits(whole_output_of(stage, route[stage]), format)
      }
    }
  }

  // Nor does it get one if it wrote more than the limit, whether or not the rest was passed on.
  claim if succeeds {
    every stage, report in result {
      if endings.went_well(report.ending) {
        whole_output_of(stage, route[stage]).size <= conditions.max_output
      }
    }
  }

  // An output file is only looked for after a clean exit. It only passes if it was read to its end,
  // and all of its folder was within the limit.
  claim before WorkingFolder.open_output { has_exited_cleanly(route.size - 1) }
  claim if succeeds {
    every stage, report in result {
      if route[stage].writes_file() and endings.went_well(report.ending) {
        last io.File.next_at returned none and is_folder_within(conditions.max_output)
      }
    }
  }

  // The programs that it starts are the route's, in order, and each is filed under its own stage.
  // A command that can't be started, such as one with no name, has no words.
  claim before exec.start(command, _) {
    route.get(Children<Int>.add.calls.size) is some(link)
      and (command.words().is_empty() or is_command_of(link, command.words(), work))
  }

  claim before Children<Int>.add(_, stage, filed, _, _) {
    stage == Children<Int>.add.calls.size
      and last exec.start returned started
      and identical(started, filed)
  }

  var pipeline = Pipeline {
    processes: Children<Int>.new(max_queued_bytes: 0),
    time_limit: conditions.time_limit,
  }

  {
    for index, link in route {
      invariant pipeline.stages.size == index
      invariant Children<Int>.add.calls.size == index
      invariant every at, stage in pipeline.stages {
        stage.is_new()
          and tools.format(route[at].to) == stage.inspector.format
          and stage.inspector.max_size == conditions.max_output
      }

      // The first converter gets the file itself, so it can seek in it, or open /dev/stdin.
      input: exec.Stdio = if index > 0 {
        :pipe
      } else if link.reads_file() {
        :discard
      } else {
        :file(source, :read)
      }

      pipeline.start(link, tools, input, conditions, work)
    }

    pipeline.run_to_end(output, work)
  } catch e {
    if work is none {
      pipeline.processes.stop_all()
    } else {
      despite_ctrl_c(() => pipeline.processes.stop_all())
    }

    fail e
  }

  if route.last() is some(link) and link.writes_file() {
    folder = work else panic("a converter that uses files has a working folder")
    pipeline.stages[route.size - 1].collect_file(link, folder, output)
  }

  pipeline.stages.map(stage => stage.report())
}

fn command_line(link: Converter, work: read WorkingFolder?) -> List<Text> {
  if not link.uses_files() { return link.command }

  folder = work else panic("a converter that uses files has a working folder")
  link.command.map(word => folder.paths.fill_in(word))
}

fn Pipeline.start(
  edit self,
  link: Converter,
  tools: Drawer,
  input: exec.Stdio,
  conditions: Conditions,
  work: read WorkingFolder?,
) {
  // A converter is only said not to start if it wouldn't with no file to open for it.
  claim before Children<Int>.add(_, _, filed, _, _) {
    filed is not :failed(_) or any exec.start(_, streams) returned :failed(_) | :not_runnable {
      streams.input is not :file(_, _)
    }
  }

  // One that starts is filed with its own input, so no other converter's is fed in its place.
  claim if succeeds {
    not exec.start returned :started(_)
      or (@stages.last() is some(stage)
        and any Exec.stream(_, stream) returned pipe {
          stream is :input and identical(pipe, stage.input)
        })
  }

  output: exec.Stdio = if link.writes_file() { :discard } else { :pipe }
  started = launch.start(command_line(link, work), input, output, conditions.folder)
  pipe = if started is :started(process) { Exec.stream(process, :input) } else { none }
  if not @processes.add(@stages.size, started, stop: exec.StopOptions { grace: launch.grace }) {
    panic("each stage has its own number")
  }

  format = tools.format(link.to) else panic("the drawer declares each converter's formats")
  @stages.push(Stage {
    inspector: Inspector(format, conditions.max_output),
    writes_file: link.writes_file(),
    input: pipe,
  })
}

// Whether each stage's inspector has seen just what its process wrote, and a clean exit is real.
spec fn is_up_to_date(stages: [Stage], at_start: [Stage]) -> Bool {
  stages.size == at_start.size and every index, stage in stages {
    stage.inspector.format == at_start[index].inspector.format
      and stage.inspector.max_size == at_start[index].inspector.max_size
      and stage.inspector.stream == output_of(index)
      and if stage.exit is some(exit) and exit.status is :exited(0) and exit.complete {
        has_exited_cleanly(index)
      } else {
        true
      }
  }
}

fn Pipeline.run_to_end(edit self, output: io.File, work: read WorkingFolder?) {
  proved require every stage in @stages { stage.is_new() }
  claim if succeeds { is_up_to_date(@stages, old @stages) }

  // Nothing of the last stage's output is left unwritten.
  claim if succeeds {
    @stages.last() is none or @stages[@stages.size - 1].backlog.is_empty()
  }

  var last_look = Clock.monotonic()
  while not @processes.is_empty() {
    invariant is_up_to_date(@stages, old @stages)

    holdup = @stages.find_where(stage => stage.exit is none and not stage.is_held_back)
    round_start = Clock.monotonic()
    tasks.limit_waits(tick, () => @wait())
    if tasks.is_canceled() { fail output.error(:canceled) }

    while @processes.next() is some(event) { @handle(event) }

    for index in 0..@stages.size - 1 { @pass_on(index) }

    edit last = @stages.last() else panic("there's a stage for each process")
    last.write_backlog(output)

    // A round may take only microseconds, and the folder may hold many files.
    if work is some(folder) and Clock.monotonic() - last_look >= tick {
      @watch_folder(folder)
      last_look = Clock.monotonic()
    }

    // A much longer round means that this program was suspended or stuck on its disk, which isn't
    // the converter's doing.
    if holdup is some(index) {
      @charge(index, min(Clock.monotonic() - round_start, tick * 2))
    }
  }
}

// Waits for news of a process, or for room in a pipe that a backlog is ready for.
fn Pipeline.wait(edit self) {
  var inputs = List<exec.Awaited>()
  for index in 1..@stages.size {
    earlier = @stages[index - 1]
    if earlier.backlog.is_empty() or not earlier.inspector.has_good_opening() { continue }
    if @stages[index].input is some(pipe) { inputs.push(:writable(pipe)) }
  }

  var reads = ReadChecker {}
  if inputs.is_empty() {
    @wait_for_news(edit reads)
  } else {
    _ = tasks.race(() => @wait_for_news(edit reads), () => wait_for_room(inputs))
  }

  if reads.has_failed { fail PipeFault {} }
}

fn Pipeline.wait_for_news(edit self, edit reads: ReadChecker) {
  with Net = edit reads { @processes.wait() }
}

fn wait_for_room(inputs: [exec.Awaited]) {
  if Exec.wait_for_any(inputs) is :unknown { _ = tasks.sleep(1ms) }
}

// Stops a converter whose output folder is over the limit. Unlike a stream, its output can't be
// dropped meanwhile, so it's killed if it's still running at the next look.
fn Pipeline.watch_folder(edit self, work: WorkingFolder) {
  index = @stages.size - 1
  if not @stages[index].writes_file { return }
  process = @processes.child(index) else return

  if @stages[index].file_fault is not none {
    _ = Exec.signal(process, :kill, true)  // This fails if it has just ended.
    return
  }

  @stages[index].measure_folder(work)
  if @stages[index].file_fault is not none { @stop_from(index) }
}

// Only the stage that the others are waiting for is charged, so a hang is never blamed on a stage
// that's merely blocked by it.
fn Pipeline.charge(edit self, index: Int, time: Duration) {
  @stages[index].time_used += time
  if @stages[index].time_used >= @time_limit { @processes.set_time_limit(index, 0s) }
}

fn Pipeline.handle(edit self, event: children.Event<Int>) {
  match event {
    :output(index, chunk) => {
      edit stage = @stages[index]
      is_stopped = stage.inspector.flaw is not none
      if stage.inspector.add(chunk) is none {
        stage.backlog.extend(chunk)
      } else if not is_stopped {
        @stop_from(index)
      }
    }
    :error(index, chunk) => {
      edit stage = @stages[index]
      stage.errors = copy concat([stage.errors, chunk]).last_items(kept_error_bytes)
    }
    :exited(index, exit) => {
      @stages[index].exit = exit
      if not @stages[index].has_ended_well() { @stop_from(index + 1) }
    }
    :writable(_) => {}  // Nothing is sent through `Children`.
  }
}

// The earlier stages run on, since one of them may yet turn out to be the cause.
fn Pipeline.stop_from(edit self, first: Int) {
  // No stage is stopped unless it has failed, or an earlier one has.
  proved require any index, stage in @stages { index <= first and stage.has_failed() }
  claim before Children<Int>.stop(_, index) { index >= first }

  for index in first..@stages.size { @processes.stop(index) }
}

// Gives a stage's output to the next.
fn Pipeline.pass_on(edit self, index: Int) {
  claim before Stage.feed(_, pipe) { identical(pipe, (old @stages)[index + 1].input) }

  // The next stage only sees its input end if that input is whole.
  claim before Children<Int>.close(_, next) {
    next == index + 1
      and (old @stages)[index].ending() is some(ending)
      and endings.went_well(ending)
      and ((old @stages)[index].backlog.is_empty() or last Stage.feed returned true)
  }

  input = @stages[index + 1].input
  edit stage = @stages[index]
  if not stage.inspector.has_good_opening() { return }

  is_all_sent = stage.backlog.is_empty() or stage.feed(input)
  stage.is_held_back = stage.backlog.size > max_backlog_bytes
  @processes.pause(index, :output, stage.is_held_back)
  if is_all_sent and stage.has_ended_well() { @processes.close(index + 1) }
}

fn Stage.report(self) -> StageReport {
  StageReport {
    ending: @ending() else panic("every process has ended"),
    last_words: (@errors.utf8_lossy().trim().lines().last() else "").trim(),
  }
}
