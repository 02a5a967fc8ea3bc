// Runs a leg's converters at the same time, joined by pipes. Each pipe passes through this
// program, which checks what flows in it.
import children { Children }
import exec { Exec }
import io
import net { Net }
import tasks
import ./drawer { Converter, Drawer }
import ./endings
import ./inspection { ByteLimit }
import ./interrupts { despite_ctrl_c }
import ./launch
import ./output_files { is_folder_within, output_in_file }
import ./pipes { PipeFault, ReadChecker }
import ./stages { Stage, StageReport }
import ./wiring { Wiring }
import ./working_folder { WorkingFolder }

pub data Conditions {
  folder: Path,           // Where the converters run.
  time_limit: Duration,   // How long each one may hold up the chain.
  max_output: ByteLimit,  // How many bytes each one may write.
}

const tick = 250ms

type Pipeline {
  stages: List<Stage> = [],
  processes: Children<Int>,
  conditions: read Conditions,
  output_folder: read WorkingFolder?,  // Where the last stage writes, if it writes a file.
}

// All that the stage's process has been reported to write, so far.
spec fn output_of(stage: Int) -> [u8] {
  Children<Int>.next.calls.flat_map(call => {
    if call.result is some(some(:output(index, chunk))) and index == stage { chunk } else { [] }
  })
}

spec fn whole_output_of(stage: Int, link: Converter) -> [u8] {
  if link.writes_file() { output_of(stage) + output_in_file() } else { output_of(stage) }
}

// Whether only the first converter reads a file, and only the last writes one.
pub spec fn is_leg(leg: [Converter]) -> Bool {
  every index in 1..leg.size {
    not leg[index - 1].writes_file() and not leg[index].reads_file()
  }
}

// Whether these are the converter's own words, with no change but the working folder's paths.
spec fn is_command_of(link: Converter, words: [Text], wiring: Wiring) -> Bool {
  if link.uses_files() and wiring is :from_document(_, work) | :from_copy(work) {
    words == link.command.map(word => work.paths.fill_in(word))
  } else {
    words == link.command
  }
}

// Whether its process has been reported to exit with 0, and to leave no work running.
spec fn has_exited_cleanly(stage: Int) -> Bool {
  any Children<Int>.next returned some(:exited(index, exit)) {
    index == stage and exit.status is :exited(0) and exit.complete
  }
}

// Runs the leg, adds its last stage's output to `output` whatever becomes of the chain, and reports
// on each stage once they have all ended.
pub fn run(
  leg: [Converter],
  tools: Drawer,
  wiring: Wiring,
  output: io.File,
  conditions: Conditions,
) -> List<StageReport> {
  proved require is_leg(leg) and wiring.suits(leg)
  claim if succeeds { result.size == leg.size }

  // The claims of these functions say when a stage may be cut off, or its output let go.
  claim if succeeds { Children<Int>.stop_all never called }
  claim never uses Children.stop except [Pipeline.stop_from, Children.stop_all]
  claim never uses Children.close except [Pipeline.pass_on]
  claim never uses Stage.release_backlog except [Stage.feed, Stage.write_backlog]

  // No input waits in `Children`, and no process is just dropped, so each gets time to clean up.
  claim never uses Children.send
  claim if fails {
    Children<Int>.stop_all called or Pipeline.run_to_end returned _
  }

  // A stage only gets a clean record if it exited cleanly, and all its output fits its format.
  claim if succeeds {
    every stage, report in result {
      if endings.went_well(report.ending) {
        has_exited_cleanly(stage)
          and tools.format(leg[stage].to) is some(format)
          and inspection.fits(whole_output_of(stage, leg[stage]), format)
      }
    }
  }

  // Nor does it get one if it wrote more than the limit, whether or not the rest was passed on.
  claim if succeeds {
    every stage, report in result {
      if endings.went_well(report.ending) {
        whole_output_of(stage, leg[stage]).size <= conditions.max_output
      }
    }
  }

  // An output file is only looked for after a clean exit. It only passes if it was read to its end,
  // and all of its folder was within the limit.
  claim before WorkingFolder.open_output { has_exited_cleanly(leg.size - 1) }
  claim if succeeds {
    every stage, report in result {
      if leg[stage].writes_file() and endings.went_well(report.ending) {
        last io.File.next_at returned none and is_folder_within(conditions.max_output)
      }
    }
  }

  // The programs that it starts are the leg's, in order, and each is filed under its own stage.
  // A command that can't be started, such as one with no name, has no words.
  claim before exec.start(command, _) {
    leg.get(Children<Int>.add.calls.size) is some(link)
      and (command.words().is_empty() or is_command_of(link, command.words(), wiring))
  }

  claim before Children<Int>.add(_, stage, filed, _, _) {
    stage == Children<Int>.add.calls.size
      and last exec.start returned started
      and identical(started, filed)
  }

  // The only file that's opened as a converter's standard input is the leg's own input.
  claim before exec.start(_, streams) {
    if streams.input is :file(path, _) {
      match wiring {
        :pipes_only(document) | :from_document(document, _) => identical(path, document)
        :from_copy(work) => identical(path, work.input_path())
      }
    }
  }

  var pipeline = Pipeline {
    processes: Children<Int>.new(max_queued_bytes: 0),
    conditions,
    output_folder: wiring.output_folder(leg),
  }

  {
    for index, link in leg {
      invariant pipeline.stages.size == index
      invariant Children<Int>.add.calls.size == index
      invariant every at, stage in pipeline.stages {
        stage.is_new()
          and tools.format(leg[at].to) == stage.inspector.format
          and stage.inspector.max_size == conditions.max_output
      }

      input: exec.Stdio = if index == 0 { wiring.standard_input(link) } else { :pipe }
      pipeline.start(link, wiring.command(link), input, tools)
    }

    pipeline.run_to_end(output)
  } catch e {
    // A second Ctrl-C is how the user stops waiting for a converter. But it ends this program on
    // the spot, so it's held off if that would leave working files behind.
    if wiring.has_working_files() {
      despite_ctrl_c(() => pipeline.processes.stop_all())
    } else {
      pipeline.processes.stop_all()
    }

    fail e
  }

  if pipeline.output_folder is some(folder) {
    last = leg.size - 1
    output_files.collect(edit pipeline.stages[last], leg[last], folder, output)
  }

  pipeline.stages.map(stage => stage.report())
}

fn Pipeline.start(edit self, link: Converter, command: [Text], input: exec.Stdio, tools: Drawer) {
  // A converter is only said not to start if it wouldn't with no file to open for it.
  claim before Children<Int>.add(_, _, filed, _, _) {
    filed is not :failed(_) or any exec.start(_, streams) returned :failed(_) | :not_runnable {
      streams.input is not :file(_, _)
    }
  }

  // One that starts is filed with its own input, so no other converter's is fed in its place.
  claim if succeeds {
    not exec.start returned :started(_)
      or (@stages.last() is some(stage)
        and any Exec.stream(_, stream) returned pipe {
          stream is :input and identical(pipe, stage.input)
        })
  }

  output: exec.Stdio = if link.writes_file() { :discard } else { :pipe }
  started = launch.start(command, input, output, @conditions.folder)
  pipe = if started is :started(process) { Exec.stream(process, :input) } else { none }
  if not @processes.add(@stages.size, started, stop: exec.StopOptions { grace: launch.grace }) {
    panic("each stage has its own number")
  }

  format = tools.format(link.to) else panic("the drawer declares each converter's formats")
  @stages.push(Stage(format, @conditions.max_output, link.writes_file(), pipe))
}

// Whether each stage's inspector has seen just what its process wrote, and a clean exit is real.
spec fn is_up_to_date(stages: [Stage], at_start: [Stage]) -> Bool {
  stages.size == at_start.size and every index, stage in stages {
    stage.inspector.format == at_start[index].inspector.format
      and stage.inspector.max_size == at_start[index].inspector.max_size
      and stage.inspector.stream == output_of(index)
      and if stage.exit is some(exit) and exit.status is :exited(0) and exit.complete {
        has_exited_cleanly(index)
      } else {
        true
      }
  }
}

fn Pipeline.run_to_end(edit self, output: io.File) {
  proved require every stage in @stages { stage.is_new() }
  claim if succeeds { is_up_to_date(@stages, old @stages) }

  // Nothing of the last stage's output is left unwritten.
  claim if succeeds {
    @stages.last() is none or @stages[@stages.size - 1].backlog.is_empty()
  }

  var last_look = Clock.monotonic()
  while not @processes.is_empty() {
    invariant is_up_to_date(@stages, old @stages)

    holdup = @stages.find_where(stage => stage.exit is none and not stage.is_held_back)
    round_start = Clock.monotonic()
    tasks.limit_waits(tick, () => @wait())
    if tasks.is_canceled() { fail output.error(:canceled) }

    while @processes.next() is some(event) { @handle(event) }

    for index in 0..@stages.size - 1 { @pass_on(index) }

    edit last = @stages.last() else panic("there's a stage for each process")
    last.write_backlog(output)

    // A round may take only microseconds, and the folder may hold many files.
    if @output_folder is some(folder) and Clock.monotonic() - last_look >= tick {
      @watch_folder(folder)
      last_look = Clock.monotonic()
    }

    // A much longer round means that this program was suspended or stuck on its disk, which isn't
    // the converter's doing.
    if holdup is some(index) {
      @charge(index, min(Clock.monotonic() - round_start, tick * 2))
    }
  }
}

// Waits for news of a process, or for room in a pipe that a backlog is ready for.
fn Pipeline.wait(edit self) {
  var inputs = List<exec.Awaited>()
  for index in 1..@stages.size {
    earlier = @stages[index - 1]
    if earlier.backlog.is_empty() or not earlier.inspector.has_good_opening() { continue }
    if @stages[index].input is some(pipe) { inputs.push(:writable(pipe)) }
  }

  var reads = ReadChecker {}
  if inputs.is_empty() {
    @wait_for_news(edit reads)
  } else {
    _ = tasks.race(() => @wait_for_news(edit reads), () => wait_for_room(inputs))
  }

  if reads.has_failed { fail PipeFault {} }
}

fn Pipeline.wait_for_news(edit self, edit reads: ReadChecker) {
  with Net = edit reads { @processes.wait() }
}

// `:unknown` comes back at once, and means that it can't tell which pipes have room. The next round
// tries them all anyway, and the sleep keeps those rounds from spinning.
fn wait_for_room(inputs: [exec.Awaited]) {
  if Exec.wait_for_any(inputs) is :unknown { _ = tasks.sleep(1ms) }
}

// Stops a converter whose output folder is over the limit. Unlike a stream, its output can't be
// dropped meanwhile, so it's killed if it's still running at the next look.
fn Pipeline.watch_folder(edit self, work: WorkingFolder) {
  index = @stages.size - 1
  process = @processes.child(index) else return

  if @stages[index].file_fault is not none {
    _ = Exec.signal(process, :kill, true)  // This fails if it has just ended.
    return
  }

  output_files.measure(edit @stages[index], work)
  if @stages[index].file_fault is not none { @stop_from(index) }
}

// Only the stage that the others are waiting for is charged, so a hang is never blamed on a stage
// that's merely blocked by it.
fn Pipeline.charge(edit self, index: Int, time: Duration) {
  @stages[index].time_used += time
  if @stages[index].time_used >= @conditions.time_limit { @processes.set_time_limit(index, 0s) }
}

fn Pipeline.handle(edit self, event: children.Event<Int>) {
  match event {
    :output(index, chunk) => {
      is_stopped = @stages[index].inspector.flaw is not none
      if @stages[index].add_output(chunk) is not none and not is_stopped { @stop_from(index) }
    }
    :error(index, chunk) => @stages[index].add_errors(chunk)
    :exited(index, exit) => {
      @stages[index].exit = exit
      if not @stages[index].has_ended_well() { @stop_from(index + 1) }
    }
    :writable(_) => {}  // Nothing is sent through `Children`.
  }
}

// The earlier stages run on, since one of them may yet turn out to be the cause.
fn Pipeline.stop_from(edit self, first: Int) {
  // No stage is stopped unless it has failed, or an earlier one has.
  proved require any index, stage in @stages { index <= first and stage.has_failed() }
  claim before Children<Int>.stop(_, index) { index >= first }

  for index in first..@stages.size { @processes.stop(index) }
}

// Gives a stage's output to the next.
fn Pipeline.pass_on(edit self, index: Int) {
  claim before Stage.feed(_, pipe) { identical(pipe, (old @stages)[index + 1].input) }

  // The next stage only sees its input end if that input is whole.
  claim before Children<Int>.close(_, next) {
    next == index + 1
      and (old @stages)[index].ending() is some(ending)
      and endings.went_well(ending)
      and ((old @stages)[index].backlog.is_empty() or last Stage.feed returned true)
  }

  input = @stages[index + 1].input
  edit stage = @stages[index]
  if not stage.inspector.has_good_opening() { return }

  is_all_sent = stage.backlog.is_empty() or stage.feed(input)
  stage.is_held_back = stage.has_full_backlog()
  @processes.pause(index, :output, stage.is_held_back)
  if is_all_sent and stage.has_ended_well() { @processes.close(index + 1) }
}
