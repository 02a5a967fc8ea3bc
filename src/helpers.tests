// What the tests that run the real main on a simulated machine have in common.
import exec { Script }
import sim
import server/scenarios { CommandResult, HostProcess, run_command, start_command }
import ./main

with scenarios

// A converter that reads all its input, and then writes this.
pub fn writes(text: Str) -> Script { Script { steps: [:read_to_end, :stdout(text)] } }

// Sets up a machine with these files, and with programs that each write the text beside their name.
pub fn on_machine(files: [(Str, [u8])], programs: [(Str, Str)], scene: fn()) {
  scenarios.run(main.main, autostart: false, files: files, () => {
    for (name, output) in programs { Exec.register(name, writes(output)) }
    scene()
  })
}

const usual_options = "--drawer drawer --into out"

pub fn convert(arguments: Str) -> CommandResult { run_command("{usual_options} {arguments}") }

pub fn start_converting(arguments: Str) -> HostProcess {
  start_command("{usual_options} {arguments}")
}

pub fn refusal(exit_code: Int, message: Str) -> CommandResult {
  CommandResult { exit_code, stderr: "readable: {message}\n" }
}

// Has the test run once for each file operation that the program makes during `run`, with the
// program paused just before that one while `meanwhile` acts. It's also run once undisturbed, and
// then the second result is none.
pub fn at_each_file_operation<A, B>(
  run: concurrent fn() -> A,
  meanwhile: concurrent fn() -> B,
  max_pause: Duration = 1m,
) -> (A, B?) {
  // They're counted in a rehearsal, which leaves nothing else behind.
  counted = sim.in_own_run(() => {
    before = sim.file_operations()
    _ = run()
    copy "{sim.file_operations() - before}".bytes
  })

  count = counted.to_int() else panic("it was written as a number")
  operation = each(1..=count + 1)
  results = sim.pause_at_file_operation(operation, max_pause, () => run(), _ => meanwhile())
  expect count > 0 and (results.1 is none) == (operation > count)  // So none was left out.
  results
}
