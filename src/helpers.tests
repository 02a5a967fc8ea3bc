// What the tests that run the real main on a simulated machine have in common.
import exec { Script }
import server/scenarios { CommandResult, HostProcess, run_command, start_command }
import ./main

with scenarios

// A converter that reads all its input, and then writes this.
pub fn writes(text: Str) -> Script { Script { steps: [:read_to_end, :stdout(text)] } }

// Sets up a machine with these files, and with programs that each write the text beside their name.
pub fn on_machine(files: [(Str, [u8])], programs: [(Str, Str)], scene: fn()) {
  scenarios.run(main.main, autostart: false, files: files, () => {
    for (name, output) in programs { Exec.register(name, writes(output)) }
    scene()
  })
}

const usual_options = "--drawer drawer --into out"

pub fn convert(arguments: Str) -> CommandResult { run_command("{usual_options} {arguments}") }

pub fn start_converting(arguments: Str) -> HostProcess {
  start_command("{usual_options} {arguments}")
}

pub fn refusal(exit_code: Int, message: Str) -> CommandResult {
  CommandResult { exit_code, stderr: "readable: {message}\n" }
}
