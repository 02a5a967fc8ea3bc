// Starts a converter's process, and tells a converter that can't start from a failing machine.
import exec
import io
import system
import unix { FileInfo }

// How long a converter has to clean up when it's stopped, and its helpers have when it exits.
pub const grace = 2s

// A failed start is only returned if it's the converter's fault. A machine that's failing, or short
// of processes or files, is no reason for a lossier route, so then this call fails.
pub fn start(
  words: [Text],
  input: exec.Stdio,
  output: exec.Stdio,
  folder: Path,
) -> exec.StartResult {
  options = exec.Start { input, output, error: :pipe, folder, group: :tree(grace) }
  started = start_process(words, options)
  if started is :failed(reason) and not is_converters_fault(reason) {
    fail io.Error { path: words[0], reason }
  }

  started
}

// A start also opens the input file, and its error doesn't say which step failed. So it's tried
// again with a pipe that stays empty, and if that works, the converter wasn't at fault.
fn start_process(words: [Text], options: exec.Start) -> exec.StartResult {
  command = exec.any_program(words[0], words[1..])
  FileInfo.forget_causes()
  started = exec.start(command, options)
  :failed(reason) = started else return started
  :file(source, _) = options.input else return started

  FileInfo.forget_causes()
  retried = exec.start(command, exec.Start { ..options, input: :pipe })
  :started(process) = retried else return retried
  _ = exec.stop(process, :term, grace)
  fail io.error(source, reason)
}

// Judges the start that has just failed. Two of the reasons could mean either, so the system's own
// error decides. There's none if the start timed out, or if its outcome is unknown.
fn is_converters_fault(reason: system.FsError) -> Bool {
  match reason {
    :too_many | :canceled => false
    :busy | :other => {
      FileInfo.take_cause(reason) is some(cause)
        and cause.name() is not "EAGAIN" | "ENOMEM" | "EIO" | "ESTALE"
    }
    else => true
  }
}
