// What's known of one converter while it runs, and the backlog of its output that has passed its
// check but hasn't been handed on yet.
import exec
import io
import net { ConnId, Net }
import ./endings { BadOutput, Ending }
import ./formats { Format }
import ./inspection { ByteLimit, Flaw, Inspector }
import ./pipes

pub data StageReport {
  ending: Ending,
  last_words: Text,  // The last line that it wrote to standard error.
}

const max_backlog_bytes = 256 << 10
const kept_error_bytes = 300

pub type Stage {
  pub readonly inspector: Inspector,
  pub readonly writes_file: Bool,  // Its inspector then sees nothing until it has exited cleanly.
  pub readonly input: ConnId?,  // The pipe that it reads, unless it's the first or couldn't start.
  pub readonly backlog: List<u8> = [],  // Its output that the next stage hasn't taken yet.
  pub is_held_back: Bool = false,  // The next stage's input is full, so this one isn't being read.
  pub time_used: Duration = 0s,
  pub exit: exec.RunResult? = none,
  pub file_fault: BadOutput? = none,  // What was wrong in its output folder, if it has one.
  errors: List<u8> = [],
  handed_on: ProofOnly<List<u8>> = proof_only([]),  // Its output that has left the backlog.
}
  // No byte of good output is dropped or repeated while it waits here.
  claim @inspector.flaw is not none or @handed_on + @backlog == @inspector.stream

pub fn Stage.new(
  format: Format,
  max_output: ByteLimit,
  writes_file: Bool,
  input: ConnId?,
) -> Stage {
  Stage { inspector: Inspector(format, max_output), writes_file, input }
}

pub spec fn Stage.is_new(self) -> Bool {
  @exit is none and @inspector.stream.size == 0 and @backlog.size == 0
}

// Checks a chunk of its output, and adds it to the backlog unless a flaw has been found by now.
pub fn Stage.add_output(edit self, chunk: [u8]) -> Flaw? {
  flaw = @inspector.add(chunk)
  if flaw is none { @backlog.extend(chunk) }
  flaw
}

pub fn Stage.add_errors(edit self, chunk: [u8]) {
  @errors = copy concat([@errors, chunk]).last_items(kept_error_bytes)
}

pub fn Stage.has_full_backlog(self) -> Bool { @backlog.size > max_backlog_bytes }

fn Stage.release_backlog(edit self, size: Size) {
  require size <= @backlog.size

  @handed_on = proof_only(@handed_on + @backlog[..size])
  @backlog.remove_range(0, size)
}

// Gives the next stage as much of the backlog as it has room for, and returns whether none is left.
// If that stage has gone, the backlog is dropped, so this one can still finish and be judged by
// itself, where a shell would have it killed by SIGPIPE.
//
// `Children.send` won't do, since a child is killed with no warning if it's stopped while bytes are
// queued for it there.
pub fn Stage.feed(edit self, next_input: ConnId?) -> Bool {
  claim if succeeds { result == @backlog.is_empty() }

  // Only the bytes that the pipe took leave the backlog, unless nobody is left to read it.
  claim before Net.write_some(_, bytes) { bytes == old @backlog }
  claim Stage.release_backlog.calls.size <= 1
  claim before Stage.release_backlog(_, size) {
    next_input is none
      or (last Net.write_some returned :sent(sent) and sent == size)
      or last Net.is_open returned false
      or last Net.peek returned :has_input | :broken
  }

  if next_input is some(pipe) and pipes.write_some(pipe, @backlog) is some(size) {
    @release_backlog(size)
  } else {
    @release_backlog(@backlog.size)
  }

  @backlog.is_empty()
}

pub fn Stage.write_backlog(edit self, output: io.File) {
  claim before io.File.add(file, bytes) { identical(file, output) and bytes == old @backlog }
  claim if succeeds {
    io.File.add.calls.size == 1 and io.File.add returned _ and @backlog.is_empty()
  }

  output.add(@backlog)
  @release_backlog(@backlog.size)
}

// The flaw is the inspector's own, and isn't kept anywhere else, so it can't be lost on the way.
pub fn Stage.ending(self) -> Ending? {
  exit = try @exit
  is_at_end = exit.status is :exited(0) and (exit.complete or not @writes_file)
  flaw = if is_at_end { @inspector.flaw_at_end() } else { @inspector.flaw }
  bad_output = @file_fault else flaw.map(found => BadOutput.flawed(found))
  Ending { status: exit.status, has_all_output: exit.complete, bad_output }
}

pub fn Stage.has_ended_well(self) -> Bool { @ending() is some(ending) and ending.fault() is none }

pub spec fn Stage.has_failed(self) -> Bool {
  @inspector.flaw is not none
    or @file_fault is not none
    or (@ending() is some(ending) and not endings.went_well(ending))
}

pub fn Stage.report(self) -> StageReport {
  StageReport {
    ending: @ending() else panic("every process has ended"),
    last_words: (@errors.utf8_lossy().trim().lines().last() else "").trim(),
  }
}
