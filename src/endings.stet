// Judges how the stages of a chain ended, and which one is to blame.
import exec
import ./inspection { Flaw }

// What was wrong with a stage's output. Only one that writes a file can have any but the first.
pub type BadOutput =
  | flawed(Flaw)  // Its bytes failed their check.
  | folder_over_limit(Int)
  | no_file
  | several_files(Int)
  | not_regular_file

fn BadOutput.description(self) -> Text {
  match self {
    :flawed(flaw) => "its output {flaw.description()}"
    :folder_over_limit(limit) => "its output {Flaw.over_limit(limit).description()}"
    :no_file => "it wrote no output file"
    :several_files(count) => "it wrote {count} output files"
    :not_regular_file => "its output isn't a regular file"
  }
}

pub data Ending {
  status: exec.ExitStatus,
  has_all_output: Bool = true,  // It's false if a process that it left behind had to be killed.
  bad_output: BadOutput? = none,
}

pub spec fn went_well(ending: Ending) -> Bool {
  ending.status is :exited(0) and ending.has_all_output and ending.bad_output is none
}

pub fn Ending.is_over_limit(self) -> Bool {
  @bad_output is some(:flawed(:over_limit(_)) | :folder_over_limit(_))
}

// Says how the stage failed, or returns none if it didn't.
pub fn Ending.fault(self) -> Text? {
  claim (result is none) == went_well(self)

  // Bad output is why we stopped a stage, but only a symptom if it failed by itself.
  // Too much output is a fault however it ended, unless its time had already run out.
  if @bad_output is some(bad)
      and (@status is :exited(0) | :canceled or (@is_over_limit() and @status is not :timed_out)) {
    return bad.description()
  }

  match @status {
    :exited(0) if @has_all_output => none
    :exited(0) => "it exited with part of its work still running"
    :exited(code) => "it exited with code {code}"
    :killed(signal) => "it was killed by signal {signal}"
    :timed_out => "it ran out of time"
    :needs_terminal => "it tried to use the terminal"
    :not_runnable => "it couldn't start: it isn't a program"
    :failed(reason) => "it couldn't start: {reason}"
    :canceled | :too_large => "it was stopped"
  }
}

pub data Blame { stage: Size, fault: Text }

// Blames the first stage that failed, since the later ones didn't get their proper input. That's
// only fair if no stage is cut off by a later one's failure, which the pipeline sees to.
pub fn blame(endings: [Ending]) -> Blame? {
  claim (result is none) == every ending in endings { went_well(ending) }
  claim if result is some(found) {
    found.stage < endings.size
      and not went_well(endings[found.stage])
      and every earlier in endings[..found.stage] { went_well(earlier) }
  }

  for stage, ending in endings {
    if ending.fault() is some(fault) { return Blame { stage, fault } }
  }

  none
}
