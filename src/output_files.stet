// Measures and collects the output of a converter that writes a file.
import io
import ./drawer { Converter }
import ./endings
import ./stages { Stage }
import ./working_folder { WorkingFolder }

// All that has been read from the output file.
pub spec fn output_in_file() -> [u8] {
  io.File.next_at.calls.flat_map(call => if call.result is some(some(chunk)) { chunk } else { [] })
}

pub spec fn is_folder_within(limit: Int) -> Bool {
  last WorkingFolder.is_output_over(_, measured_against) returned false
    and measured_against == limit
}

// Holds all that's in the stage's output folder to the limit.
pub fn measure(edit stage: Stage, work: WorkingFolder) {
  if stage.file_fault is none
      and stage.inspector.max_size is some(limit)
      and work.is_output_over(limit) {
    stage.file_fault = :folder_over_limit(limit)
  }
}

// Checks the file that the stage wrote as if it were a stream, and adds it to `output`.
pub fn collect(edit stage: Stage, link: Converter, work: WorkingFolder, output: io.File) {
  claim stage.exit == old stage.exit
    and stage.inspector.format == old stage.inspector.format
    and stage.inspector.max_size == old stage.inspector.max_size
  claim if succeeds {
    stage.inspector.stream == old stage.inspector.stream + output_in_file()
  }

  // The file is only looked for after a clean exit.
  claim before WorkingFolder.open_output {
    (old stage.exit) is some(exit) and exit.status is :exited(0) and exit.complete
  }

  // It only passes if its whole folder is within the limit, and it has been read to its end.
  claim if succeeds and stage.ending() is some(ending) and endings.went_well(ending) {
    last io.File.next_at returned none
      and if stage.inspector.max_size is some(limit) { is_folder_within(limit) } else { true }
  }

  exit = stage.exit else panic("every process has ended")
  measure(edit stage, work)
  if exit.status is not :exited(0) or not exit.complete or stage.file_fault is not none { return }

  match work.open_output(link.picks_file_name()) {
    :bad(fault) => stage.file_fault = fault
    :found(file) => {
      var at: Size = 0
      while file.next_at(edit at) is some(chunk) {
        invariant stage.inspector.stream == old stage.inspector.stream + output_in_file()

        if stage.add_output(chunk) is not none { return }
        stage.write_backlog(output)
      }
    }
  }
}
