// Who is blamed when a converter's process doesn't start.
import system { FsError }
import unix { SystemError }
import server/scenarios { read_file }
import ./helpers { convert }
import ./office { expect_blameless_failure, in_office }

with scenarios

test "a machine that can't start a process is no reason for a lossier route" {
  in_office(() => {
    reason = each(FsError.busy, FsError.too_many, FsError.other)
    for _ in 0..each(1, 2) { Exec.spawn.answer_next(:failed(reason)) }
    result = convert("a.wpd")
    expect result.exit_code == 1 and not result.stderr.contains("failed:")
    expect not Exec.calls.has(["wpd2txt"]) and read_file("out/a.wpd.txt") is none
  })
}

// What Linux can answer when a program is started, and whether it's the machine's fault.
table StartError | number: Int | reason: FsError | is_machines: Bool {
  enoent         | 2           | :missing        | false
  eio            | 5           | :other          | true
  e2big          | 7           | :too_large      | false
  eagain         | 11          | :busy           | true
  enomem         | 12          | :other          | true
  eacces         | 13          | :denied         | false
  enotdir        | 20          | :not_folder     | false
  enfile         | 23          | :too_many       | true
  emfile         | 24          | :too_many       | true
  etxtbsy        | 26          | :busy           | false
  eloop          | 40          | :invalid        | false
  elibbad        | 80          | :other          | false
  estale         | 116         | :other          | true
}

test "a converter that can't start is planned around, unless the machine is at fault" {
  in_office(() => {
    error = each(StartError.all)

    // It fails with the document as its input, and without.
    for _ in 0..2 { Exec.spawn.answer_next(:failed(error.reason)) }
    FileInfo.take_cause.answer_next(SystemError { number: error.number })
    result = convert("a.wpd")
    if error.is_machines {
      expect result.exit_code == 1 and read_file("out/a.wpd.txt") is none
    } else {
      expect result.exit_code == 0 and read_file("out/a.wpd.txt") == "claim 1, directly"
      expect result.stdout.contains("Planned around: wpd2rtf failed: it couldn't start")
    }
  })
}

test "a converter that does start isn't blamed for an error on opening the document" {
  in_office(() => {
    Exec.spawn.answer_next(:failed(each(StartError.all).reason))
    expect_blameless_failure(convert("a.wpd"))
  })
}
