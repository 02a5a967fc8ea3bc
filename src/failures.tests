// What a run does when a converter or the disk fails, or a signal stops it.
import exec { Script }
import server/scenarios { CommandResult, main_host, read_file, wait, write_file }
import ./helpers { convert, start_converting, writes }
import ./office {
  as_saved, cheapest_route, direct_route, expect_blameless_failure, in_office, leave_free,
}

with scenarios

test "a converter that fails is planned around, and the note has the new route's losses" {
  in_office(() => {
    Exec.register("unrtf", Script {
      code: 1,
      steps: [:stdout("cla"), :stderr("bad \u{1b}table\n")],
    })

    failure = "unrtf failed after wpd2rtf: it exited with code 1, and said: bad \u{fffd}table"
    note = direct_route + "Planned around: {failure}\n"
    expect convert("a.wpd") == CommandResult {
      stdout: note + "Delivered: out/a.wpd.txt\n\n",
      stderr: "readable: a.wpd: {failure}\n",
    }

    expect read_file("out/a.wpd.txt") == "claim 1, directly"
    expect read_file("out/a.wpd.txt.note") == as_saved(note)
  })
}

test "a failure is no excuse to lose what's required" {
  in_office(() => {
    Exec.register("wpd2rtf", Script { code: 1, steps: [:stdout("RTF claim")] })
    result = convert("a.wpd --keep tracked-changes")
    expect result.exit_code == 1
      and result.stderr.lines() == [
        "readable: a.wpd: wpd2rtf failed: it exited with code 1",
        "readable: a.wpd: no route from wpd to txt without wpd2rtf keeps all that you require "
          + "(the cheapest would lose tracked-changes)",
      ]
    expect not Exec.calls.has(["wpd2txt"])
    expect read_file("out/a.wpd.txt") is none and read_file("out/a.wpd.txt.note") is none
  })
}

test "with no route left, what the user left out is named, and then what failed" {
  in_office(() => {
    Exec.register("unrtf", each(Script { code: 1 }, Script { runnable: false }))
    expect convert("a.wpd --without wpd2txt").stderr.lines().last()
      == "readable: a.wpd: no route from wpd to txt without wpd2txt, unrtf"
  })
}

test "whichever call to the disk fails, the result is the cheapest route's, or the file fails" {
  in_office(() => {
    call = each(0..=120)
    main_host().edit_disk(disk => { disk.failing_calls = [call] })
    result = convert("a.wpd")
    has_failed = main_host().edit_disk(disk => disk.failing_calls.is_empty())
    if call == 120 { expect not has_failed }  // So no call was left out.

    main_host().edit_disk(disk => { disk.failing_calls = [] })
    match read_file("out/a.wpd.txt") {
      some(delivered) => expect delivered == "claim 1, by way of RTF"
      none if result.stderr.starts_with("readable: drawer: ") => expect result.exit_code == 2
      none => expect_blameless_failure(result)
    }
  })
}

test "a runaway is planned around before it fills the disk, but a full disk fails the file" {
  in_office(() => {
    Exec.register("unrtf", writes("claim ".repeat(100_000)))
    leave_free(100_000)
    expect convert("a.wpd --max-output 200000").exit_code == 1 and not Exec.calls.has(["wpd2txt"])
    expect read_file("out/a.wpd.txt") is none

    result = convert("a.wpd --max-output 50000")
    expect result.stderr
      == "readable: a.wpd: unrtf failed after wpd2rtf: "
        + "its output was over the limit of 50000 bytes\n"
    expect result.exit_code == 0 and read_file("out/a.wpd.txt") == "claim 1, directly"
  })
}

test "the limit is for each converter by itself, in each attempt, and not for a copy" {
  in_office(() => {
    Exec.register(each("wpd2rtf", "unrtf"), writes("RTF ".repeat(6)))
    expect convert("a.wpd --max-output 17").exit_code == 0
    expect read_file("out/a.wpd.txt") == "claim 1, directly"

    write_file("b.wpd", "WPC claim 2")
    expect convert("b.wpd --max-output 24").stderr == ""

    expect convert("memo --from txt --max-output 1").exit_code == 0
    expect read_file("out/memo.txt") == "OLE"
  })
}

test "a converter that failed on one file is still tried on the next" {
  in_office(() => {
    write_file("b.wpd", "WPC claim 2")
    Exec.register_once("unrtf", Script { code: 1 })
    expect convert("a.wpd b.wpd").exit_code == 0
    expect read_file("out/a.wpd.txt") == "claim 1, directly"
    expect read_file("out/b.wpd.txt") == "claim 1, by way of RTF"
  })
}

test "whatever fails, a result is all of one route's output, and its note is that route's" {
  in_office(() => {
    result = simulate(() => convert("a.wpd"))
    delivered = read_file("out/a.wpd.txt") else {
      expect result.exit_code != 0
      return
    }

    note = read_file("out/a.wpd.txt.note") else "no note"
    expect (delivered == "claim 1, by way of RTF" and note.contains(cheapest_route))
      or (delivered == "claim 1, directly" and note.contains(direct_route))
  })
}

test "a signal ends the run, and isn't taken for a converter's failure" {
  in_office(() => {
    write_file("b.wpd", "WPC claim 2")
    Exec.register("unrtf", Script { steps: [:stdout("claim"), :sleep(1h)] })
    process = start_converting("a.wpd b.wpd")
    wait(5s)
    process.signal(:term)
    expect process.wait_for_exit(5s) == 143
    expect process.stderr() == "readable: a.wpd: interrupted\n"
    expect Exec.calls.size == 2 and read_file("out/a.wpd.txt") is none
  })
}
