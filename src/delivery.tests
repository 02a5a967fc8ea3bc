// What a run leaves in the results folder, and what it does with the files that are there.
import server/scenarios {
  CommandResult, check_all_or_nothing, check_concurrent, read_file, remove_file, write_file,
}
import ./helpers { at_each_file_operation, convert, refusal, start_converting, writes }
import ./office { as_saved, cheapest_route, direct_route, in_office, leave_free, save_own_work }

with scenarios

test "a result is delivered with its note" {
  in_office(() => {
    expect convert("a.wpd")
      == CommandResult { stdout: cheapest_route + "Delivered: out/a.wpd.txt\n\n" }
    expect Exec.calls == [["wpd2rtf"], ["unrtf", "--text"]]
    expect read_file("out/a.wpd.txt") == "claim 1, by way of RTF"
    expect read_file("out/a.wpd.txt.note") == as_saved(cheapest_route)
  })
}

test "of two files with the same name, only the first is delivered" {
  in_office(() => {
    write_file("old/b", "WPC claim 2")
    write_file("new/b", "RTF claim 2")
    result = convert("old/b new/b")
    expect result.exit_code == 1
      and result.stderr == "readable: new/b: out/b.txt: it already exists\n"
    expect (read_file("out/b.txt.note") else "").contains("File: old/b\nRoute: wpd to txt")
  })
}

test "the user's files aren't overwritten" {
  in_office(() => {
    path = each("out/a.wpd.txt", "out/a.wpd.txt.note")
    write_file(path, "my own work, which took all week")
    expect convert("a.wpd") == refusal(1, "a.wpd: {path}: it already exists")
    expect read_file(path) == "my own work, which took all week"
  })
}

test "a note and a draft that a killed run left are replaced" {
  in_office(() => {
    write_file("out/a.wpd.txt.note", "Conversion note\n" + direct_route)
    write_file("out/.a.wpd.txt.partial", "claim")
    expect convert("a.wpd").exit_code == 0
    expect read_file("out/a.wpd.txt.note") == as_saved(cheapest_route)
    expect read_file("out/.a.wpd.txt.partial") is none
  })
}

test "a note that the user wrote on is kept, though its result was moved away" {
  in_office(() => {
    expect convert("a.wpd").exit_code == 0
    annotated = "Conversion note\n{cheapest_route}Claim 1 is on page 12.\n"
    write_file("out/a.wpd.txt.note", annotated)
    remove_file("out/a.wpd.txt")

    expect convert("a.wpd") == refusal(1, "a.wpd: out/a.wpd.txt.note: it already exists")
    expect read_file("out/a.wpd.txt.note") == annotated
  })
}

type Chore =
  | convert_cheaply
  | convert_directly
  | remove_result
  | remove_note
  | write_on_result
  | write_on_note

type Chores = List<Chore> where it.size <= 8

fn write_on(path: Str) {
  write_file(path, concat([read_file(path) else "", "my own work\n"]))
}

test "whatever the user does between runs, a run only fills names that are free" (chores: Chores) {
  in_office(() => {
    paths = ["out/a.wpd.txt", "out/a.wpd.txt.note"]
    for chore in chores {
      match chore {
        :remove_result => remove_file(paths[0])
        :remove_note => remove_file(paths[1])
        :write_on_result => write_on(paths[0])
        :write_on_note => write_on(paths[1])
        :convert_cheaply | :convert_directly => {
          before = paths.map(path => read_file(path))
          result =
            convert(if chore is :convert_cheaply { "a.wpd" } else { "a.wpd --without unrtf" })
          after = paths.map(path => read_file(path))
          if before.all(file => file is none) {
            expect result.exit_code == 0 and after.all(file => file is not none)
          } else {
            expect result.exit_code == 1 and after == before
          }
        }
      }
    }
  })
}

test "a file that the user saves during a run isn't overwritten either" {
  in_office(() => {
    path = each("out/a.wpd.txt", "out/a.wpd.txt.note")
    (result, was_saved) = at_each_file_operation(() => convert("a.wpd"), () => save_own_work(path))

    if was_saved == true {
      expect result.exit_code == 1 and result.stderr.contains("{path}: it already exists")
      for name in ["out/a.wpd.txt", "out/a.wpd.txt.note", "out/.a.wpd.txt.partial"] {
        expect if name == path { read_file(name) == "my own work" } else { read_file(name) is none }
      }
    } else {
      expect result.exit_code == 0 and read_file("out/a.wpd.txt") == "claim 1, by way of RTF"
    }
  })
}

// This check allows for just one right result, so there's just one route.
test "whatever happens to the machine, a result is whole or absent, and a rerun finishes it" {
  in_office(() => {
    check_all_or_nothing("--drawer drawer --into out a.wpd --without wpd2txt", ignored_files: [
      "out/a.wpd.txt.note", "out/.a.wpd.txt.partial",
    ])
  })
}

test "two runs at once don't mix one's result with the other's note" {
  in_office(() => {
    command = "--drawer drawer --into out a.wpd"
    check_concurrent(command, "{command} --keep page-numbers")
  })
}

test "a draft that doesn't fit on the disk is removed, even if the note's name is taken meanwhile" {
  in_office(() => {
    Exec.register("unrtf", writes("claim ".repeat(10_000)))
    leave_free(90_000)
    (result, _) =
      at_each_file_operation(() => convert("a.wpd"), () => save_own_work("out/a.wpd.txt.note"))
    expect result.exit_code == 1 and read_file("out/.a.wpd.txt.partial") is none
  })
}

test "wherever a signal lands, a rerun isn't refused for what the run left" {
  in_office(() => {
    process = start_converting("a.wpd")
    _ = at_each_file_operation(() => process.wait_for_exit(1m), () => process.signal(:term))

    if read_file("out/a.wpd.txt") is none { expect convert("a.wpd").exit_code == 0 }
    expect read_file("out/a.wpd.txt") == "claim 1, by way of RTF"
    expect read_file("out/a.wpd.txt.note") == as_saved(cheapest_route)
    expect read_file("out/.a.wpd.txt.partial") is none
  })
}
