// These tests run the real main on a simulated machine.
import exec { Script }
import file_details
import io
import system { FsError }
import unix { SystemError }
import server/scenarios {
  CommandResult, HostProcess, check_all_or_nothing, check_concurrent, main_host, read_file,
  remove_file, run_command, wait, write_file,
}
import ./helpers { at_each_file_operation, convert, on_machine, refusal, start_converting, writes }

with scenarios

const office_drawer = """
  feature page-numbers
  feature tracked-changes
  format wpd
    begins "WPC"
  format rtf
    begins "RTF"
  format doc
    begins "OLE"
  format xls
    begins "OLE"
  format txt
    is text
  converter wpd2txt
    from wpd
    to txt
    cost 9
    loses tracked-changes
    run wpd2txt
  converter wpd2rtf
    from wpd
    to rtf
    cost 1
    loses nothing
    run wpd2rtf
  converter unrtf
    from rtf
    to txt
    cost 2
    loses page-numbers
    run unrtf --text
  """

fn in_office(scene: fn()) {
  on_machine(
    [("drawer", office_drawer), ("a.wpd", "WPC claim 1"), ("memo", "OLE")],
    [
      ("wpd2rtf", "RTF claim 1"),
      ("unrtf", "claim 1, by way of RTF"),
      ("wpd2txt", "claim 1, directly"),
    ],
    scene,
  )
}

fn plan(arguments: Str) -> CommandResult { run_command("--drawer drawer --plan {arguments}") }

const cheapest_route = """
  File: a.wpd
  Route: wpd to txt, at a cost of 3
    1. wpd2rtf (wpd to rtf) loses nothing
    2. unrtf (rtf to txt) loses page-numbers
  Lost: page-numbers

  """

const direct_route = """
  File: a.wpd
  Route: wpd to txt, at a cost of 9
    1. wpd2txt (wpd to txt) loses tracked-changes
  Lost: tracked-changes

  """

// The second part is what sha256sum prints for a.wpd.
fn as_saved(note: Str) -> Text {
  "Conversion note\n{note}SHA-256 of the document: "
    + "8d4d87b8a8e14187b4aad71188fab80d714885c3b676abcbbb007177ff4ecf71\n"
}

test "a plan shows the cheapest route that's allowed" {
  in_office(() => {
    expect plan("a.wpd") == CommandResult { stdout: cheapest_route + "\n" }
    expect plan("a.wpd --keep page-numbers") == CommandResult { stdout: direct_route + "\n" }
    expect plan("a.wpd --without unrtf") == CommandResult { stdout: direct_route + "\n" }
  })
}

test "a file with no route is told why" {
  in_office(() => {
    expect plan("a.wpd --to doc") == refusal(1, "a.wpd: no route from wpd to doc")
    expect plan("a.wpd --keep page-numbers --without wpd2txt") == refusal(
      1,
      "a.wpd: no route from wpd to txt without wpd2txt keeps all that you require "
        + "(the cheapest would lose page-numbers)",
    )
  })
}

test "every --keep counts, wherever it stands and for each file" {
  in_office(() => {
    write_file("b.wpd", "WPC claim 2")
    result = convert(
      each(
        "--keep page-numbers --keep tracked-changes a.wpd b.wpd",
        "--keep=tracked-changes a.wpd b.wpd --keep=page-numbers",
        "a.wpd --keep page-numbers b.wpd --keep tracked-changes --keep page-numbers",
      )
    )

    reason = "no route from wpd to txt keeps all that you require "
      + "(the cheapest would lose page-numbers)"
    expect result.exit_code == 1 and Exec.calls.is_empty()
    expect result.stderr == "readable: a.wpd: {reason}\nreadable: b.wpd: {reason}\n"
  })
}

test "a note says what was required and what was left out" {
  in_office(() => {
    expect convert("a.wpd --keep page-numbers --without unrtf --without wpd2rtf").exit_code == 0
    expect read_file("out/a.wpd.txt.note")
      == as_saved("{direct_route}Required: page-numbers\nLeft out: unrtf, wpd2rtf\n")
  })
}

test "a file that can't be identified needs --from" {
  in_office(() => {
    write_file("empty", "")
    expect plan("empty")
      == refusal(1, "empty: it begins like no format in the drawer, so name one with --from")
    expect plan("memo") == refusal(1, "memo: it could be doc or xls, so choose with --from")
    expect plan("memo --from rtf").stdout.contains("Route: rtf to txt")
  })
}

test "one bad file doesn't stop the others" {
  in_office(() => {
    expect plan("gone a.wpd") == CommandResult {
      ..refusal(1, "gone: no such file or folder"),
      stdout: cheapest_route + "\n",
    }
  })
}

test "a misspelled option or a bad drawer stops everything" {
  in_office(() => {
    expect plan("a.wpd --keep pages") == refusal(2, "the drawer has no feature called `pages`")
    expect plan("a.wpd --keep page-numbers --keep changes")
      == refusal(2, "the drawer has no feature called `changes`")
    expect plan("a.wpd --to text") == refusal(2, "the drawer has no format called `text`")
    expect plan("a.wpd --from wp") == refusal(2, "the drawer has no format called `wp`")
    expect plan("a.wpd --without x") == refusal(2, "the drawer has no converter called `x`")

    write_file("drawer", "format txt\nends 00")
    expect plan("a.wpd") == refusal(2, "drawer:2: a format has no `ends`")

    write_file("drawer", office_drawer + " # plain")
    result = convert("a.wpd")
    expect result.exit_code == 2 and result.stderr.contains("drawer:30: ") and Exec.calls.is_empty()
  })
}

test "--max-output takes only a whole number above 0" {
  in_office(() => {
    result = convert("a.wpd --max-output=" + each("0", "-1", "1.5", "1e3", "10k", "ten", ""))
    expect result.exit_code == 2
      and result.stderr.contains("--max-output")
      and Exec.calls.is_empty()
  })
}

test "it takes --into or --plan, and a plan runs nothing" {
  in_office(() => {
    result = run_command("--drawer drawer a.wpd " + each("", "--plan --into out"))
    expect result.exit_code == 2 and result.stderr.contains("give either --into or --plan")
    expect plan("a.wpd").exit_code == 0 and Exec.calls.is_empty()
  })
}

test "a result is delivered with its note" {
  in_office(() => {
    expect convert("a.wpd")
      == CommandResult { stdout: cheapest_route + "Delivered: out/a.wpd.txt\n\n" }
    expect Exec.calls == [["wpd2rtf"], ["unrtf", "--text"]]
    expect read_file("out/a.wpd.txt") == "claim 1, by way of RTF"
    expect read_file("out/a.wpd.txt.note") == as_saved(cheapest_route)
  })
}

test "of two files with the same name, only the first is delivered" {
  in_office(() => {
    write_file("old/b", "WPC claim 2")
    write_file("new/b", "RTF claim 2")
    result = convert("old/b new/b")
    expect result.exit_code == 1
      and result.stderr == "readable: new/b: out/b.txt: it already exists\n"
    expect (read_file("out/b.txt.note") else "").contains("File: old/b\nRoute: wpd to txt")
  })
}

test "a folder, or a file that isn't the text that it's said to be, is refused" {
  in_office(() => {
    write_file("box/scan", "\u{c}")
    expect convert("box") == refusal(1, "box: it's a folder")
    expect convert("box/scan --from txt")
      == refusal(1, "box/scan: it should already be txt, but is blank")
    expect read_file("out/scan.txt") is none and read_file("out/scan.txt.note") is none
  })
}

test "the user's files aren't overwritten" {
  in_office(() => {
    path = each("out/a.wpd.txt", "out/a.wpd.txt.note")
    write_file(path, "my own work, which took all week")
    expect convert("a.wpd") == refusal(1, "a.wpd: {path}: it already exists")
    expect read_file(path) == "my own work, which took all week"
  })
}

test "a note and a draft that a killed run left are replaced" {
  in_office(() => {
    write_file("out/a.wpd.txt.note", "Conversion note\n" + direct_route)
    write_file("out/.a.wpd.txt.partial", "claim")
    expect convert("a.wpd").exit_code == 0
    expect read_file("out/a.wpd.txt.note") == as_saved(cheapest_route)
    expect read_file("out/.a.wpd.txt.partial") is none
  })
}

test "a note that the user wrote on is kept, though its result was moved away" {
  in_office(() => {
    expect convert("a.wpd").exit_code == 0
    annotated = "Conversion note\n{cheapest_route}Claim 1 is on page 12.\n"
    write_file("out/a.wpd.txt.note", annotated)
    remove_file("out/a.wpd.txt")

    expect convert("a.wpd") == refusal(1, "a.wpd: out/a.wpd.txt.note: it already exists")
    expect read_file("out/a.wpd.txt.note") == annotated
  })
}

type Chore =
  | convert_cheaply
  | convert_directly
  | remove_result
  | remove_note
  | write_on_result
  | write_on_note

type Chores = List<Chore> where it.size <= 8

fn write_on(path: Str) {
  write_file(path, concat([read_file(path) else "", "my own work\n"]))
}

test "whatever the user does between runs, a run only fills names that are free" (chores: Chores) {
  in_office(() => {
    paths = ["out/a.wpd.txt", "out/a.wpd.txt.note"]
    for chore in chores {
      match chore {
        :remove_result => remove_file(paths[0])
        :remove_note => remove_file(paths[1])
        :write_on_result => write_on(paths[0])
        :write_on_note => write_on(paths[1])
        :convert_cheaply | :convert_directly => {
          before = paths.map(path => read_file(path))
          result =
            convert(if chore is :convert_cheaply { "a.wpd" } else { "a.wpd --without unrtf" })
          after = paths.map(path => read_file(path))
          if before.all(file => file is none) {
            expect result.exit_code == 0 and after.all(file => file is not none)
          } else {
            expect result.exit_code == 1 and after == before
          }
        }
      }
    }
  })
}

// Saves a file as another program would, unless the name is taken by then.
fn save_own_work(path: Str) -> Bool {
  is_free = read_file(path) is none
  if is_free { write_file(path, "my own work") }
  is_free
}

test "a file that the user saves during a run isn't overwritten either" {
  in_office(() => {
    path = each("out/a.wpd.txt", "out/a.wpd.txt.note")
    (result, was_saved) = at_each_file_operation(() => convert("a.wpd"), () => save_own_work(path))

    if was_saved == true {
      expect result.exit_code == 1 and result.stderr.contains("{path}: it already exists")
      for name in ["out/a.wpd.txt", "out/a.wpd.txt.note", "out/.a.wpd.txt.partial"] {
        expect if name == path { read_file(name) == "my own work" } else { read_file(name) is none }
      }
    } else {
      expect result.exit_code == 0 and read_file("out/a.wpd.txt") == "claim 1, by way of RTF"
    }
  })
}

fn set_mode(path: Path, mode: Int) {
  main_host().run_function(() => file_details.chmod(path, mode) catch _ { panic("it's there") })
}

// The mode of each file in the output folder that isn't the user's own work.
fn output_modes() -> List<Int> {
  main_host().run_function(() => list_output_modes() catch _ { panic("the folder can be read") })
}

fn list_output_modes() -> List<Int> {
  if not io.exists("out") { return [] }
  io.list_names("out").filter_map(name => {
    // A run may have removed it since it was listed.
    file = io.open("out/{name}") catch io.Error { reason: :missing, .. } { return none }
    if file.read_all() == "my own work".bytes { none } else { file_details.metadata_of(file).mode }
  })
}

type Permissions = Int where 0 <= it <= 0o777
type OthersPermissions = Int where 0 <= it <= 0o077

test "a result and its note are as open as their document, less the umask" (
  permissions: Permissions,
  umask: OthersPermissions,
  is_copied: Bool,
) {
  in_office(() => {
    set_mode("a.wpd", permissions | 0o400)
    main_host().edit_disk(disk => { disk.default_umask = umask })
    expect convert(if is_copied { "a.wpd --from txt" } else { "a.wpd" }).exit_code == 0

    var expected = 0o600
    for bit in [0o040, 0o020, 0o004, 0o002] {
      if (permissions & bit) != 0 and (umask & bit) == 0 { expected += bit }
    }

    expect output_modes() == [expected, expected]
  })
}

// The fake disk can't store an access list, so this answers for the next file that's asked about.
fn report_attribute(name: Str) {
  FileInfo.read_attributes.answer_next(:ok([copy "user.author".bytes, copy name.bytes]))
}

test "whatever its mode, a document with an access list gives group and others nothing" (
  permissions: Permissions,
  is_copied: Bool,
) {
  in_office(() => {
    set_mode("a.wpd", permissions | 0o600)
    report_attribute(each("system.posix_acl_access", "system.nfs4_acl"))
    main_host().edit_disk(disk => { disk.default_umask = 0 })
    expect convert(if is_copied { "a.wpd --from txt" } else { "a.wpd" }).exit_code == 0
    expect output_modes() == [0o600, 0o600]
  })
}

test "another attribute is no access list, and a disk that has no attributes has none" {
  in_office(() => {
    if each(true, false) {
      report_attribute("user.posix_acl_access")
    } else {
      FileInfo.read_attributes.answer_next(:failed(:unsupported))
    }

    expect convert("a.wpd").exit_code == 0 and output_modes() == [0o644, 0o644]
  })
}

test "a document fails if it can't be told whether it has an access list" {
  in_office(() => {
    FileInfo.read_attributes.answer_next(:failed(:other))
    expect convert("a.wpd").exit_code == 1 and output_modes().is_empty()
  })
}

// Looks whenever the program waits, as it does for each sync, until it exits.
fn expect_to_stay_private(process: HostProcess) {
  while process.exit_code() is none {
    expect output_modes().all(mode => mode == 0o600)
    wait(1ms)
  }
}

test "no draft is ever more open than its document, even if an open file takes its name" {
  in_office(() => {
    if each(true, false) {
      set_mode("a.wpd", 0o600)
    } else {
      report_attribute("system.posix_acl_access")
    }

    path = each("out/a.wpd.txt", "out/a.wpd.txt.note")
    process = start_converting("a.wpd")
    _ = at_each_file_operation(
      () => expect_to_stay_private(process),
      () => {
        expect output_modes().all(mode => mode == 0o600)
        save_own_work(path)
      },
    )
  })
}

// This check allows for just one right result, so there's just one route.
test "whatever happens to the machine, a result is whole or absent, and a rerun finishes it" {
  in_office(() => {
    check_all_or_nothing("--drawer drawer --into out a.wpd --without wpd2txt", ignored_files: [
      "out/a.wpd.txt.note", "out/.a.wpd.txt.partial",
    ])
  })
}

test "two runs at once don't mix one's result with the other's note" {
  in_office(() => {
    command = "--drawer drawer --into out a.wpd"
    check_concurrent(command, "{command} --keep page-numbers")
  })
}

test "a converter that fails is planned around, and the note has the new route's losses" {
  in_office(() => {
    Exec.register("unrtf", Script {
      code: 1,
      steps: [:stdout("cla"), :stderr("bad \u{1b}table\n")],
    })

    failure = "unrtf failed after wpd2rtf: it exited with code 1, and said: bad \u{fffd}table"
    note = direct_route + "Planned around: {failure}\n"
    expect convert("a.wpd") == CommandResult {
      stdout: note + "Delivered: out/a.wpd.txt\n\n",
      stderr: "readable: a.wpd: {failure}\n",
    }

    expect read_file("out/a.wpd.txt") == "claim 1, directly"
    expect read_file("out/a.wpd.txt.note") == as_saved(note)
  })
}

test "a failure is no excuse to lose what's required" {
  in_office(() => {
    Exec.register("wpd2rtf", Script { code: 1, steps: [:stdout("RTF claim")] })
    result = convert("a.wpd --keep tracked-changes")
    expect result.exit_code == 1
      and result.stderr.lines() == [
        "readable: a.wpd: wpd2rtf failed: it exited with code 1",
        "readable: a.wpd: no route from wpd to txt without wpd2rtf keeps all that you require "
          + "(the cheapest would lose tracked-changes)",
      ]
    expect not Exec.calls.has(["wpd2txt"])
    expect read_file("out/a.wpd.txt") is none and read_file("out/a.wpd.txt.note") is none
  })
}

test "with no route left, what the user left out is named, and then what failed" {
  in_office(() => {
    Exec.register("unrtf", each(Script { code: 1 }, Script { runnable: false }))
    expect convert("a.wpd --without wpd2txt").stderr.lines().last()
      == "readable: a.wpd: no route from wpd to txt without wpd2txt, unrtf"
  })
}

test "a machine that can't start a process is no reason for a lossier route" {
  in_office(() => {
    reason = each(FsError.busy, FsError.too_many, FsError.other)
    for _ in 0..each(1, 2) { Exec.spawn.answer_next(:failed(reason)) }
    result = convert("a.wpd")
    expect result.exit_code == 1 and not result.stderr.contains("failed:")
    expect not Exec.calls.has(["wpd2txt"]) and read_file("out/a.wpd.txt") is none
  })
}

// What Linux can answer when a program is started, and whether it's the machine's fault.
table StartError | number: Int | reason: FsError | is_machines: Bool {
  enoent         | 2           | :missing        | false
  eio            | 5           | :other          | true
  e2big          | 7           | :too_large      | false
  eagain         | 11          | :busy           | true
  enomem         | 12          | :other          | true
  eacces         | 13          | :denied         | false
  enotdir        | 20          | :not_folder     | false
  enfile         | 23          | :too_many       | true
  emfile         | 24          | :too_many       | true
  etxtbsy        | 26          | :busy           | false
  eloop          | 40          | :invalid        | false
  elibbad        | 80          | :other          | false
  estale         | 116         | :other          | true
}

test "a converter that can't start is planned around, unless the machine is at fault" {
  in_office(() => {
    error = each(StartError.all)

    // With the document, and without.

    // It fails with the document as its input, and without.
    for _ in 0..2 { Exec.spawn.answer_next(:failed(error.reason)) }
    FileInfo.take_cause.answer_next(SystemError { number: error.number })
    result = convert("a.wpd")
    if error.is_machines {
      expect result.exit_code == 1 and read_file("out/a.wpd.txt") is none
    } else {
      expect result.exit_code == 0 and read_file("out/a.wpd.txt") == "claim 1, directly"
      expect result.stdout.contains("Planned around: wpd2rtf failed: it couldn't start")
    }
  })
}

fn expect_blameless_failure(result: CommandResult) {
  expect result.exit_code == 1 and not result.stderr.contains("failed")
  expect not Exec.calls.has(["wpd2txt"]) and read_file("out/a.wpd.txt") is none
}

test "a converter that does start isn't blamed for an error on opening the document" {
  in_office(() => {
    Exec.spawn.answer_next(:failed(each(StartError.all).reason))
    expect_blameless_failure(convert("a.wpd"))
  })
}

test "whichever call to the disk fails, the result is the cheapest route's, or the file fails" {
  in_office(() => {
    call = each(0..=120)
    main_host().edit_disk(disk => { disk.failing_calls = [call] })
    result = convert("a.wpd")
    has_failed = main_host().edit_disk(disk => disk.failing_calls.is_empty())
    if call == 120 { expect not has_failed }  // So no call was left out.

    main_host().edit_disk(disk => { disk.failing_calls = [] })
    match read_file("out/a.wpd.txt") {
      some(delivered) => expect delivered == "claim 1, by way of RTF"
      none if result.stderr.starts_with("readable: drawer: ") => expect result.exit_code == 2
      none => expect_blameless_failure(result)
    }
  })
}

fn leave_free(bytes: Int) {
  main_host().edit_disk(disk => { disk.free_bytes = bytes })
}

test "a runaway is planned around before it fills the disk, but a full disk fails the file" {
  in_office(() => {
    Exec.register("unrtf", writes("claim ".repeat(100_000)))
    leave_free(100_000)
    expect convert("a.wpd --max-output 200000").exit_code == 1 and not Exec.calls.has(["wpd2txt"])
    expect read_file("out/a.wpd.txt") is none

    result = convert("a.wpd --max-output 50000")
    expect result.stderr
      == "readable: a.wpd: unrtf failed after wpd2rtf: "
        + "its output was over the limit of 50000 bytes\n"
    expect result.exit_code == 0 and read_file("out/a.wpd.txt") == "claim 1, directly"
  })
}

test "a draft that doesn't fit on the disk is removed, even if the note's name is taken meanwhile" {
  in_office(() => {
    Exec.register("unrtf", writes("claim ".repeat(10_000)))
    leave_free(90_000)
    (result, _) =
      at_each_file_operation(() => convert("a.wpd"), () => save_own_work("out/a.wpd.txt.note"))
    expect result.exit_code == 1 and read_file("out/.a.wpd.txt.partial") is none
  })
}

test "the limit is for each converter by itself, in each attempt, and not for a copy" {
  in_office(() => {
    Exec.register(each("wpd2rtf", "unrtf"), writes("RTF ".repeat(6)))
    expect convert("a.wpd --max-output 17").exit_code == 0
    expect read_file("out/a.wpd.txt") == "claim 1, directly"

    write_file("b.wpd", "WPC claim 2")
    expect convert("b.wpd --max-output 24").stderr == ""

    expect convert("memo --from txt --max-output 1").exit_code == 0
    expect read_file("out/memo.txt") == "OLE"
  })
}

test "a converter that failed on one file is still tried on the next" {
  in_office(() => {
    write_file("b.wpd", "WPC claim 2")
    Exec.register_once("unrtf", Script { code: 1 })
    expect convert("a.wpd b.wpd").exit_code == 0
    expect read_file("out/a.wpd.txt") == "claim 1, directly"
    expect read_file("out/b.wpd.txt") == "claim 1, by way of RTF"
  })
}

test "whatever fails, a result is all of one route's output, and its note is that route's" {
  in_office(() => {
    result = simulate(() => convert("a.wpd"))
    delivered = read_file("out/a.wpd.txt") else {
      expect result.exit_code != 0
      return
    }

    note = read_file("out/a.wpd.txt.note") else "no note"
    expect (delivered == "claim 1, by way of RTF" and note.contains(cheapest_route))
      or (delivered == "claim 1, directly" and note.contains(direct_route))
  })
}

test "a signal ends the run, and isn't taken for a converter's failure" {
  in_office(() => {
    write_file("b.wpd", "WPC claim 2")
    Exec.register("unrtf", Script { steps: [:stdout("claim"), :sleep(1h)] })
    process = start_converting("a.wpd b.wpd")
    wait(5s)
    process.signal(:term)
    expect process.wait_for_exit(5s) == 143
    expect process.stderr() == "readable: a.wpd: interrupted\n"
    expect Exec.calls.size == 2 and read_file("out/a.wpd.txt") is none
  })
}

test "wherever a signal lands, a rerun isn't refused for what the run left" {
  in_office(() => {
    process = start_converting("a.wpd")
    _ = at_each_file_operation(() => process.wait_for_exit(1m), () => process.signal(:term))

    if read_file("out/a.wpd.txt") is none { expect convert("a.wpd").exit_code == 0 }
    expect read_file("out/a.wpd.txt") == "claim 1, by way of RTF"
    expect read_file("out/a.wpd.txt.note") == as_saved(cheapest_route)
    expect read_file("out/.a.wpd.txt.partial") is none
  })
}
