// Runs the real main with --resume, on a simulated machine. test/resume.sh uses a real disk.
import exec { Script }
import file_details
import io
import system { FileTime }
import server/scenarios {
  CommandResult, main_host, read_file, read_file_bytes, remove_file, run_command, write_file,
}
import ./helpers { at_each_file_operation, convert, on_machine, start_converting, writes }
import ./main

with scenarios

const picky_drawer = """
  feature pages
  feature page
  format wp
    begins "WP"
  format txt
    is text
  converter picky
    from wp
    to txt
    cost 1
    loses nothing
    run picky

  """

const rough_converter = """
  converter rough
    from wp
    to txt
    cost 4
    loses pages
    run rough
  """

fn with_batch(scene: fn()) {
  on_machine(
    [("drawer", picky_drawer), ("a", "WP first"), ("b", "WP odd")],
    [("picky", "all of it"), ("rough", "most of it")],
    scene,
  )
}

fn resume(arguments: Str) -> CommandResult { convert("--resume {arguments}") }

fn picky_note(file: Str) -> Text {
  "File: {file}\nRoute: wp to txt, at a cost of 1\n"
    + "  1. picky (wp to txt) loses nothing\nLost: nothing\n"
}

fn rough_note(file: Str) -> Text {
  "File: {file}\nRoute: wp to txt, at a cost of 4\n  1. rough (wp to txt) loses pages\n"
    + "Lost: pages\nPlanned around: picky failed: it exited with code 1\n"
}

fn delivered(note: Str, file: Str) -> Text { "{note}Delivered: out/{file}.txt\n\n" }

fn earlier(note: Str, file: Str) -> Text { "{note}Delivered earlier: out/{file}.txt\n\n" }

fn saved_files() -> List<List<u8>?> {
  ["out/a.txt", "out/a.txt.note"].map(path => read_file_bytes(path))
}

fn expect_passed_over(arguments: Str, note: Str) {
  (before, started) = (saved_files(), Exec.calls.size)
  expect resume(arguments) == CommandResult { stdout: earlier(note, "a") }
  expect saved_files() == before and Exec.calls.size == started
}

fn expect_refused_as_usual(arguments: Str) {
  result = resume(arguments)
  expect result.exit_code == 1 and result.stdout == "" and result == convert(arguments)
}

fn on_disk(change: fn() fails io.Error) {
  main_host().run_function(() => change() catch e { panic("{e}") })
}

fn set_modified(path: Path, time: FileTime) {
  on_disk(() => file_details.set_times(path, time, time))
}

test "a batch is picked up where it stopped, whatever has become of the drawer's routes" {
  with_batch(() => {
    expect resume("a") == CommandResult { stdout: delivered(picky_note("a"), "a") }
    Exec.register("picky", Script { code: 1 })
    expect resume("a b").exit_code == 1

    write_file("drawer", picky_drawer + rough_converter)
    expect resume("a b") == CommandResult {
      stdout: earlier(picky_note("a"), "a") + delivered(rough_note("b"), "b"),
      stderr: "readable: b: picky failed: it exited with code 1\n",
    }

    write_file("drawer", "format wp\nbegins \"WP\"\nformat txt")
    expect resume("b a")
      == CommandResult { stdout: earlier(rough_note("b"), "b") + earlier(picky_note("a"), "a") }
  })
}

test "--resume is a mistake with --plan" {
  with_batch(() => {
    result = run_command("--drawer drawer --plan --resume a")
    expect result.exit_code == 2 and result.stdout == ""
    expect result.stderr.contains("--resume goes with --into")
  })
}

test "the options for converting don't bear on what's done" {
  with_batch(() => {
    expect convert("a").exit_code == 0
    options = each("", "--without picky", "--from txt", "--max-output 1", "--keep pages")
    expect_passed_over("a {options}", picky_note("a"))
  })
}

test "a result that lost what's now required doesn't count as delivered" {
  with_batch(() => {
    write_file("drawer", picky_drawer + rough_converter)
    Exec.register("picky", Script { code: 1 })
    expect convert("a").exit_code == 0

    write_file("drawer", picky_drawer + each("", rough_converter))
    expect_passed_over("a --keep page", rough_note("a"))
    expect_refused_as_usual("a --keep pages")
    expect_refused_as_usual("a --keep page --keep pages")
  })
}

test "what the user adds to a note is printed, safely and in whole lines" {
  with_batch(() => {
    expect convert("a").exit_code == 0
    (added, shown) = each(
      ("\nSee\t§ 112.\n\n", "\nSee\t§ 112.\n\n"),
      ("Checked", "Checked\n"),
      ("Checked\r\n", "Checked\n"),
      ("\u{1b}[2J\rGone\n", "\u{fffd}[2J\u{fffd}Gone\n"),
    )
    write_file("out/a.txt.note", saved_note() + added)
    expect_passed_over("a", picky_note("a") + shown)
  })
}

test "writing on a note doesn't hide a loss" {
  with_batch(() => {
    expect convert("a").exit_code == 0
    losses = each("Lost: pages (ask why)\n", "Lost: pages\r\n", "Lost: time\nLost: pages\n")
    edit_note("Lost: nothing\n", losses)
    expect_refused_as_usual("a --keep pages")
    expect resume("a").exit_code == 0
  })
}

test "a file that's done still has to be opened and identified" {
  with_batch(() => {
    expect convert("a").exit_code == 0
    if each(true, false) { remove_file("a") } else { write_file("drawer", "format txt") }
    expect_refused_as_usual("a")
  })
}

test "a file isn't done because one with a similar name is" {
  with_batch(() => {
    (first, second) = each(("a", "other/a"), ("other/a", "a"), ("a", "./a"))
    write_file("other/a", each("WP another", "WP first"))
    expect convert(first).exit_code == 0
    expect_refused_as_usual(second)
  })
}

test "a file isn't done once an older version has replaced it" {
  with_batch(() => {
    expect convert("a").exit_code == 0
    write_file("a", "WP other")
    set_modified("a", FileTime.from_seconds(1000, 0))
    expect_refused_as_usual("a")
  })
}

fn saved_note() -> Text { read_file("out/a.txt.note") else panic("it was delivered") }

fn edit_note(old_text: Str, new_text: Str) {
  write_file("out/a.txt.note", saved_note().replace(old_text, new_text))
}

test "a file isn't done once its result is emptied, or its note has no line of losses" {
  with_batch(() => {
    expect convert("a").exit_code == 0
    if each(true, false) { write_file("out/a.txt", "") } else { edit_note("Lost: nothing\n", "") }
    expect_refused_as_usual("a")
  })
}

test "a result isn't done if its note doesn't say what it was made from" {
  with_batch(() => {
    write_file("out/a.txt", "all of it")
    write_file("out/a.txt.note", "Conversion note\n" + picky_note("a"))
    expect_refused_as_usual("a")
  })
}

test "another document's note, added to this one, doesn't vouch for that document" {
  with_batch(() => {
    expect convert("a b").exit_code == 0
    added = read_file("out/b.txt.note") else ""
    write_file("out/a.txt.note", saved_note() + added)
    expect_passed_over("a", picky_note("a") + added)

    write_file("a", "WP odd")
    expect_refused_as_usual("a")
  })
}

type Mishap = removed | made_a_link | made_a_folder

test "the result and the note both have to be regular files" {
  with_batch(() => {
    expect convert("a").exit_code == 0
    name = each("a.txt", "a.txt.note")
    mishap = each(Mishap.all)
    on_disk(() => {
      io.rename("out/{name}", "out/moved")
      match mishap {
        :removed => {}
        :made_a_link => file_details.make_symlink("moved", "out/{name}")
        :made_a_folder => io.make_folders("out/{name}")
      }
    })

    expect_refused_as_usual("a")
  })
}

test "the note has to be text, and begin as this program's do" {
  with_batch(() => {
    expect convert("a").exit_code == 0
    note = saved_note()
    write_file(
      "out/a.txt.note",
      each(
        concat([""]),
        concat([note.replace("Conversion note\n", "")]),
        concat([note.replace("Conversion note\n", "Conversion notes\n")]),
        concat([note.replace("File: a\n", "File: ab\n"), "File: a\n"]),
        concat([note, [0xff]]),
        concat([note, [0]]),
      ),
    )
    expect_refused_as_usual("a")
  })
}

test "a results folder that's been made read-only is still looked in" {
  with_batch(() => {
    expect convert("a").exit_code == 0
    on_disk(() => file_details.chmod("out", 0o555))
    expect_passed_over("a", picky_note("a"))
  })
}

test "a note that can't be read isn't taken on trust" {
  with_batch(() => {
    expect convert("a").exit_code == 0
    on_disk(() => file_details.chmod("out/a.txt.note", 0o200))
    expect_refused_as_usual("a")
  })
}

fn copy_input(_program: Str) -> u8 {
  io.write_stdout(io.read_stdin()) catch _ { return 1 }
  0
}

// Here a result is a copy of what it was made from.
fn with_copier(document: [u8], scene: fn()) {
  files: [(Str, [u8])] = [("drawer", picky_drawer), ("a", document)]
  scenarios.run(main.main, autostart: false, files: files, other_programs: copy_input, scene)
}

type Event =
  | touch_document
  | change_byte(Percent)
  | add_byte
  | drop_byte
  | restore_document
  | correct_result
  | empty_result
  | add_to_note
  | remove_losses

type Percent = Int where 0 <= it <= 100
type Events = List<(Event, u32)> where it.size <= 5

test "whatever happens, a file is done just if it has the bytes that a usable result was made from" (
  is_long: Bool,
  events: Events,
) {
  converted = concat(["WP", " word".repeat(if is_long { 30_000 } else { 3 })])
  with_copier(converted, () => {
    expect convert("a").exit_code == 0
    var document = copy converted, note = picky_note("a"), is_empty = false
    for (event, date) in events {
      match event {
        :touch_document => {}
        :change_byte(percent) => document[2 + (document.size - 3) * percent / 100] = '?'
        :add_byte => document.push('.')
        :drop_byte => _ = document.pop()
        :restore_document => document = copy converted
        :correct_result | :empty_result => {
          is_empty = event is :empty_result
          write_file("out/a.txt", if is_empty { "" } else { "Corrected." })
        }
        :add_to_note => {
          write_file("out/a.txt.note", "{saved_note()}Checked.\n")
          note += "Checked.\n"
        }
        :remove_losses => {
          edit_note("Lost: nothing\n", "")
          note = note.replace("Lost: nothing\n", "")
        }
      }

      write_file("a", document)
      set_modified("a", FileTime.from_seconds(date, 0))
      if document == converted and not is_empty and note.contains("Lost: ") {
        expect_passed_over("a", note)
      } else {
        expect_refused_as_usual("a")
      }
    }
  })
}

test "whenever a document is saved during its run, only the version that was converted is done" {
  with_copier("WP first", () => {
    _ = at_each_file_operation(() => convert("a"), () => write_file("a", "WP the second"))

    converted = read_file("out/a.txt") else return
    for version in ["WP the second", "WP first"] {
      write_file("a", version)
      expect resume("a").stdout.contains("Delivered earlier") == (version == converted)
    }
  })
}

test "wherever a run is killed, its note doesn't vouch for a file that takes the result's name" {
  with_copier("WP first", () => {
    process = start_converting("a")
    _ = at_each_file_operation(() => process.wait_for_exit(1m), () => process.signal(:kill))

    if read_file("out/a.txt") is not none { return }
    write_file("out/a.txt", "another client's text")
    expect_refused_as_usual("a")
  })
}

fn expect_to_finish_batch() {
  files: List<Text> = ["a", "b"]
  done = files.filter(file => read_file("out/{file}.txt") is not none)
  records = files.map(file => {
    if done.has(file) { earlier(picky_note(file), file) } else { delivered(picky_note(file), file) }
  })

  started = Exec.calls.size
  expect resume("a b") == CommandResult { stdout: records.join("") }
  expect Exec.calls.size == started + files.size - done.size

  // Passing over syncs nothing, so a power cut can still undo a rename that the stopped run didn't
  // get to sync. That leaves the draft, and the next run converts the file again.
  for file in files {
    result = read_file("out/{file}.txt")
    was_undone = result is none and read_file("out/.{file}.txt.partial") == "all of it"
    expect result == "all of it" or (done.has(file) and was_undone)
  }
}

test "whatever stops a batch, --resume converts just the files that have no result" {
  with_batch(() => {
    _ = simulate(() => resume("a b"))
    Exec.register("picky", writes("all of it"))
    expect_to_finish_batch()
    expect_to_finish_batch()
  })
}

test "wherever a signal lands, a file that's done isn't said to be in the way" {
  with_batch(() => {
    expect convert("a b").exit_code == 0
    process = start_converting("--resume a b")
    _ = at_each_file_operation(() => process.wait_for_exit(1m), () => process.signal(:term))

    expect process.stderr().lines().all(line => line.ends_with(": interrupted"))
    expect Exec.calls.size == 2
  })
}

test "of two runs at once, one delivers, and neither prints a note that a killed run left" {
  with_batch(() => {
    write_file("out/a.txt.note", "Conversion note\n" + rough_note("a"))
    write_file("out/.a.txt.partial", "most")
    (first, second) = at_each_file_operation(() => resume("a"), () => resume("a"), max_pause: 500ms)

    winner = CommandResult { stdout: delivered(picky_note("a"), "a") }
    other = second else {
      expect first == winner
      return
    }

    expect first == winner or other == winner

    loser = if first == winner { other } else { first }
    expect loser == CommandResult { stdout: earlier(picky_note("a"), "a") }
      or ["out/a.txt", "out/a.txt.note"].any(path => {
        loser == CommandResult { exit_code: 1, stderr: "readable: a: {path}: it already exists\n" }
      })

    expect_passed_over("a", picky_note("a"))
  })
}
