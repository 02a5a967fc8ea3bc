// Runs the real main with fake converters that work on files. test/files.sh uses real ones.
import exec { Script }
import server/scenarios {
  CommandResult, main_host, read_file, run_command, start_command, wait, write_file,
}
import sim
import system
import tasks
import ./main

with scenarios

// A converter's program is named for what it does, and its arguments say where.
table Conduct      | fault: Str? {
  works            | none
  works_slowly     | none
  spoils_its_input | none
  fails_late       | "it exited with code 3"
  writes_junk      | "its output has the wrong opening bytes"
  hangs            | "it ran out of time"
}

data Link { conduct: Conduct = :works, reads_file: Bool = false }

fn Link.command(self, number: Int) -> Text {
  "{@conduct.name} {number}" + if @reads_file { ` --in={in}` } else { "" }
}

fn path_after(prefix: Str) -> Path? {
  word = try Env.args().first_where(argument => argument.starts_with(prefix))
  system.any_path(word.trim_prefix(prefix))
}

// Adds its number to the document, and keeps a record of the input that it was given.
fn act(conduct: Conduct) -> u8 {
  number = Env.args()[0].to_int() else panic("it's given its number")
  var text = io.read_stdin().utf8_lossy()
  if path_after("--in=") is some(path) {
    text += io.read_text(path)
    io.save("seen/{number}", text)
    if conduct is :spoils_its_input { io.open_to_write(path).resize(0) }
  }

  if conduct is :works_slowly { _ = tasks.sleep(40s) }
  if conduct is :hangs { _ = tasks.sleep(1h) }
  io.write_stdout(if conduct is :writes_junk { "junk" } else { "{text} {number}" })
  if conduct is not :fails_late { return 0 }

  _ = tasks.sleep(5s)
  3
}

fn run_converter(program: Str) -> u8 {
  act(Conduct.from_name(program) else panic("it's a conduct")) catch _ { 9 }
}

// The drawer has one chain, from f0 to txt.
fn with_chain(links: [Link], scene: fn()) {
  var text = "format txt\nbegins \"DOC\"\nis text\n"
  for number, link in links {
    to = if number == links.size - 1 { "txt" } else { "f{number + 1}" }
    text += "format f{number}\nbegins \"DOC\"\nconverter c{number}\nfrom f{number}\nto {to}\n"
    text += "cost 1\nloses nothing\nrun {link.command(number)}\n"
  }

  files: [(Str, [u8])] = [("drawer", text), ("doc", "DOC"), ("seen/nothing", "")]
  scenarios.run(main.main, autostart: false, files: files, other_programs: run_converter, scene)
}

const command = "--drawer drawer --into out --from f0 --timeout 1m doc"

fn output_names() -> List<Text> {
  main_host().run_function(() => io.list_names("out") catch _ { panic("the folder is there") })
}

type Links = List<Link> where 1 <= it.size <= 4

test "in any mix of files and pipes, the first to fail is named, and no working file is left" (
  links: Links,
) {
  with_chain(links, () => {
    result = run_command(command)
    expect read_file("doc") == "DOC"

    var expected = "DOC", failure: Text? = none
    for number, link in links {
      // A converter gets an input file only if all before it went well, and then it's whole.
      seen: Text? = if link.reads_file and failure is none { expected } else { none }
      expect read_file("seen/{number}") == seen

      expected += " {number}"
      if failure is none and link.conduct.fault is some(fault) {
        earlier = List.filled_by(number, index => "c{index}").join(", ")
        failure = "c{number} failed{if number == 0 { "" } else { " after {earlier}" }}: {fault}"
      }
    }

    if failure is some(line) {
      expect result.exit_code == 1 and result.stderr.lines()[0] == "readable: doc: {line}"
      expect output_names().is_empty()
    } else {
      expect result.exit_code == 0 and read_file("out/doc.txt") == expected
      expect output_names() == ["doc.txt", "doc.txt.note"]
    }
  })
}

test "waiting for an input file doesn't use up a converter's time" {
  slow = Link { conduct: :works_slowly, reads_file: true }
  with_chain([slow, slow, slow], () => { expect run_command(command).exit_code == 0 })
}

test "a plan creates nothing" {
  with_chain([Link { reads_file: true }], () => {
    changes = main_host().edit_disk(disk => disk.changes_tried)
    expect run_command("--drawer drawer --plan --from f0 doc").exit_code == 0
    expect main_host().edit_disk(disk => disk.changes_tried) == changes and Exec.calls.is_empty()
  })
}

test "an input file that doesn't fit on the disk fails the document, and nobody is blamed" {
  (links, free_bytes) = each(
    (copy [Link { reads_file: true }][..], 50_000),
    (copy [Link {}, Link { reads_file: true }][..], 150_000),
  )
  with_chain(links, () => {
    write_file("doc", "DOC" + ".".repeat(100_000))
    main_host().edit_disk(disk => { disk.free_bytes = free_bytes })
    result = run_command(command)
    expect result.exit_code == 1 and result.stderr.lines().size == 1
    expect result.stderr.contains("/in/input.f") and not result.stderr.contains("failed")
    expect Exec.calls.size == links.size - 1 and output_names().is_empty()
  })
}

test "a document that's rewritten as it's copied is never seen in part" {
  with_chain([Link { reads_file: true }], () => {
    operation = each(1..=120)
    (result, was_rewritten) = sim.pause_at_file_operation(
      operation,
      1m,
      () => run_command(command),
      _ => write_file("doc", "DO"),
    )

    if operation == 120 { expect was_rewritten is none }  // So no operation was left out.

    // Only a run that found it short from the start may pass that on.
    if read_file("seen/0") == "DO" { expect not result.stderr.contains("changed") }
  })
}

test "wherever a signal lands, no working file is left" {
  with_chain([Link { reads_file: true }, Link { reads_file: true }], () => {
    write_file("out/mine", "")
    operation = each(1..=200)
    process = start_command(command)
    (_, was_signaled) = sim.pause_at_file_operation(
      operation,
      1m,
      () => process.wait_for_exit(1m),
      _ => process.signal(:int),
    )

    if operation == 200 { expect was_signaled is none }  // So no operation was left out.
    expect not output_names().any(name => name.starts_with(".readable"))
    expect not process.stderr().contains("failed")
  })
}

test "a disk that can't keep files private fails the document" {
  with_chain([Link { reads_file: true }], () => {
    main_host().edit_disk(disk => { disk.fixed_mode = 0o755 })
    expect run_command(command) == CommandResult {
      exit_code: 1,
      stderr: "readable: doc: the results folder's disk would let others read the working files\n",
    }
  })
}
