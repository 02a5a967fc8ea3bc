// Runs the real main with fake converters that work on files. test/files.sh uses real ones.
import exec { Script }
import file_details
import system
import tasks
import server/scenarios { CommandResult, main_host, read_file, run_command, wait, write_file }
import ./helpers { at_each_file_operation, convert, start_converting }
import ./main

with scenarios

// A converter's program is named for what it does. Link.fault has the faults that depend on where
// its output goes.
table Conduct         | fault: Str? {
  works               | none
  works_slowly        | none
  spoils_its_input    | none
  locks_its_output    | none
  writes_nothing      | none
  removes_its_folder  | none
  writes_two          | none
  writes_a_link       | none
  writes_a_folder     | none
  fails_late          | "it exited with code 3"
  fills_the_limit     | none
  passes_the_limit    | "its output was over the limit of 1000 bytes"
  passes_it_and_fails | "its output was over the limit of 1000 bytes"
  passes_it_and_hangs | "its output was over the limit of 1000 bytes"
  writes_junk         | "its output has the wrong opening bytes"
  hangs               | "it ran out of time"
}

fn Conduct.passes_limit(self) -> Bool {
  self is :passes_the_limit | :passes_it_and_fails | :passes_it_and_hangs
}

table Outlet | argument: Str {
  stream     | ""
  file       | `--out={out}`
  folder     | `--outdir={outdir}`
}

data Link { conduct: Conduct = :works, reads_file: Bool = false, outlet: Outlet = :stream }

fn Link.command(self, number: Int) -> Text {
  "{@conduct.name} {number} {@outlet.argument}" + if @reads_file { ` --in={in}` } else { "" }
}

fn Link.fault(self) -> Str? {
  match (@conduct, @outlet) {
    (:writes_nothing | :removes_its_folder, :stream) => "its output is empty"
    (:writes_nothing | :removes_its_folder, _) => "it wrote no output file"
    (:writes_two, :folder) => "it wrote 2 output files"
    (:writes_a_link | :writes_a_folder, :file | :folder) => "its output isn't a regular file"
    else => @conduct.fault
  }
}

fn path_after(prefix: Str) -> Path? {
  word = try Env.args().first_where(argument => argument.starts_with(prefix))
  system.any_path(word.trim_prefix(prefix))
}

// Adds its number to the document, and keeps a record of the input that it was given.
fn act(conduct: Conduct) -> u8 {
  number = Env.args()[0].to_int() else panic("it's given its number")
  var text = io.read_stdin().utf8_lossy()
  if path_after("--in=") is some(path) {
    text += io.read_text(path)
    io.save("seen/{number}", text)
    if conduct is :spoils_its_input { io.open_to_write(path).resize(0) }
  }

  if conduct is :works_slowly { _ = tasks.sleep(40s) }
  if conduct is :hangs { _ = tasks.sleep(1h) }
  output = if conduct is :writes_junk { "junk" } else { "{text} {number}" }
  extension = if number == last_number() { "txt" } else { "f{number + 1}" }
  if path_after("--out=") is some(path) {
    (folder, name) = path.display().cut_last('/')
    write_files(conduct, system.any_path(folder), name else "", output)
  } else if path_after("--outdir=") is some(folder) {
    write_files(conduct, folder, "my own.{extension}", output)
  } else if conduct is not :writes_nothing | :removes_its_folder {
    io.write_stdout(output)
    if conduct.passes_limit() { io.write_stdout(".".repeat(max_output + 1 - output.size)) }
  }

  if conduct is :passes_it_and_fails { return 1 }
  if conduct is :passes_it_and_hangs { _ = tasks.sleep(1h) }
  if conduct is not :fails_late { return 0 }

  _ = tasks.sleep(5s)
  3
}

fn last_number() -> Int { io.read_text("drawer").count("converter") - 1 }

fn write_files(conduct: Conduct, folder: Path, name: Str, output: Str) {
  io.write_stdout("DOC is being converted\n".repeat(max_output))
  io.make_folders("{folder}/art")
  io.save("{folder}/art/{name}", "DOC")
  io.save("{folder}/{name}.log", "DOC")
  match conduct {
    :writes_nothing => {}
    :removes_its_folder => io.remove_tree(folder)
    :writes_a_link => file_details.make_symlink("/here/doc", "{folder}/{name}")
    :writes_a_folder => io.make_folders("{folder}/{name}")
    else => io.open_to_write("{folder}/{name}").add(output)
  }

  if conduct is :fills_the_limit or conduct.passes_limit() {
    room = max_output - output.size - 2 * "DOC".size
    io.save("{folder}/art/figure", ".".repeat(room + Int(conduct.passes_limit())))
    file_details.chmod("{folder}/art", 0o300)
  }

  if conduct is :writes_two { io.save("{folder}/.second {name}", output) }
  if conduct is :locks_its_output {
    file_details.chmod("{folder}/{name}", 0)
    file_details.chmod("{folder}/art", 0)
    file_details.chmod(folder, 0)
  }
}

fn run_converter(program: Str) -> u8 {
  act(Conduct.from_name(program) else panic("it's a conduct")) catch _ { 9 }
}

// The drawer has one chain, from f0 to txt.
fn with_chain(links: [Link], scene: fn()) {
  var text = "format txt\nbegins \"DOC\"\nis text\n"
  for number, link in links {
    to = if number == links.size - 1 { "txt" } else { "f{number + 1}" }
    text += "format f{number}\nbegins \"DOC\"\nconverter c{number}\nfrom f{number}\nto {to}\n"
    text += "cost 1\nloses nothing\nrun {link.command(number)}\n"
  }

  files: [(Str, [u8])] = [("drawer", text), ("doc", "DOC"), ("seen/nothing", "")]
  scenarios.run(main.main, autostart: false, files: files, other_programs: run_converter, scene)
}

const arguments = "--from f0 --timeout 1m doc"
const max_output = 1000

fn output_names() -> List<Text> {
  main_host().run_function(() => io.list_names("out") catch _ { panic("the folder is there") })
}

// The first converter to fail is named, or else the result is right. No working file is left.
fn expect_fair_outcome(links: [Link]) {
  with_chain(links, () => {
    result = convert("{arguments} --max-output {max_output}")
    expect read_file("doc") == "DOC"

    var expected = "DOC", failure: Text? = none
    for number, link in links {
      // A converter gets an input file only if all before it went well, and then it's whole.
      seen: Text? = if link.reads_file and failure is none { expected } else { none }
      expect read_file("seen/{number}") == seen

      expected += " {number}"
      if failure is none and link.fault() is some(fault) {
        earlier = List.filled_by(number, index => "c{index}").join(", ")
        failure = "c{number} failed{if number == 0 { "" } else { " after {earlier}" }}: {fault}"
      }
    }

    if failure is some(line) {
      expect result.exit_code == 1 and result.stderr.lines()[0] == "readable: doc: {line}"
      expect output_names().is_empty()
    } else {
      expect result.exit_code == 0 and read_file("out/doc.txt") == expected
      expect output_names() == ["doc.txt", "doc.txt.note"]
    }
  })
}

type Links = List<Link> where 1 <= it.size <= 4

test "converters may do anything, in any mix of files and pipes" (links: Links) {
  expect_fair_outcome(links)
}

// In a chain that's drawn freely, the first converter usually fails.
test "one converter may do anything, among any others that work" (
  shapes: [(Bool, Outlet); 3],
  conduct: Conduct,
  position: u8,
) {
  var links = shapes.map(((reads_file, outlet)) => Link { reads_file, outlet })
  links[position % 3].conduct = conduct
  expect_fair_outcome(links)
}

test "every conduct is judged, wherever its output goes" {
  expect_fair_outcome([Link { conduct: each(Conduct.all), outlet: each(Outlet.all) }, Link {}])
}

test "waiting for an input file doesn't use up a converter's time" {
  slow = Link { conduct: :works_slowly, reads_file: true }
  with_chain([slow, slow, slow], () => { expect convert(arguments).exit_code == 0 })
}

test "the copy of the document has no limit" {
  with_chain([Link { conduct: :writes_nothing, reads_file: true }], () => {
    _ = convert("{arguments} --max-output 1")
    expect read_file("seen/0") == "DOC"
  })
}

test "a plan creates nothing" {
  with_chain([Link { reads_file: true }], () => {
    changes = main_host().edit_disk(disk => disk.changes_tried)
    expect run_command("--drawer drawer --plan --from f0 doc").exit_code == 0
    expect main_host().edit_disk(disk => disk.changes_tried) == changes and Exec.calls.is_empty()
  })
}

test "an input file that doesn't fit on the disk fails the document, and nobody is blamed" {
  (links, free_bytes) = each(
    (copy [Link { reads_file: true }][..], 50_000),
    (copy [Link {}, Link { reads_file: true }][..], 150_000),
  )
  with_chain(links, () => {
    write_file("doc", "DOC" + ".".repeat(100_000))
    main_host().edit_disk(disk => { disk.free_bytes = free_bytes })
    result = convert(arguments)
    expect result.exit_code == 1 and result.stderr.lines().size == 1
    expect result.stderr.contains("/in/input.f") and not result.stderr.contains("failed")
    expect Exec.calls.size == links.size - 1 and output_names().is_empty()
  })
}

test "a converter that finds the disk full isn't blamed, unless it's over the limit" {
  with_chain([Link { outlet: :file }], () => {
    write_file("doc", "DOC" + ".".repeat(200_000))
    main_host().edit_disk(disk => { disk.free_bytes = 100_000 })
    expect convert(arguments).stderr == "readable: doc: out: the disk is full\n"
    expect convert("{arguments} --max-output 50000").stderr.lines()[0]
      == "readable: doc: c0 failed: its output was over the limit of 50000 bytes"
    expect output_names().is_empty()
  })
}

test "a document that's rewritten as it's copied is never seen in part" {
  with_chain([Link { reads_file: true }], () => {
    (result, _) = at_each_file_operation(() => convert(arguments), () => write_file("doc", "DO"))

    // Only a run that found it short from the start may pass that on.
    if read_file("seen/0") == "DO" { expect not result.stderr.contains("changed") }
  })
}

test "wherever a signal lands, no working file is left" {
  with_chain([Link { reads_file: true, outlet: :file }, Link {}], () => {
    write_file("out/mine", "")
    process = start_converting(arguments)
    _ = at_each_file_operation(() => process.wait_for_exit(1m), () => process.signal(:int))

    expect not output_names().any(name => name.starts_with(".readable"))
    expect not process.stderr().contains("failed")
  })
}

test "a second Ctrl-C, while a converter is slow to stop, leaves no working file either" {
  with_chain([Link { conduct: :hangs, reads_file: true }], () => {
    Exec.register("hangs", Script { ignores_signals: true, steps: [:sleep(1h)] })
    process = start_converting(arguments)
    for _ in 0..3 {
      wait(500ms)
      process.signal(:int)
    }

    expect process.wait_for_exit(5s) == 130 and output_names().is_empty()
  })
}

test "wherever a kill or a power cut lands, the next run clears up, even if it delivers nothing" {
  with_chain([Link { reads_file: true, outlet: :file }], () => {
    write_file("out/mine", "")
    _ = simulate(() => convert(arguments))
    expect convert("missing").exit_code == 1
    expect not output_names().any(name => name.starts_with(".readable"))
    expect read_file("out/mine") == "" and read_file("doc") == "DOC"
  })
}

test "a run never clears up the files of one that's still going" {
  with_chain([Link { reads_file: true, outlet: :file }], () => {
    write_file("memo", "DOC memo")
    (first, second) = at_each_file_operation(
      () => convert(arguments),
      () => convert("--from txt memo"),
      // The second run may wait this long for a lock, and after 10 s it would say so.
      max_pause: 5s,
    )

    expect first.stderr == "" and read_file("out/doc.txt") == "DOC 0"
    if second is some(result) { expect result.exit_code == 0 and result.stderr == "" }
  })
}

test "a disk that can't keep files private fails the document" {
  with_chain([Link { reads_file: true }], () => {
    main_host().edit_disk(disk => { disk.fixed_mode = 0o755 })
    expect convert(arguments) == CommandResult {
      exit_code: 1,
      stderr: "readable: doc: the results folder's disk would let others read the working files\n",
    }
  })
}
