// An office with a document, a cheap route for it by way of RTF, and a dear direct one.
import server/scenarios { CommandResult, main_host, read_file, write_file }
import ./helpers { on_machine }

with scenarios

pub const office_drawer = """
  feature page-numbers
  feature tracked-changes
  format wpd
    begins "WPC"
  format rtf
    begins "RTF"
  format doc
    begins "OLE"
  format xls
    begins "OLE"
  format txt
    is text
  converter wpd2txt
    from wpd
    to txt
    cost 9
    loses tracked-changes
    run wpd2txt
  converter wpd2rtf
    from wpd
    to rtf
    cost 1
    loses nothing
    run wpd2rtf
  converter unrtf
    from rtf
    to txt
    cost 2
    loses page-numbers
    run unrtf --text
  """

pub fn in_office(scene: fn()) {
  on_machine(
    [("drawer", office_drawer), ("a.wpd", "WPC claim 1"), ("memo", "OLE")],
    [
      ("wpd2rtf", "RTF claim 1"),
      ("unrtf", "claim 1, by way of RTF"),
      ("wpd2txt", "claim 1, directly"),
    ],
    scene,
  )
}

pub const cheapest_route = """
  File: a.wpd
  Route: wpd to txt, at a cost of 3
    1. wpd2rtf (wpd to rtf) loses nothing
    2. unrtf (rtf to txt) loses page-numbers
  Lost: page-numbers

  """

pub const direct_route = """
  File: a.wpd
  Route: wpd to txt, at a cost of 9
    1. wpd2txt (wpd to txt) loses tracked-changes
  Lost: tracked-changes

  """

// The second part is what sha256sum prints for a.wpd.
pub fn as_saved(note: Str) -> Text {
  "Conversion note\n{note}SHA-256 of the document: "
    + "8d4d87b8a8e14187b4aad71188fab80d714885c3b676abcbbb007177ff4ecf71\n"
}

// Saves a file as another program would, unless the name is taken by then.
pub fn save_own_work(path: Str) -> Bool {
  is_free = read_file(path) is none
  if is_free { write_file(path, "my own work") }
  is_free
}

pub fn leave_free(bytes: Int) {
  main_host().edit_disk(disk => { disk.free_bytes = bytes })
}

pub fn expect_blameless_failure(result: CommandResult) {
  expect result.exit_code == 1 and not result.stderr.contains("failed")
  expect not Exec.calls.has(["wpd2txt"]) and read_file("out/a.wpd.txt") is none
}
