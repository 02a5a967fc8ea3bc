// These tests run the real main on a simulated machine.
import server/scenarios { CommandResult, run_command, write_file }

const office_drawer = """
  feature page-numbers
  feature tracked-changes
  format wpd
    begins "WPC"
  format rtf
    begins "RTF"
  format doc
    begins "OLE"
  format xls
    begins "OLE"
  format txt
    is text
  converter wpd2txt
    from wpd
    to txt
    cost 9
    loses tracked-changes
    run wpd2txt
  converter wpd2rtf
    from wpd
    to rtf
    cost 1
    loses nothing
    run wpd2rtf
  converter unrtf
    from rtf
    to txt
    cost 2
    loses page-numbers
    run unrtf --text
  """

fn in_office(scene: fn()) {
  files: [(Str, [u8])] = [("drawer", office_drawer), ("a.wpd", "WPC claim 1"), ("memo", "OLE")]
  scenarios.run(main, autostart: false, files: files, scene)
}

fn plan(arguments: Str) -> CommandResult { run_command("--drawer drawer {arguments}") }

fn refusal(exit_code: Int, message: Str) -> CommandResult {
  CommandResult { exit_code, stderr: "readable: {message}\n" }
}

const cheapest_route = """
  File: a.wpd
  Route: wpd to txt, at a cost of 3
    1. wpd2rtf (wpd to rtf) loses nothing
    2. unrtf (rtf to txt) loses page-numbers
  Lost: page-numbers

  """

const direct_route = """
  File: a.wpd
  Route: wpd to txt, at a cost of 9
    1. wpd2txt (wpd to txt) loses tracked-changes
  Lost: tracked-changes

  """

test "a plan shows the cheapest route that's allowed" with scenarios {
  in_office(() => {
    expect plan("a.wpd") == CommandResult { stdout: cheapest_route + "\n" }
    expect plan("a.wpd --keep page-numbers") == CommandResult { stdout: direct_route + "\n" }
    expect plan("a.wpd --without unrtf") == CommandResult { stdout: direct_route + "\n" }
  })
}

test "a file with no route is told why" with scenarios {
  in_office(() => {
    expect plan("a.wpd --to doc") == refusal(1, "a.wpd: no route from wpd to doc")
    expect plan("a.wpd --keep page-numbers --without wpd2txt") == refusal(
      1,
      "a.wpd: no route from wpd to txt without wpd2txt keeps all that you require "
        + "(the cheapest would lose page-numbers)",
    )
  })
}

test "a file that can't be identified needs --from" with scenarios {
  in_office(() => {
    write_file("empty", "")
    expect plan("empty")
      == refusal(1, "empty: it begins like no format in the drawer, so name one with --from")
    expect plan("memo") == refusal(1, "memo: it could be doc or xls, so choose with --from")
    expect plan("memo --from rtf").stdout.contains("Route: rtf to txt")
  })
}

test "one bad file doesn't stop the others" with scenarios {
  in_office(() => {
    expect plan("gone a.wpd") == CommandResult {
      ..refusal(1, "gone: no such file or folder"),
      stdout: cheapest_route + "\n",
    }
  })
}

test "a misspelled option or a bad drawer stops everything" with scenarios {
  in_office(() => {
    expect plan("a.wpd --keep pages") == refusal(2, "the drawer has no feature called `pages`")
    expect plan("a.wpd --to text") == refusal(2, "the drawer has no format called `text`")
    expect plan("a.wpd --from wp") == refusal(2, "the drawer has no format called `wp`")
    expect plan("a.wpd --without x") == refusal(2, "the drawer has no converter called `x`")

    write_file("drawer", "format txt\nends 00")
    expect plan("a.wpd") == refusal(2, "drawer:2: a format has no `ends`")
  })
}
