const clean = Ending { status: :exited(0) }

test "the first failure is blamed, and not the ones that follow from it" {
  crashed = Ending { status: :killed(11), bad_output: :flawed(:empty) }
  expect blame([clean, crashed, Ending { status: :exited(1) }])
    == Blame { stage: 1, fault: "it was killed by signal 11" }
}

test "a success at the end doesn't hide an earlier failure" {
  expect blame([Ending { status: :exited(3) }, clean])
    == Blame { stage: 0, fault: "it exited with code 3" }
}

test "an exit code of 0 isn't enough" {
  expect Ending { ..clean, bad_output: :flawed(:blank) }.fault() == "its output is blank"
  expect Ending { ..clean, has_all_output: false }.fault()
    == "it exited with part of its work still running"
  expect blame([clean, clean]) is none
}

test "too much output is the fault however the stage ended, unless it had run out of time" {
  bad_output = each<BadOutput>(:flawed(:over_limit(10)), :folder_over_limit(10))
  expect Ending { status: each(:exited(0), :exited(1), :killed(9), :canceled), bad_output }.fault()
    == "its output was over the limit of 10 bytes"

  expect Ending { status: :timed_out, bad_output }.fault() == "it ran out of time"
}
