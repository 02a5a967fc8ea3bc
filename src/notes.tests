// Names that are parts of one another, or words of the note itself.
table Feature  | text: Str {
  page         | "page"
  pages        | "pages"
  page_numbers | "page-numbers"
  numbers      | "numbers"
  lost         | "Lost"
  thing        | "thing"
}

test "a note is printed again unchanged, and shows as lost just what its route lost" (
  losses: List<List<Feature>>,
  feature: Feature,
  outside_text: Text,
) {
  route = losses.map(lost => Converter {
    name: "pages",
    from: "wp",
    to: "txt",
    cost: 1,
    loses: lost.map(one => "{one.text}"),
    command: ["cat"],
  })

  // Neither a file's name nor a converter's last words may pass for a line of the note's own.
  forged = "{outside_text}\nLost: {feature.text}\n" + fingerprint_line("bad")
  breakdowns = route.map(converter => Breakdown {
    earlier: [],
    converter,
    status: :exited(1),
    fault: "it exited with code 1",
    last_words: forged,
  })

  saved = compose(forged, Request { from: "wp", to: "txt" }, route, breakdowns)
  expect split_fingerprint(saved + fingerprint_line("f00d"))
    == SavedNote { text: saved, fingerprint: "f00d" }
  expect printable(saved) == saved
  expect lists_losses(saved)
  expect shows_lost(saved, feature.text) == losses.any(lost => lost.has(feature))
}
