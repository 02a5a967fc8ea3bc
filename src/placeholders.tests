const paths = Paths { input: `/a {out}/i`, output: `/b {in}/o`, output_folder: `/c {outdir}` }

expect paths.fill_in(`if={in}`) == `if=/a {out}/i`
expect paths.fill_in(`{{outdir}}/µ{out}{out}`) == `{/c {outdir}}/µ/b {in}/o/b {in}/o`
expect paths.fill_in(`{print} {IN} { in} {in {} {`) == `{print} {IN} { in} {in {} {`

// No run of the plain pieces spells a placeholder.
table Piece   | written: Str | filled: Str {
  input       | `{in}`       | `/a {out}/i`
  output      | `{out}`      | `/b {in}/o`
  folder      | `{outdir}`   | `/c {outdir}`
  open_brace  | `{`          | `{`
  close_brace | `}`          | `}`
  near_miss   | `{outd`      | `{outd`
  letter      | `µ`          | `µ`
}

test "each placeholder becomes its path, and all else stays as it's written" (pieces: List<Piece>) {
  word = pieces.map(piece => piece.written).join("")
  expect paths.fill_in(word) == pieces.map(piece => piece.filled).join("")
  expect Placeholder.output.is_in(["x", word]) == pieces.has(:output)
}
