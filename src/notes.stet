// The note that's saved beside each result: how it's written, and how it's read back.
//
//     Conversion note                      Tells a note from a file of the user's.
//     File: claim.wpd                      From here to `Lost:` is all that a plan shows.
//     Route: wpd to txt, at a cost of 9
//       1. wpd2txt (wpd to txt) loses pages
//     Lost: pages
//     Required: …                          This and the next two are only there if they apply.
//     Left out: …
//     Planned around: …
//     SHA-256 of the document: …           The fingerprint of what the result was made from.
//
// A note's text, which is what a run prints, is all of that but the first line and the last. The
// user may write on a saved note, so it can come back with anything changed or added.
import io
import printf
import ./attempt { Breakdown }
import ./drawer { Converter }
import ./inspection
import ./routes { Request }
import ./wording

pub const heading = "Conversion note\n"
const losses_label = "Lost: "
const fingerprint_label = "SHA-256 of the document: "

pub fn name_beside(result_name: Str) -> Text { "{result_name}.note" }

pub fn file_line(file_name: Str) -> Text { "File: {printf.replace_control_chars(file_name)}\n" }

pub fn fingerprint_line(fingerprint: Str) -> Text { "{fingerprint_label}{fingerprint}\n" }

pub spec fn loss_line(lost: [Text]) -> [u8] {
  "Lost: " + (if lost.is_empty() { "nothing" } else { lost.join(", ") }) + "\n"
}

fn list_or_nothing(names: [Text]) -> Text {
  if names.is_empty() { "nothing" } else { names.join(", ") }
}

// A few lines that say what the route does to the file, and all that it loses.
pub fn route_summary(file_name: Str, request: Request, route: [Converter]) -> Text {
  claim result.bytes.contains(loss_line(routes.losses(route)))

  var text = file_line(file_name)
  text += "Route: {request.from} to {request.to}, at a cost of {routes.cost(route)}\n"
  for index, link in route {
    text += "  {index + 1}. {link.name} ({link.from} to {link.to}) "
    text += "loses {list_or_nothing(link.loses)}\n"
  }

  text + "{losses_label}{list_or_nothing(routes.losses(route))}\n"
}

// A note's text: the route that made the result, and why no cheaper one did.
pub fn compose(
  file_name: Str,
  request: Request,
  route: [Converter],
  breakdowns: [Breakdown],
) -> Text {
  claim route_summary(file_name, request, route).bytes.is_prefix_of(result)
  claim result.bytes.contains(loss_line(routes.losses(route)))

  var text = route_summary(file_name, request, route)
  if not request.keep.is_empty() { text += "Required: {request.keep.join(", ")}\n" }
  if not request.without.is_empty() { text += "Left out: {request.without.join(", ")}\n" }
  for breakdown in breakdowns { text += "Planned around: {wording.describe(breakdown)}\n" }

  text
}

pub fn to_save(text: Str, fingerprint: Str) -> Text {
  heading + text + fingerprint_line(fingerprint)
}

// It reads no more than that, since some other file with a note's name may be very large.
pub fn has_heading(file: io.File) -> Bool {
  file.read_exact(0, heading.size) is some(start) and start == heading.bytes
}

pub data SavedNote { text: Text, fingerprint: Text }

// Reads a result's note back. Returns none unless it's text, is about this file, and still has its
// heading, a line of losses and a fingerprint.
pub fn read(folder: io.Folder, result_name: Str, file_name: Str) -> SavedNote? {
  file = folder.open(name_beside(result_name))  // This refuses all but a regular file.
  if not has_heading(file) { return none }

  contents = file.read_all()
  saved = try inspection.clean_text(contents)
  note = try split_fingerprint(try saved.strip_prefix(heading))
  if note.text.starts_with(file_line(file_name)) and lists_losses(note.text) { note } else { none }
}

// Takes the fingerprint's line out of what follows the heading. Only the first counts, since the
// user may have added another note to this one.
fn split_fingerprint(body: Str) -> SavedNote? {
  (before, after) = body.cut_text("\n{fingerprint_label}")
  (fingerprint, rest) = (try after).cut('\n')
  SavedNote { text: "{before}\n{rest else ""}", fingerprint: fingerprint.trim() }
}

fn loss_lists(text: Str) -> List<Str> {
  text.lines().filter_map(line => line.strip_prefix(losses_label))
}

pub fn lists_losses(text: Str) -> Bool { not loss_lists(text).is_empty() }

// Every line of losses counts, however its names are set apart.
pub fn shows_lost(text: Str, feature: Str) -> Bool {
  loss_lists(text).any(list => mentions(list, feature))
}

fn mentions(list: Str, name: Str) -> Bool {
  list.bytes.split_where(byte => not drawer.is_name_byte(byte)).any(word => word == name.bytes)
}

// A note's text in whole lines that are safe to print. One that nobody has written on is unchanged.
pub fn printable(text: Str) -> Text {
  var shown = ""
  for line in text.lines() {
    shown += line.split('\t').map(part => printf.replace_control_chars(part)).join("\t") + "\n"
  }

  shown
}
