// Takes one document from its route to its delivery.
import io
import ./attempt { Breakdown }
import ./drawer { Drawer }
import ./original { Original }
import ./pipeline { Conditions }
import ./routes { Request }
import ./delivery
import ./wording

pub data NoRoute { request: Request }

// Returns the path of the result, and its note.
pub fn convert(
  document: Original,
  request: Request,
  tools: Drawer,
  into: Path,
  conditions: Conditions,
) -> (Text, Text) {
  folder = io.Folder.open_or_create(into)
  name = "{document.base_name()}.{request.to}"
  delivery.check_name_is_free(folder, name)  // This saves waiting for a result that can't be kept.

  route = routes.cheapest(tools.converters, request) else fail NoRoute { request }
  match attempt.run(route, document, tools, into, conditions) {
    :finished(product) => {
      note = wording.route_summary(document.name, request, product.route)
      delivery.deliver(folder, name, product, note)
      (folder.name_of(name), note)
    }
    :broke_down(breakdown) => fail breakdown
  }
}
