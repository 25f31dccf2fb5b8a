// Saves a drawing as an SVG file. The file is the very element that's on the page, so there's no
// second way of drawing a knot that could come to differ from the slate.
import browser
import ../rules/knot { Knot }

pub fn export_drawing(number: Int, knot: Knot) {
  drawing = document.get_element_by_id("drawing-{number}") else panic("that drawing isn't shown")
  source = XMLSerializer().serialize_to_string(drawing)
  name = "camel-knot-{knot.frame.name}-{knot.symmetry.name.replace("_", "-")}.svg"
  Files.download(File([source], name, type: "image/svg+xml"))
}
