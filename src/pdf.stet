// Writes a PDF of flat shapes and ASCII text. Lengths are in points, from the top left of the page.

pub table Paper | width: F64 | height: F64 {
  a4            | 595.28     | 841.89
  letter        | 612.0      | 792.0
}

pub data Point { x: F64, y: F64 }
pub data Color { red: F64, green: F64, blue: F64 }

// `dash` is the length of each dash and gap, or none for a solid line.
pub data Pen { color: Color, width: F64, dash: F64? = none }
pub data Font { size: F64, color: Color, is_bold: Bool = false }

pub type Page { pub readonly paper: Paper, commands: Text }

pub fn Point.moved(self, right: F64, down: F64) -> Point { Point { x: @x + right, y: @y + down } }

pub fn Page.new(paper: Paper) -> Page { Page { paper, commands: "" } }

pub fn Page.fill_box(edit self, top_left: Point, bottom_right: Point, color: Color) {
  corner = @position(Point { x: top_left.x, y: bottom_right.y })
  size = numbers([bottom_right.x - top_left.x, bottom_right.y - top_left.y])
  @commands.add("{color.levels()} rg {corner} {size} re f\n")
}

// Draws a line through the points. Its ends and corners are round, unless it's dashed.
pub fn Page.stroke(edit self, points: [Point], pen: Pen) {
  require points.size >= 2

  style = if pen.dash is some(dash) { "0 J [{numbers([dash])}] 0 d" } else { "1 J [] 0 d" }
  var path = ""
  for index, point in points {
    path.add("{@position(point)} {if index == 0 { "m" } else { "l" }} ")
  }

  @commands.add("{pen.color.levels()} RG {numbers([pen.width])} w 1 j {style} {path}S\n")
}

// PDF has no circles, so this joins four curves, each of which is very nearly a quarter of one.
pub fn Page.fill_disc(edit self, center: Point, radius: F64, color: Color) {
  handle = 0.5523
  var path = "{@position(center.moved(radius, 0.0))} m "
  for (x, y) in [(radius, 0.0), (0.0, radius), (-radius, 0.0), (0.0, -radius)] {
    curve = [
      center.moved(x - handle * y, y + handle * x),
      center.moved(handle * x - y, handle * y + x),
      center.moved(-y, x),
    ]
    path.add("{curve.map(point => @position(point)).join(" ")} c ")
  }

  @commands.add("{color.levels()} rg {path}f\n")
}

// `at` is the left end of the text's baseline.
pub fn Page.write(edit self, at: Point, font: Font, text: Str) {
  require text.is_ascii()

  face = if font.is_bold { "/Bold" } else { "/Plain" }
  escaped = text.replace("\\", "\\\\").replace("(", "\\(").replace(")", "\\)")
  @commands.add(
    "{font.color.levels()} rg BT {face} {numbers([font.size])} Tf {@position(at)} Td ({escaped}) Tj ET\n"
  )
}

// Returns the file. It asks the printer for its true size, and for both sides if `is_two_sided`.
pub fn document(pages: [Page], is_two_sided: Bool) -> Text {
  duplex = if is_two_sided { " /Duplex /DuplexFlipLongEdge" } else { "" }

  // Objects are numbered from 1. After these four, each page has one, and another for its commands.
  kids = List.filled_by(pages.size, index => "{5 + 2 * index} 0 R").join(" ")
  var objects: List<Text> = [
    "<< /Type /Catalog /Pages 2 0 R /ViewerPreferences << /PrintScaling /None{duplex} >> >>",
    "<< /Type /Pages /Kids [{kids}] /Count {pages.size} >>",
    "<< /Type /Font /Subtype /Type1 /BaseFont /Helvetica /Encoding /WinAnsiEncoding >>",
    "<< /Type /Font /Subtype /Type1 /BaseFont /Helvetica-Bold /Encoding /WinAnsiEncoding >>",
  ]

  for page in pages {
    objects.push("""
      << /Type /Page /Parent 2 0 R /MediaBox [0 0 {numbers([page.paper.width, page.paper.height])}]
      /Resources << /Font << /Plain 3 0 R /Bold 4 0 R >> >> /Contents {objects.size + 2} 0 R >>
      """)
    objects.push("<< /Length {page.commands.size} >>\nstream\n{page.commands}\nendstream")
  }

  file_of(objects)
}

fn file_of(objects: [Text]) -> Text {
  var file = "%PDF-1.7\n", offsets = "xref\n0 {objects.size + 1}\n0000000000 65535 f \n"
  for index, object in objects {
    offsets.add("{file.size.zero_pad(10)} 00000 n \n")
    file.add("{index + 1} 0 obj\n{object}\nendobj\n")
  }

  "{file}{offsets}trailer\n<< /Size {objects.size + 1} /Root 1 0 R >>\nstartxref\n{file.size}\n%%EOF\n"
}

// PDF itself measures up from the bottom of the page.
fn Page.position(self, point: Point) -> Text { numbers([point.x, @paper.height - point.y]) }

fn Color.levels(self) -> Text { numbers([@red, @green, @blue]) }

fn numbers(values: [F64]) -> Text { values.map(value => value.to_fixed(2)).join(" ") }
