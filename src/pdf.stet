// Writes a PDF of flat shapes and ASCII text. Lengths are in points, from the top left of the page.

pub table Paper | width: F64 | height: F64 {
  a4            | 595.28     | 841.89
  letter        | 612.0      | 792.0
}

pub data Point { x: F64, y: F64 }
pub data Color { red: F64, green: F64, blue: F64 }

// `dash` is the length of each dash and gap, or none for a solid line.
pub data Pen { color: Color, width: F64, dash: F64? = none }
pub data Font { size: F64, color: Color, is_bold: Bool = false }

// Only the first `size` bytes are commands. The rest is room, so that a number can be written as a
// whole word.
pub type Page { pub readonly paper: Paper, bytes: List<u8> = [], size: Size = 0 }

// A number as it's written, with a space after it, packed into the low bytes of a word.
type Word { bytes: u64, size: Int where 0 <= it <= 8 }

// Where a box starts along one axis, and how long it is. A grid's boxes share a few of these.
pub type Span { start: Word, length: Word }

// A color, ready to fill many boxes with.
pub type Brush { red: Word, green: Word, blue: Word }

// The most that one box takes, counting the unused bytes of its last word.
const box_room = 72

// A page seldom outgrows this, and so seldom leaves a smaller copy of itself behind.
const usual_page_room = 192 * 1024

pub fn Point.moved(self, right: F64, down: F64) -> Point { Point { x: @x + right, y: @y + down } }

pub fn Page.new(paper: Paper) -> Page { Page { paper } }

pub fn Page.commands(self) -> [u8] { @bytes[..@size] }

pub fn Brush.new(color: Color) -> Brush {
  Brush { red: word_for(color.red), green: word_for(color.green), blue: word_for(color.blue) }
}

pub fn Span.empty() -> Span {
  Span { start: Word { bytes: 0, size: 0 }, length: Word { bytes: 0, size: 0 } }
}

pub fn Page.across(self, edges: (F64, F64)) -> Span {
  (left, right) = edges
  Span { start: word_for(left), length: word_for(right - left) }
}

// PDF itself measures up from the bottom of the page.
pub fn Page.down(self, edges: (F64, F64)) -> Span {
  (top, bottom) = edges
  Span { start: word_for(@paper.height - bottom), length: word_for(bottom - top) }
}

pub fn Page.fill_box(edit self, top_left: Point, bottom_right: Point, color: Color) {
  @fill_spans(
    Brush(color),
    @across((top_left.x, bottom_right.x)),
    @down((top_left.y, bottom_right.y)),
  )
}

pub inline fn Page.fill_spans(edit self, brush: Brush, across: Span, down: Span) {
  @make_room(box_room)
  edit room = @bytes[@size..][..box_room]
  var at: Size = 0
  put(edit room, edit at, brush.red)
  put(edit room, edit at, brush.green)
  put(edit room, edit at, brush.blue)
  put(edit room, edit at, set_fill)
  put(edit room, edit at, across.start)
  put(edit room, edit at, down.start)
  put(edit room, edit at, across.length)
  put(edit room, edit at, down.length)
  put(edit room, edit at, fill_rectangle)
  @size += at
}

const set_fill = packed("rg ")
const fill_rectangle = packed("re f\n")

// Draws a line through the points. Its ends and corners are round, unless it's dashed.
pub fn Page.stroke(edit self, points: [Point], pen: Pen) {
  require points.size >= 2

  @add_color(pen.color)
  @add("RG ")
  @add_number(pen.width)
  @add("w 1 j ")
  if pen.dash is some(dash) { @add("0 J [{dash.to_fixed(2)}] 0 d ") } else { @add("1 J [] 0 d ") }
  for index, point in points {
    @add_point(point)
    @add(if index == 0 { "m " } else { "l " })
  }

  @add("S\n")
}

// PDF has no circles, so this joins four curves, each of which is very nearly a quarter of one.
pub fn Page.fill_disc(edit self, center: Point, radius: F64, color: Color) {
  handle = 0.5523
  @add_color(color)
  @add("rg ")
  @add_point(center.moved(radius, 0.0))
  @add("m ")
  for (x, y) in [(radius, 0.0), (0.0, radius), (-radius, 0.0), (0.0, -radius)] {
    @add_point(center.moved(x - handle * y, y + handle * x))
    @add_point(center.moved(handle * x - y, handle * y + x))
    @add_point(center.moved(-y, x))
    @add("c ")
  }

  @add("f\n")
}

// `at` is the left end of the text's baseline.
pub fn Page.write(edit self, at: Point, font: Font, text: Str) {
  require text.is_ascii()

  @add_color(font.color)
  @add(if font.is_bold { "rg BT /Bold " } else { "rg BT /Plain " })
  @add_number(font.size)
  @add("Tf ")
  @add_point(at)
  @add("Td (")
  for byte in text.bytes {
    if byte is '\\' | '(' | ')' { @add("\\") }
    @add([byte])
  }

  @add(") Tj ET\n")
}

// Passes the file to `add` in pieces, and has `draw` fill each page in turn, so that only one is in
// memory. The file asks the printer for its true size, and for both sides if `is_two_sided`.
pub fn write_document<E>(
  paper: Paper,
  page_count: Size,
  is_two_sided: Bool,
  add: fn([u8]) fails E,
  draw: fn(edit Page, Size),
) {
  duplex = if is_two_sided { " /Duplex /DuplexFlipLongEdge" } else { "" }

  // Objects are numbered from 1. After these four, each page has one, and another for its commands.
  kids = List.filled_by(page_count, index => "{5 + 2 * index} 0 R").join(" ")
  var outline = Outline { pending: "%PDF-1.7\n" }
  outline.add_object(
    "<< /Type /Catalog /Pages 2 0 R /ViewerPreferences << /PrintScaling /None{duplex} >> >>"
  )
  outline.add_object("<< /Type /Pages /Kids [{kids}] /Count {page_count} >>")
  for font in ["Helvetica", "Helvetica-Bold"] {
    outline.add_object(
      "<< /Type /Font /Subtype /Type1 /BaseFont /{font} /Encoding /WinAnsiEncoding >>"
    )
  }

  var page = Page(paper)
  page.bytes.reserve(usual_page_room)
  for index in 0..page_count {
    page.size = 0
    draw(edit page, index)
    outline.add_object("""
      << /Type /Page /Parent 2 0 R /MediaBox [0 0 {paper.width.to_fixed(2)} {paper.height.to_fixed(2)}]
      /Resources << /Font << /Plain 3 0 R /Bold 4 0 R >> >> /Contents {6 + 2 * index} 0 R >>
      """)
    outline.begin_object()
    outline.pending.add("<< /Length {page.size} >>\nstream\n")
    add(outline.pending)
    add(page.commands())
    outline.written += outline.pending.size + page.size
    outline.pending = "\nendstream\nendobj\n"
  }

  add(outline.ending())
}

// The part of a file that's around its pages' commands. `pending` comes after the `written` bytes.
type Outline { pending: Text, written: Size = 0, offsets: List<Size> = [] }

fn Outline.begin_object(edit self) {
  @offsets.push(@written + @pending.size)
  @pending.add("{@offsets.size} 0 obj\n")
}

fn Outline.add_object(edit self, object: Str) {
  @begin_object()
  @pending.add("{object}\nendobj\n")
}

// Returns the rest of the file, with the index of its objects.
fn Outline.ending(self) -> Text {
  count = @offsets.size + 1
  var text = "{@pending}xref\n0 {count}\n0000000000 65535 f \n"
  for offset in @offsets { text.add("{offset.zero_pad(10)} 00000 n \n") }
  text.add(
    "trailer\n<< /Size {count} /Root 1 0 R >>\nstartxref\n{@written + @pending.size}\n%%EOF\n"
  )
  text
}

fn Page.add_point(edit self, point: Point) {
  @add_number(point.x)
  @add_number(@paper.height - point.y)
}

fn Page.add_color(edit self, color: Color) {
  for level in [color.red, color.green, color.blue] { @add_number(level) }
}

inline fn Page.add_number(edit self, value: F64) {
  @make_room(8)
  put(edit @bytes, edit @size, word_for(value))
}

inline fn Page.add(edit self, bytes: [u8]) {
  @make_room(bytes.size)
  @bytes[@size..][..bytes.size].copy_from(bytes)
  @size += bytes.size
}

// Room is added a little at a time, since memory that's never touched costs nothing.
inline fn Page.make_room(edit self, size: Size) {
  if @bytes.size - @size < size { @bytes.grow_by(size + 4096, 0) }
}

inline fn put(edit room: [u8], edit at: Size, word: Word) {
  room.store_le64(at, word.bytes)
  at += word.size
}

// Writes a number as `to_fixed(2)` does. Nothing on a page comes to 999 points.
fn word_for(value: F64) -> Word {
  require -999.0 < value < 999.0

  // Unless the value has few bits, the product was rounded, and can't decide what's nearly a tie.
  scaled = value * 100.0 + 0.5
  whole = scaled.to_int_clamped(0, 100_000)
  is_sure = 1e-6 < scaled - F64(whole) < 1.0 - 1e-6 or (value * 8.0).floor() == value * 8.0
  if not (value > 0.0 and is_sure) { return packed("{value.to_fixed(2)} ") }

  hundredths = u64(whole)
  digits = (hundredths / 10_000)
    | ((hundredths / 1000 % 10) << 8)
    | ((hundredths / 100 % 10) << 16)
    | ((hundredths / 10 % 10) << 32)
    | ((hundredths % 10) << 40)
  zeros = Int(hundredths < 10_000) + Int(hundredths < 1000)
  Word { bytes: (all_zeros.bytes | digits) >> (8 * zeros), size: all_zeros.size - zeros }
}

const all_zeros = packed("000.00 ")

fn packed(text: Str) -> Word {
  Word { bytes: text.bytes.load_le64_padded(), size: text.size }
}
