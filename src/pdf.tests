const black = Color { red: 0.0, green: 0.0, blue: 0.0 }

test "a box is measured from the top of the page" {
  var page = Page(:letter)
  page.fill_box(Point { x: 10.0, y: 20.0 }, Point { x: 40.0, y: 92.0 }, black)
  expect page.commands().utf8() == "0.00 0.00 0.00 rg 10.00 700.00 30.00 72.00 re f\n"
}

test "brackets and backslashes in text are escaped" {
  var page = Page(:a4)
  page.write(Point { x: 0.0, y: 0.0 }, Font { size: 9.0, color: black }, `a) \ (b`)
  expect page.commands().contains(`(a\) \\ \(b) Tj`)
}

test "the file's index leads to each of its objects" {
  var bytes = List<u8>()
  write_document(
    :a4,
    2,
    true,
    piece => bytes.extend(piece),
    (edit page, index) => {
      if index == 0 { page.fill_disc(Point { x: 5.0, y: 5.0 }, 2.0, black) }
    },
  )

  file = bytes.utf8() else panic("the file isn't text")

  lines = file.lines()
  start = lines[lines.size - 2].to_int() else panic("no startxref")
  index = file[start..].lines()
  expect index[0] == "xref" and index[1] == "0 9"
  for number in 1..=8 {
    offset = index[2 + number][..10].to_int() else panic("no offset")
    expect file[offset..].starts_with("{number} 0 obj\n")
  }

  expect file.contains("/Kids [5 0 R 7 0 R]") and file.contains("/Contents 8 0 R")
}

fn expect_as_to_fixed(value: F64) {
  var page = Page(:a4)
  page.add_number(value)
  expect page.commands().utf8() == "{value.to_fixed(2)} "
}

test "a number is written as to_fixed writes it" (share: i32) {
  expect_as_to_fixed(998.0 * F64(share) / F64(1 << 31))
}

test "so is one that's on a tie, or next to one" (hundredths: u16) {
  tie = (F64(hundredths) + 0.5) / 100.0
  for nudge in [-1e-7, -1e-13, 0.0, 1e-13, 1e-7] { expect_as_to_fixed(tie + nudge) }
}

test "so is one that gains a digit, or is about zero" {
  expect_as_to_fixed(
    each(0.0, -0.0, -0.001, 0.004, 0.125, 9.994, 9.996, 99.994, 99.996, 998.9, -998.9)
  )
}
