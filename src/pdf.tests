const black = Color { red: 0.0, green: 0.0, blue: 0.0 }

test "a box is measured from the top of the page" {
  var page = Page(:letter)
  page.fill_box(Point { x: 10.0, y: 20.0 }, Point { x: 40.0, y: 92.0 }, black)
  expect page.commands == "0.00 0.00 0.00 rg 10.00 700.00 30.00 72.00 re f\n"
}

test "brackets and backslashes in text are escaped" {
  var page = Page(:a4)
  page.write(Point { x: 0.0, y: 0.0 }, Font { size: 9.0, color: black }, `a) \ (b`)
  expect page.commands.contains(`(a\) \\ \(b) Tj`)
}

test "the file's index leads to each of its objects" {
  var page = Page(:a4)
  page.fill_disc(Point { x: 5.0, y: 5.0 }, 2.0, black)
  file = document([page, Page(:a4)], is_two_sided: true)

  lines = file.lines()
  start = lines[lines.size - 2].to_int() else panic("no startxref")
  index = file[start..].lines()
  expect index[0] == "xref" and index[1] == "0 9"
  for number in 1..=8 {
    offset = index[2 + number][..10].to_int() else panic("no offset")
    expect file[offset..].starts_with("{number} 0 obj\n")
  }

  expect file.contains("/Kids [5 0 R 7 0 R]") and file.contains("/Contents 8 0 R")
}
