import ./wording

fn paragraph(text: Str) -> List<Paragraph> { [Paragraph { tokens: wording.bold_words(text) }] }

fn text_of(line: Line) -> Text {
  spans = line.marks.flat_map(mark => if mark is :phrase(_, found) { found } else { [] })
  spans.map(span => span.text).join("")
}

test "text is set at the largest size that fits" {
  // Each "00" is 1.112 sizes wide, so two and a space are 2.502, which is 9.76 mm at size 3.9.
  expect lay_out(paragraph("00 00"), 10.0, 20.0).map(line => line.size) == [4.2, 4.2]
  expect lay_out(paragraph("00 00"), 10.0, 5.0).map(line => line.size) == [3.9]
  expect not fits(paragraph("00 00 00 00"), 10.0, 5.0)
}

test "blanks stretch to the end of the line" {
  lines = lay_out([Paragraph { tokens: [:blank, :word("Date", false), :blank] }], 80.0, 20.0)
  [:blank(start, middle), _, :blank(second, end)] =
    lines[0].marks else panic("one line has all three")
  expect start == 0.0 and (end - 80.0).abs() < 0.001 and (end - second - middle).abs() < 0.001
}

test "text that's said to fit loses nothing, and stays inside its box" (
  words: List<Text>,
  extra_width: u8,
  height: u8,
) {
  (text, width) = (words.join(" "), 20.0 + F64(extra_width))
  lines = lay_out(paragraph(text), width, F64(height))
  for line in lines {
    expect font.width(text_of(line), true) * line.size <= width + 0.001
      and line.baseline < F64(height)
  }

  printed = lines.map(line => text_of(line)).join("").replace(" ", "")
  expect fits(paragraph(text), width, F64(height)) == (printed == text.words().list().join(""))
}
