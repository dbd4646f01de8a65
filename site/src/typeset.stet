// Breaks paragraphs into lines, at the largest size that fits. The browser isn't asked to, so the
// page knows before it prints whether anything would be cut off. Lengths are in millimeters.
import ./font
import ./wording { Paragraph, Token }

// These run from 12 points down to 6.5.
const sizes = [4.2, 3.9, 3.7, 3.5, 3.3, 3.1, 2.9, 2.7, 2.5, 2.3]

// These are multiples of the font's size.
const heading_scale = 1.3
const shortest_blank = 5.0
pub const box_width = 0.9

pub data Span { text: Text, is_bold: Bool }
pub type Mark = phrase(left: F64, spans: List<Span>) | blank(left: F64, right: F64) | box(left: F64)
pub data Line { baseline: F64, size: F64, marks: List<Mark> }

// Text that's too long even at the smallest size loses its last lines, so ask `fits` before
// printing.
pub fn lay_out(paragraphs: [Paragraph], width: F64, height: F64) -> List<Line> {
  var lines = List<Line>()
  for size in sizes {
    lines = lines_at(size, paragraphs, width)
    if lines.all(line => line.bottom() <= height) { break }
  }

  lines.filter(line => line.bottom() <= height)
}

pub fn fits(paragraphs: [Paragraph], width: F64, height: F64) -> Bool {
  lines_at(sizes[sizes.size - 1], paragraphs, width).all(line => line.bottom() <= height)
}

// The largest size, up to `most`, at which some bold text fits on one line.
pub fn size_for_line(text: Str, width: F64, most: F64) -> F64 {
  min(most, width / max(font.width(text, true), 1.0))
}

fn Line.bottom(self) -> F64 { @baseline + 0.25 * @size }

fn lines_at(body_size: F64, paragraphs: [Paragraph], width: F64) -> List<Line> {
  var lines = List<Line>(), top = 0.0
  for paragraph in paragraphs {
    size = if paragraph.is_heading { body_size * heading_scale } else { body_size }
    for row in wrap(paragraph.tokens, width / size) {
      // Handwriting needs more room than print.
      if row.has(:blank) { top += 0.7 * size }
      lines.push(Line { baseline: top + 0.9 * size, size, marks: place(row, size, width) })
      top += 1.22 * size
    }

    top += 0.35 * size
  }

  lines
}

// `room` is in multiples of the font's size.
fn wrap(tokens: [Token], room: F64) -> List<List<Token>> {
  var rows = List<List<Token>>(), used = 0.0
  for token in tokens.flat_map(whole => broken_to_fit(whole, room)) {
    needed = token_width(token)

    // A box at the end of a line would be parted from its label.
    label_room = if token is :box { shortest_blank } else { 0.0 }
    if rows.is_empty() or used + needed + label_room > room {
      rows.push([])
      used = 0.0
    }

    rows[rows.size - 1].push(token)
    used += needed + font.space_width
  }

  rows
}

// Breaks a word that's wider than a whole line, such as a web address or a sentence in Chinese.
fn broken_to_fit(token: Token, room: F64) -> List<Token> {
  :word(text, is_bold) = token else return [token]
  if token_width(token) <= room { return [token] }
  var parts = List<Token>(), part = ""
  for char in text.chars {
    if part != "" and font.width("{part}{char}", is_bold) > room {
      parts.push(:word(part, is_bold))
      part = ""
    }

    part.push_char(char)
  }

  parts.push(:word(part, is_bold))
  parts
}

// Places a line's tokens from left to right. Its blanks share whatever room is spare.
fn place(row: [Token], size: F64, width: F64) -> List<Mark> {
  space = font.space_width * size
  spare = width + space - row.sum(token => token_width(token) * size + space)
  stretch = spare / F64(max(row.count(token => token is :blank), 1))
  var marks = List<Mark>(), left = 0.0
  for token in row {
    right = left + token_width(token) * size + (if token is :blank { stretch } else { 0.0 })
    match token {
      :word(text, is_bold) => add_word(edit marks, left, Span { text, is_bold })
      :blank => marks.push(:blank(left, right))
      :box => marks.push(:box(left))
    }

    left = right + space
  }

  marks
}

fn add_word(edit marks: List<Mark>, left: F64, word: Span) {
  if edit marks.last() is some(:phrase(_, spans)) {
    if edit spans.last() is some(span) and span.is_bold == word.is_bold {
      span.text += " {word.text}"
    } else {
      spans.push(Span { ..word, text: " {word.text}" })
    }
  } else {
    marks.push(:phrase(left, [word]))
  }
}

fn token_width(token: Token) -> F64 {
  match token {
    :word(text, is_bold) => font.width(text, is_bold)
    :blank => shortest_blank
    :box => box_width
  }
}
