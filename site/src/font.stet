// Measures text in Arial. Helvetica and Liberation Sans have the same widths.
import text_search
import unicode

// In thousandths of the font's size, for the ASCII characters from the space on.
const regular_widths = [
  278, 278, 355, 556, 556, 889, 667, 191, 333, 333, 389, 584, 278, 333, 278, 278, 556, 556, 556,
  556, 556, 556, 556, 556, 556, 556, 278, 278, 584, 584, 584, 556, 1015, 667, 667, 722, 722, 667,
  611, 778, 722, 278, 500, 667, 556, 833, 722, 778, 667, 778, 722, 667, 611, 722, 667, 944, 667,
  667, 611, 278, 278, 278, 469, 556, 333, 556, 556, 500, 556, 556, 278, 556, 556, 222, 222, 500,
  222, 833, 556, 556, 556, 556, 333, 500, 278, 556, 500, 722, 500, 500, 500, 334, 260, 334, 584,
]

const bold_widths = [
  278, 333, 474, 556, 556, 889, 722, 238, 333, 333, 389, 584, 278, 333, 278, 278, 556, 556, 556,
  556, 556, 556, 556, 556, 556, 556, 333, 333, 584, 584, 584, 611, 975, 722, 722, 722, 722, 667,
  611, 778, 722, 278, 556, 722, 611, 833, 722, 778, 667, 778, 722, 667, 611, 722, 667, 944, 667,
  667, 611, 333, 278, 333, 584, 556, 333, 556, 611, 556, 611, 556, 333, 611, 611, 278, 278, 556,
  278, 889, 611, 611, 611, 611, 389, 556, 333, 611, 556, 778, 556, 556, 500, 389, 280, 389, 584,
]

pub const space_width = 0.278

// The width of some text at a size of 1.
pub fn width(text: Str, is_bold: Bool) -> F64 {
  var total = 0
  for char in text.chars { total += char_width(char, is_bold) }
  F64(total) / 1000.0
}

// Beyond ASCII these are generous guesses, since a line that's too short does no harm.
fn char_width(char: Char, is_bold: Bool) -> Int {
  if ascii_width(Int(char), is_bold) is some(known) { return known }
  if char is '‘' | '’' | '“' | '”' | '–' | '·' | '£' | '€' | '\u{a0}' { return 556 }
  if Int(char) >= 0x2190 { return 1250 }

  // An accent can stick out beside its letter, or bring in a wider font that has it.
  plain = text_search.fold("{char}")
  is_lower = unicode.is_lower(char)
  if plain != "" and plain.bytes.all(byte => byte is 'a'..='z') {
    letters = if is_lower { plain } else { plain.upper_ascii() }
    return max(780, letters.bytes.sum(byte => ascii_width(byte, is_bold) else 0) + 200)
  }

  if unicode.is_upper(char) { 1150 } else { 1000 }
}

fn ascii_width(code: Int, is_bold: Bool) -> Int? {
  if is_bold { bold_widths.get(code - 32) } else { regular_widths.get(code - 32) }
}
