// Finds notes. A note is a pair of round brackets with all that's inside it, and a bracket that has
// no partner is just a character.

pub data Piece { text: Str, is_note: Bool = false }

// Cuts a text into its notes and what's between them.
pub fn pieces(text: Str) -> List<Piece> {
  var found = List<Piece>(), rest = text.size
  for (start, end) in reverse pairs_in(text) {
    if end > rest { continue }
    found.push(Piece { text: text[end..rest] })
    found.push(Piece { text: text[start..end], is_note: true })
    rest = start
  }

  found.push(Piece { text: text[..rest] })
  found.reversed()
}

pub fn removed(text: Str) -> Text {
  pieces(text).filter(piece => not piece.is_note).map(piece => piece.text).join("")
}

// Puts spaces in place of the notes, so that everything else stays where it is.
pub fn blanked(text: Str) -> Text {
  pieces(text)
    .map(piece => if piece.is_note { " ".repeat(piece.text.size) } else { "{piece.text}" })
    .join("")
}

// What's inside each pair of brackets, even one that's inside another.
pub fn insides(text: Str) -> List<Str> {
  pairs_in(text).map(((start, end)) => text[start + 1..end - 1])
}

// Where each pair starts and ends, in the order that they close. So one that's inside another comes
// first.
fn pairs_in(text: Str) -> List<(Int, Int)> {
  var open = List<Int>(), pairs = List<(Int, Int)>()
  for at, byte in text.bytes {
    if byte == '(' { open.push(at) }
    if byte == ')' and open.pop() is some(start) { pairs.push((start, at + 1)) }
  }

  pairs
}
