// A child, and how their name is parted into a first name and a last.
import json { Json }
import unicode

import ./notes { Piece }
import ./spelling { has_letter, tidied }

// A first or a last name, or a word of one. It's printed as `typed`, and is judged by `plain`,
// which is the same without its notes.
pub data Name { typed: Text = "", plain: Text = "" }

// `groups` are the words that were marked with # on the child's line, in lower case.
pub data Child { first: Name, last: Name, groups: List<Text> = [] }

// A child as a copy saves them. Few names have notes, so most needn't be written twice.
pub data SavedChild {
  first: Text,
  last: Text,
  groups: List<Text> = [],
  without_notes: (Text, Text)? = none,
}

pub SavedChild is Json

pub Child is StandIn {
  As = SavedChild

  fn stand_in(self) -> SavedChild {
    has_notes = @first.typed != @first.plain or @last.typed != @last.plain
    SavedChild {
      first: @first.typed,
      last: @last.typed,
      groups: @groups,
      without_notes: if has_notes { (@first.plain, @last.plain) } else { none },
    }
  }

  fn from_stand_in(take saved: SavedChild) -> Child? {
    (first, last) = saved.without_notes else (saved.first, saved.last)
    Child {
      first: Name { typed: saved.first, plain: first },
      last: Name { typed: saved.last, plain: last },
      groups: saved.groups,
    }
  }
}

// Words that begin a last name, as in "Sofia de la Cruz".
const particles: List<Text> = [
  "al", "bin", "da", "de", "del", "della", "di", "dos", "du", "el", "la", "le", "st", "st.", "van",
  "von",
]

pub fn Child.name(self) -> Text { "{@first.typed} {@last.typed}".trim() }

fn joined(words: [Name], gap: Str = " ") -> Name {
  Name {
    typed: words.map(word => word.typed[..]).filter(text => text != "").join(gap),
    plain: words.map(word => word.plain[..]).filter(text => text != "").join(gap),
  }
}

pub fn split_name(name: [Piece]) -> (Name, Name)? {
  parts = parts_in(name).map(part => name_words(part)).filter(part => not part.is_empty())
  var words = copy (try parts.first())
  var given = List<Name>()
  for part in parts[1..] {
    if part.all(word => is_suffix(word.plain)) {
      words.extend(part)
    } else {
      given.push(joined(part))
    }
  }

  if not given.is_empty() { return (joined(given, gap: ", "), joined(words)) }
  last_word = words[1..].find_last_where(word => not is_suffix(word.plain))
    else return (joined(words), Name {})
  start =
    1 + (words[1..].find_where(word => particles.has(word.plain.lower_ascii())) else last_word)
  (joined(words[..start]), joined(words[start..]))
}

// Splits a name at its commas, and each part at its spaces. A note is never split.
fn parts_in(name: [Piece]) -> List<List<Name>> {
  var parts = List<List<Name>>(), part = List<Name>(), word = Name {}, has_begun = false
  for piece in name {
    // The "(1)" before a name is its number.
    has_begun = has_begun or has_letter(piece.text)
    if piece.is_note {
      if has_begun { word.typed += tidied(piece.text) }
      continue
    }

    for char in piece.text.chars {
      if char == ',' or char.is_space() {
        part.push(replace(edit word, Name {}))
        if char == ',' and part.any(it => has_letter(it.plain)) {
          parts.push(replace(edit part, []))
        }
      } else {
        word.typed.push_char(char)
        word.plain.push_char(char)
      }
    }
  }

  parts + [part + [word]]
}

// A word that comes after a last name, and isn't one.
fn is_suffix(word: Str) -> Bool {
  word is "Jr" | "Jr." | "JR" | "JR." | "II" | "III" | "IV" or not has_letter(word)
}

// A number or a bullet is left out, unless it's part of a word, as in "3B". A note beside it stays.
fn name_words(part: [Name]) -> List<Name> {
  start = part.find_where(word => has_letter(word.plain)) else part.size
  leading =
    part[..start].map(word => without_start(word, word.plain.size)).filter(word => word.typed != "")
  first = part.get(start) else return leading
  marker = unicode.split_prefix_where(first.plain, char => is_list_marker(char)).0
  size = if marker.bytes.last() is some('0'..='9') { 0 } else { marker.size }
  [joined(leading + [without_start(first, size)])] + part[start + 1..]
}

// Takes `size` bytes off the start of a word, but none from its notes.
fn without_start(word: Name, size: Int) -> Name {
  if word.typed == word.plain {
    return Name { typed: word.typed[size..], plain: word.plain[size..] }
  }

  var typed = "", left = size
  for piece in notes.pieces(word.typed) {
    taken = if piece.is_note { 0 } else { min(left, piece.text.size) }
    typed += piece.text[taken..]
    left -= taken
  }

  Name { typed, plain: word.plain[size..] }
}

// The ranges are arrows and shapes, and the symbols that Word puts on the clipboard as bullets.
fn is_list_marker(char: Char) -> Bool {
  char is '0'..='9' | '.' | ')' | ';' | '-' | '–' | '—' | '*' | '•' | '·'
    or char is '\u{2190}'..='\u{27bf}' | '\u{f000}'..='\u{f0ff}'
}
