// Reads the groups that are marked after a name, as in "Ada Lee #choir".
import unicode

import ./notes { Piece }
import ./spelling { has_letter, spelling_key, tidied }

// A line in two parts. `marked` has its groups, and `has_notes` says whether the brackets in its
// name count as notes.
pub data Parted { name: Str, marked: Str, has_notes: Bool }

pub fn Parted.name_pieces(self) -> List<Piece> {
  if @has_notes { notes.pieces(@name) } else { [Piece { text: @name }] }
}

// A group's name, with or without its #, as a child's `groups` would have it.
pub fn group_key(name: Str) -> Text { spelling_key(name.replace("#", "")) }

pub fn groups_in(text: Str) -> List<Text> {
  parts = unicode.split_where(text, char => char is '#' | ',' | ';' | '\n')
  parts.map(part => tidied(part)).filter(group => group != "")
}

// Parts a name from the groups after it. A # at the very start belongs to a number, as in "#4".
pub fn cut_at_groups(line: Str) -> Parted { cut_outside_notes(line) else cut_plainly(line) }

fn cut_plainly(line: Str) -> Parted {
  (name, marked) = without_number_sign(line).cut('#')
  Parted { name: unicode.trim(name), marked: marked else "", has_notes: false }
}

// Returns none unless the name has a note, and a letter outside its notes. A name that's all in
// brackets is read as it stands.
fn cut_outside_notes(line: Str) -> Parted? {
  if not line.has('(') { return none }
  rest = without_number_sign(line)
  outside = notes.blanked(rest)

  // A "#4" is still a number if there's a note before it.
  first_word = try unicode.words(outside).first()
  is_numbered = first_word.starts_with("#") and not has_letter(first_word)
  start = if is_numbered { outside.cut('#').0.size + 1 } else { 0 }
  end = start + outside[start..].cut('#').0.size
  if outside[..end] == rest[..end] or not has_letter(outside[..end]) { return none }
  Parted { name: unicode.trim(rest[..end]), marked: rest[end..], has_notes: true }
}

fn without_number_sign(line: Str) -> Str { unicode.trim(line).strip_prefix("#") else line }
