// Reads a class list, which has a child on each line.
import json { Json }
import text_search
import unicode

import ./notes { Piece }

// - `first` and `last` are as they're printed, with any notes in brackets.
// - `groups` are the words that were marked with # on the child's line, in lower case.
// - `without_notes` has the first and last names again, if there are notes in them.
pub data Child {
  first: Text,
  last: Text,
  groups: List<Text> = [],
  without_notes: (Text, Text)? = none,
}

pub Child is Json

// A child, the line that they were read from, and whether they're the first as listed.
pub data Entry { child: Child, line: Str, is_first: Bool = false }

pub table NameOrder | label: Str {
  last_name         | "By last name"
  first_name        | "By first name"
  as_listed         | "As listed"
}

// Words that begin a last name, as in "Sofia de la Cruz".
const particles: List<Text> = [
  "al", "bin", "da", "de", "del", "della", "di", "dos", "du", "el", "la", "le", "st", "st.", "van",
  "von",
]

pub fn Child.name(self) -> Text { "{@first} {@last}".trim() }

pub fn Child.plain_first(self) -> Str {
  if @without_notes is some(plain) { plain.0 } else { @first }
}

fn Child.plain_last(self) -> Str {
  if @without_notes is some(plain) { plain.1 } else { @last }
}

pub fn children_in(list: Str, order: NameOrder) -> List<Child> {
  claim is_permutation(result, listed(list))
  claim if order is :as_listed { result == listed(list) }
  claim every at in 1..result.size {
    if may_follow(result[at - 1], result[at], order) returns is_right { is_right }
  }

  entries = entries_in(list, order)
  prove every at in 1..entries.size {
    if may_follow(entries[at - 1].child, entries[at].child, order) returns is_right { is_right }
  }

  entries.map(entry => entry.child)
}

pub fn entries_in(list: Str, order: NameOrder) -> List<Entry> {
  claim every at in 1..result.size {
    order is :as_listed
      or sort_key(result[at - 1].child, order) <= sort_key(result[at].child, order)
  }

  var entries = read_lines(list)
  if order is not :as_listed { entries.sort_by(entry => sort_key(entry.child, order)) }
  entries
}

// The order of the sheets whose copies didn't keep their children. When those were printed, the
// marks after a name counted as much as its letters.
pub fn children_in_early_order(list: Str, order: NameOrder) -> List<Child> {
  claim is_permutation(result, listed(list))

  listed(list).sorted_by(child => filed_as(child.plain_first(), child.plain_last(), order))
}

// Notes are ignored, and the marks after a name only break ties.
fn sort_key(child: Child, order: NameOrder) -> ((Text, Text), (Text, Text)) {
  (first, last) = (child.plain_first(), child.plain_last())
  (filed_as(cut_at_marks(first).0, cut_at_marks(last).0, order), filed_as(first, last, order))
}

// Case and accents are ignored. So is the browser's language.
fn filed_as(first_name: Str, last_name: Str, order: NameOrder) -> (Text, Text) {
  (first, last) = (text_search.fold(first_name), text_search.fold(last_name))
  match order {
    :last_name if last != "" => (last, first)
    :last_name | :first_name => (first, last)
    :as_listed => ("", "")
  }
}

// The order as a register has it, kept apart from `sort_key` so that it checks that too. The marks
// after a name count only between names that are otherwise the same.
fn may_follow(earlier: Child, later: Child, order: NameOrder) -> Bool {
  if unmarked(earlier) != unmarked(later) {
    return is_in_order(unmarked(earlier), unmarked(later), order)
  }

  is_in_order(with_marks(earlier), with_marks(later), order)
}

fn with_marks(child: Child) -> (Text, Text) {
  (text_search.fold(child.plain_first()), text_search.fold(child.plain_last()))
}

fn unmarked(child: Child) -> (Text, Text) {
  (first, last) = (cut_at_marks(child.plain_first()).0, cut_at_marks(child.plain_last()).0)
  (text_search.fold(first), text_search.fold(last))
}

// A child who has only one name is filed under it.
fn is_in_order(earlier: (Text, Text), later: (Text, Text), order: NameOrder) -> Bool {
  ((first, last), (next_first, next_last)) = (earlier, later)
  match order {
    :as_listed => true
    :first_name => first < next_first or (first == next_first and last <= next_last)
    :last_name => {
      filed = if last == "" { (first, last) } else { (last, first) }
      next_filed = if next_last == "" { (next_first, next_last) } else { (next_last, next_first) }
      filed <= next_filed
    }
  }
}

pub fn listed(list: Str) -> List<Child> { read_lines(list).map(entry => entry.child) }

fn read_lines(list: Str) -> List<Entry> {
  var entries = lines_in(list).filter_map(line => Entry { child: try read_child(line), line })
  if edit entries.first() is some(first) { first.is_first = true }
  entries
}

// Each group that any child on the list is in, once.
pub fn groups_on(list: Str) -> List<Text> {
  var found = List<Text>()
  for group in listed(list).flat_map(child => child.groups) {
    if not found.has(group) { found.push(group) }
  }

  found
}

// Text from a word processor has other line breaks than the usual ones.
fn lines_in(text: Str) -> List<Str> {
  unicode.split_where(text, char => char is '\n'..='\r' | '\u{85}' | '\u{2028}' | '\u{2029}')
}

// Leaves one plain space between words, and none at the ends.
pub fn tidied(text: Str) -> Text { visible_words(as_seen(text)).join(" ") }

// The name of a group or a class, in the form that it's compared in.
pub fn spelling_key(name: Str) -> Text { unicode.name_key(tidied(name)) }

// A group's name, with or without its #, as a child's `groups` would have it.
pub fn group_key(name: Str) -> Text { spelling_key(name.replace("#", "")) }

// Text from a web page can have characters that don't show. Joiners and marks stay, since they
// change how the letters beside them look.
pub fn as_seen(text: Str) -> Text {
  if text.bytes.all(byte => byte < 128) { return text }
  parts = unicode.split_where(
    text,
    char => unicode.is_default_ignorable(char)
      and char is not '\u{200c}' | '\u{200d}'
      and unicode.mark_category(char) is none,
  )
  parts.join("")
}

// Reads "Ada Okafor" or "Okafor, Ada". There may be a number or a bullet before it, notes in
// brackets within it, and groups such as "#choir" after it.
fn read_child(line: Str) -> Child? {
  seen = as_seen(line)
  noted = cut_outside_notes(seen)
  (name, marked) = noted else cut_plainly(seen)
  (first, last) =
    try split_name(if noted is none { [Piece { text: name }] } else { notes.pieces(name) })
  Child {
    first: first.typed,
    last: last.typed,
    groups: groups_in(marked).map(group => spelling_key(group)),
    without_notes: if noted is none { none } else { (first.plain, last.plain) },
  }
}

// Parts a name from the groups after it. A # at the very start belongs to a number, as in "#4".
pub fn cut_at_groups(line: Str) -> (Str, Str) { cut_outside_notes(line) else cut_plainly(line) }

fn cut_plainly(line: Str) -> (Str, Str) {
  (name, marked) = without_number_sign(line).cut('#')
  (unicode.trim(name), marked else "")
}

// Returns none unless the name has a note, and a letter outside its notes. A name that's all in
// brackets is read as it stands.
fn cut_outside_notes(line: Str) -> (Str, Str)? {
  if not line.has('(') { return none }
  rest = without_number_sign(line)
  outside = notes.blanked(rest)

  // A "#4" is still a number if there's a note before it.
  first_word = try unicode.words(outside).first()
  is_numbered = first_word.starts_with("#") and not has_letter(first_word)
  start = if is_numbered { outside.cut('#').0.size + 1 } else { 0 }
  end = start + outside[start..].cut('#').0.size
  if outside[..end] == rest[..end] or not has_letter(outside[..end]) { return none }
  (unicode.trim(rest[..end]), rest[end..])
}

fn without_number_sign(line: Str) -> Str { unicode.trim(line).strip_prefix("#") else line }

pub fn groups_in(text: Str) -> List<Text> {
  parts = unicode.split_where(text, char => char is '#' | ',' | ';' | '\n')
  parts.map(part => tidied(part)).filter(group => group != "")
}

// A word of a name, or several. It's judged by `plain`, which is what was typed without its notes.
data Word { typed: Text = "", plain: Text = "" }

fn joined(words: [Word], gap: Str = " ") -> Word {
  Word {
    typed: words.map(word => word.typed[..]).filter(text => text != "").join(gap),
    plain: words.map(word => word.plain[..]).filter(text => text != "").join(gap),
  }
}

fn split_name(name: [Piece]) -> (Word, Word)? {
  parts = parts_in(name).map(part => name_words(part)).filter(part => not part.is_empty())
  var words = copy (try parts.first())
  var given = List<Word>()
  for part in parts[1..] {
    if part.all(word => is_suffix(word.plain)) {
      words.extend(part)
    } else {
      given.push(joined(part))
    }
  }

  if not given.is_empty() { return (joined(given, gap: ", "), joined(words)) }
  last_word = words[1..].find_last_where(word => not is_suffix(word.plain))
    else return (joined(words), Word {})
  start =
    1 + (words[1..].find_where(word => particles.has(word.plain.lower_ascii())) else last_word)
  (joined(words[..start]), joined(words[start..]))
}

// Splits a name at its commas, and each part at its spaces. A note is never split.
fn parts_in(name: [Piece]) -> List<List<Word>> {
  var parts = List<List<Word>>(), part = List<Word>(), word = Word {}, has_begun = false
  for piece in name {
    // The "(1)" before a name is its number.
    has_begun = has_begun or has_letter(piece.text)
    if piece.is_note {
      if has_begun { word.typed += tidied(piece.text) }
      continue
    }

    for char in piece.text.chars {
      if char == ',' or char.is_space() {
        part.push(replace(edit word, Word {}))
        if char == ',' and part.any(it => has_letter(it.plain)) {
          parts.push(replace(edit part, []))
        }
      } else {
        word.typed.push_char(char)
        word.plain.push_char(char)
      }
    }
  }

  parts + [part + [word]]
}

// A word that comes after a last name, and isn't one.
fn is_suffix(word: Str) -> Bool {
  word is "Jr" | "Jr." | "JR" | "JR." | "II" | "III" | "IV" or not has_letter(word)
}

pub fn has_letter(word: Str) -> Bool { word.chars.any(char => unicode.is_letter(char)) }

// Parts a name from any numbers and marks after its last letter. An accent or a vowel sign that's
// written after that letter belongs to it.
pub fn cut_at_marks(name: Str) -> (Str, Str) {
  after = unicode.split_suffix_where(name, char => not unicode.is_letter(char)).1
  marks = unicode.split_prefix_where(after, char => unicode.mark_category(char) is not none).1
  (name[..name.size - marks.size], marks)
}

// A number or a bullet is left out, unless it's part of a word, as in "3B". A note beside it stays.
fn name_words(part: [Word]) -> List<Word> {
  start = part.find_where(word => has_letter(word.plain)) else part.size
  leading =
    part[..start].map(word => without_start(word, word.plain.size)).filter(word => word.typed != "")
  first = part.get(start) else return leading
  marker = unicode.split_prefix_where(first.plain, char => is_list_marker(char)).0
  size = if marker.bytes.last() is some('0'..='9') { 0 } else { marker.size }
  [joined(leading + [without_start(first, size)])] + part[start + 1..]
}

// Takes `size` bytes off the start of a word, but none from its notes.
fn without_start(word: Word, size: Int) -> Word {
  if word.typed == word.plain {
    return Word { typed: word.typed[size..], plain: word.plain[size..] }
  }

  var typed = "", left = size
  for piece in notes.pieces(word.typed) {
    taken = if piece.is_note { 0 } else { min(left, piece.text.size) }
    typed += piece.text[taken..]
    left -= taken
  }

  Word { typed, plain: word.plain[size..] }
}

fn visible_words(text: Str) -> List<Text> {
  unicode.words(text).filter(word => not word.is_blank()).map(word => "{word}")
}

// The ranges are arrows and shapes, and the symbols that Word puts on the clipboard as bullets.
fn is_list_marker(char: Char) -> Bool {
  char is '0'..='9' | '.' | ')' | ';' | '-' | '–' | '—' | '*' | '•' | '·'
    or char is '\u{2190}'..='\u{27bf}' | '\u{f000}'..='\u{f0ff}'
}
