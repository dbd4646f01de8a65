// Reads a class list, which has a child on each line.
import json { Json }
import text_search
import unicode

// `groups` are the words that were marked with # on the child's line, in lower case.
pub data Child { first: Text, last: Text, groups: List<Text> = [] }

pub Child is Json

pub table NameOrder | label: Str {
  last_name         | "By last name"
  first_name        | "By first name"
  as_listed         | "As listed"
}

// Words that begin a last name, as in "Sofia de la Cruz".
const particles: List<Text> = [
  "al", "bin", "da", "de", "del", "della", "di", "dos", "du", "el", "la", "le", "st", "st.", "van",
  "von",
]

pub fn Child.name(self) -> Text { "{@first} {@last}".trim() }

pub fn children_in(list: Str, order: NameOrder) -> List<Child> {
  claim is_permutation(result, listed(list))
  claim if order is :as_listed { result == listed(list) }
  claim every at in 1..result.size {
    if may_follow(result[at - 1], result[at], order) returns is_right { is_right }
  }

  var children = listed(list)
  if order is not :as_listed { children.sort_by(child => sort_key(child, order)) }
  children
}

// Case and accents are ignored. The browser's language is too, so a reprint can't sort differently.
fn sort_key(child: Child, order: NameOrder) -> (Text, Text) {
  (first, last) = (text_search.fold(child.first), text_search.fold(child.last))
  match order {
    :last_name if last != "" => (last, first)
    :last_name | :first_name => (first, last)
    :as_listed => ("", "")
  }
}

// The order as a register has it, kept apart from `sort_key` so that it checks that too. A child
// who has only one name is filed under it.
fn may_follow(earlier: Child, later: Child, order: NameOrder) -> Bool {
  (first, last) = (text_search.fold(earlier.first), text_search.fold(earlier.last))
  (next_first, next_last) = (text_search.fold(later.first), text_search.fold(later.last))
  match order {
    :as_listed => true
    :first_name => first < next_first or (first == next_first and last <= next_last)
    :last_name => {
      filed = if last == "" { (first, last) } else { (last, first) }
      next_filed = if next_last == "" { (next_first, next_last) } else { (next_last, next_first) }
      filed <= next_filed
    }
  }
}

pub fn listed(list: Str) -> List<Child> { lines_in(list).filter_map(line => read_child(line)) }

// Each group that any child on the list is in, once.
pub fn groups_on(list: Str) -> List<Text> {
  var found = List<Text>()
  for group in listed(list).flat_map(child => child.groups) {
    if not found.has(group) { found.push(group) }
  }

  found
}

// Text from a word processor has other line breaks than the usual ones.
fn lines_in(text: Str) -> List<Str> {
  unicode.split_where(text, char => char is '\n'..='\r' | '\u{85}' | '\u{2028}' | '\u{2029}')
}

// Leaves one plain space between words, and none at the ends.
pub fn tidied(text: Str) -> Text { visible_words(as_seen(text)).join(" ") }

// The name of a group or a class, in the form that it's compared in.
pub fn spelling_key(name: Str) -> Text { unicode.name_key(tidied(name)) }

// Text from a web page can have characters that don't show. Joiners and marks stay, since they
// change how the letters beside them look.
fn as_seen(text: Str) -> Text {
  if text.bytes.all(byte => byte < 128) { return text }
  parts = unicode.split_where(
    text,
    char => unicode.is_default_ignorable(char)
      and char is not '\u{200c}' | '\u{200d}'
      and unicode.mark_category(char) is none,
  )
  parts.join("")
}

// Reads "Ada Okafor" or "Okafor, Ada". There may be a number or a bullet before it, and groups
// such as "#choir" after it.
fn read_child(line: Str) -> Child? {
  seen = as_seen(line)
  (name, marked) = cut_at_groups(seen)
  (first, last) = try split_name(name)
  Child { first, last, groups: groups_in(marked).map(group => spelling_key(group)) }
}

// Parts a name from the groups after it. A # at the very start belongs to a number, as in "#4".
pub fn cut_at_groups(line: Str) -> (Str, Str) {
  (name, marked) = (unicode.trim(line).strip_prefix("#") else line).cut('#')
  (unicode.trim(name), marked else "")
}

pub fn groups_in(text: Str) -> List<Text> {
  parts = unicode.split_where(text, char => char is '#' | ',' | ';' | '\n')
  parts.map(part => tidied(part)).filter(group => group != "")
}

fn split_name(name: Str) -> (Text, Text)? {
  parts = name.split(',').list().map(part => name_words(part)).filter(part => not part.is_empty())
  var words = copy (try parts.first())
  var given = List<Text>()
  for part in parts[1..] {
    if part.all(word => is_suffix(word)) { words.extend(part) } else { given.push(part.join(" ")) }
  }

  if not given.is_empty() { return (given.join(", "), words.join(" ")) }
  last_word =
    words[1..].find_last_where(word => not is_suffix(word)) else return (words.join(" "), "")
  start = 1 + (words[1..].find_where(word => particles.has(word.lower_ascii())) else last_word)
  (words[..start].join(" "), words[start..].join(" "))
}

// A word that comes after a last name, and isn't one.
fn is_suffix(word: Str) -> Bool {
  word is "Jr" | "Jr." | "JR" | "JR." | "II" | "III" | "IV" or not has_letter(word)
}

fn has_letter(word: Str) -> Bool { word.chars.any(char => unicode.is_letter(char)) }

// A number or a bullet is left out, unless it's part of a word, as in "3B".
fn name_words(text: Str) -> List<Text> {
  var words = visible_words(text)
  words.remove_range(0, words.find_where(word => has_letter(word)) else return [])
  (marker, rest) = unicode.split_prefix_where(words[0], char => is_list_marker(char))
  if marker.bytes.last() is not some('0'..='9') { words[0] = "{rest}" }
  words
}

fn visible_words(text: Str) -> List<Text> {
  unicode.words(text).filter(word => not word.is_blank()).map(word => "{word}")
}

// The ranges are arrows and shapes, and the symbols that Word puts on the clipboard as bullets.
fn is_list_marker(char: Char) -> Bool {
  char is '0'..='9' | '.' | ')' | ';' | '-' | '–' | '—' | '*' | '•' | '·'
    or char is '\u{2190}'..='\u{27bf}' | '\u{f000}'..='\u{f0ff}'
}
