// Reads a class list, which has a child on each line.
import text_search
import unicode

// `groups` are the words that were marked with # on the child's line, in lower case.
pub data Child { first: Text, last: Text, groups: List<Text> = [] }

pub table NameOrder | label: Str {
  last_name         | "By last name"
  first_name        | "By first name"
  as_listed         | "As listed"
}

// Words that begin a last name, as in "Sofia de la Cruz".
const particles: List<Text> = [
  "al", "bin", "da", "de", "del", "della", "di", "dos", "du", "el", "la", "le", "st", "st.", "van",
  "von",
]

pub fn Child.name(self) -> Text { "{@first} {@last}".trim() }

pub fn children_in(list: Str, order: NameOrder) -> List<Child> {
  claim is_permutation(result, listed(list))
  claim if order is :as_listed { result == listed(list) }
  claim every at in 1..result.size {
    if may_follow(result[at - 1], result[at], order) returns is_right { is_right }
  }

  var children = listed(list)
  if order is not :as_listed { children.sort_by(child => sort_key(child, order)) }
  children
}

// Case and accents are ignored. The browser's language is too, so a reprint can't sort differently.
fn sort_key(child: Child, order: NameOrder) -> (Text, Text) {
  (first, last) = (text_search.fold(child.first), text_search.fold(child.last))
  match order {
    :last_name if last != "" => (last, first)
    :last_name | :first_name => (first, last)
    :as_listed => ("", "")
  }
}

fn may_follow(earlier: Child, later: Child, order: NameOrder) -> Bool {
  sort_key(earlier, order) <= sort_key(later, order)
}

pub fn listed(list: Str) -> List<Child> { list.lines().filter_map(line => read_child(line)) }

// Reads "Ada Okafor" or "Okafor, Ada". There may be a number or a bullet before it, and groups
// such as "#choir" after it.
fn read_child(line: Str) -> Child? {
  unnumbered = line.trim().strip_prefix("#") else line
  parts = unnumbered.split('#').list()
  marked = parts[1..].flat_map(part => part.split(',').list().map(group => unicode.name_key(group)))
  groups = marked.filter(group => group != "")
  (first, last) = split_name(parts[0])
  if first == "" and last == "" { return none }
  if first == "" { Child { first: last, last: "", groups } } else { Child { first, last, groups } }
}

fn split_name(name: Str) -> (Text, Text) {
  (before_comma, after_comma) = name.cut(',')
  var words = name_words(before_comma)
  rest = name_words(after_comma else "")
  if not rest.all(word => is_suffix(word)) { return (rest.join(" "), words.join(" ")) }

  words.append(rest)
  if words.size < 2 { return (words.join(" "), "") }
  particle = words[1..].find_where(word => particles.has(word.lower_ascii()))
  start = 1 + (particle else words[1..].find_last_where(word => not is_suffix(word)) else 0)
  (words[..start].join(" "), words[start..].join(" "))
}

fn is_suffix(word: Str) -> Bool { word is "Jr" | "Jr." | "II" | "III" | "IV" }

fn name_words(text: Str) -> List<Text> {
  var words = List<Text>()
  for word in text.replace("\u{a0}", " ").words() {
    if not (words.is_empty() and is_list_marker(word)) { words.push(word) }
  }

  words
}

fn is_list_marker(word: Str) -> Bool {
  word == "•" or word.bytes.all(byte => byte is '0'..='9' | '.' | ')' | '-' | '*')
}
