// Reads a class list, which has a child on each line.
import unicode

import ./groups { cut_at_groups, groups_in }
import ./names { Child, split_name }
import ./spelling { as_seen, spelling_key }

// A child, the line that they were read from, and whether they're the first as listed.
pub data Entry { child: Child, line: Str, is_first: Bool = false }

pub fn listed(list: Str) -> List<Child> { read_lines(list).map(entry => entry.child) }

pub fn read_lines(list: Str) -> List<Entry> {
  var entries = lines_in(list).filter_map(line => Entry { child: try read_child(line), line })
  if edit entries.first() is some(first) { first.is_first = true }
  entries
}

// Text from a word processor has other line breaks than the usual ones.
fn lines_in(text: Str) -> List<Str> {
  unicode.split_where(text, char => char is '\n'..='\r' | '\u{85}' | '\u{2028}' | '\u{2029}')
}

// Reads "Ada Okafor" or "Okafor, Ada". There may be a number or a bullet before it, notes in
// brackets within it, and groups such as "#choir" after it.
fn read_child(line: Str) -> Child? {
  seen = as_seen(line)
  parted = cut_at_groups(seen)
  (first, last) = try split_name(parted.name_pieces())
  Child { first, last, groups: groups_in(parted.marked).map(group => spelling_key(group)) }
}

// Each group that any child on the list is in, once.
pub fn groups_on(list: Str) -> List<Text> {
  var found = List<Text>()
  for group in listed(list).flat_map(child => child.groups) {
    if not found.has(group) { found.push(group) }
  }

  found
}
