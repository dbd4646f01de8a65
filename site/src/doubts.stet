// Finds lines that may not say what was meant. They're still read as they stand, so she's only
// asked to check them.
import unicode

import ./groups { cut_at_groups, group_key }
import ./lists { Entry }
import ./notes
import ./spelling { as_seen }
import ./spreadsheet

pub table Doubt   | reason: Str {
  lone_group      | "The line begins with #. Is this a group, with no name before it?"
  comma           | "The line has a comma with two or more words on each side. Is this two children?"
  tab             | "The line has a tab between its words. Is this two children, or another column?"
  bracketed_group | "The line has a group in brackets. Should it be outside them, with a #?"
  heading         | "The list begins with this line. Is it a heading, and not a child?"
}

// `groups` are the ones that trips go by.
pub fn about(entry: Entry, groups: [Text]) -> List<Doubt> {
  seen = as_seen(entry.line)
  unnoted = notes.removed(cut_at_groups(seen).name)

  // What comes before the first letter is a number or a mark.
  name = unicode.split_prefix_where(unnoted, char => not unicode.is_letter(char)).1
  Doubt.all.filter(doubt => match doubt {
    :lone_group => begins_with_group(seen)
    :comma => is_parted(name, ',', 2)
    :tab => word_count(name) >= 3 and is_parted(name, '\t', 1)
    :bracketed_group =>
      notes.insides(seen).map(inside => group_key(inside)).any(key => key != "" and groups.has(key))
    :heading => entry.is_first and spreadsheet.is_name_heading(entry.child.name())
  })
}

fn begins_with_group(line: Str) -> Bool {
  rest = unicode.trim(line).strip_prefix("#") else return false
  unicode.split_prefix_where(rest, char => unicode.is_letter(char)).0 != ""
}

// Whether some `separator` has at least that many words on each side of it.
fn is_parted(name: Str, separator: Ascii, least: Int) -> Bool {
  var before = 0, after = word_count(name)
  for part in name.split(separator) {
    before += word_count(part)
    after -= word_count(part)
    if before >= least and after >= least { return true }
  }

  false
}

fn word_count(text: Str) -> Int { unicode.words(text.replace(",", " ")).size }
