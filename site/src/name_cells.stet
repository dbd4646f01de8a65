// Joins the names in a spreadsheet's row into one line of a class list.
import text_search
import unicode

import ./lists
import ./notes
import ./spelling { cut_at_marks, has_letter, tidied }

// A row's cells under Full name, First name and Last name, without groups. Any may be empty.
pub data NameCells { full: Text, first: Text, last: Text }

// The cells are joined by their words alone, so that a note moves no child. Any notes are then put
// back, where they were typed if that can be done, and otherwise after the last name.
pub fn NameCells.line(self) -> Text {
  found = @all_notes()
  if found.is_empty() { return @joined() }
  plain = @without_notes().joined()
  @with_notes_in_place(plain) else after_last_name(plain, found)
}

// Whether the line leaves out a word of the full name.
pub fn NameCells.loses_a_word(self) -> Bool {
  used = notes.removed(@line())
  words = unicode.words(notes.removed(@full).replace(",", " "))
  words.any(word => has_letter(word) and not has_words(used, word))
}

// Beside a column that has one part of each name, one that's headed "Name" may have the whole name,
// or just the other part.
fn NameCells.joined(self) -> Text {
  match (@full, @first, @last) {
    ("", only, "") | ("", "", only) | (only, "", "") => only
    (full, first, "") => if has_words(full, first) { full } else { "{full}, {first}" }
    (full, "", last) => last_name_first(full, last) else "{last}, {full}"
    (_, first, last) => "{last}, {first}"
  }
}

// The words of a full name: its surname's own, and those on each side.
data Split { before: List<Text>, surname: List<Text>, after: List<Text> }

// The surname rule. It rewrites a full name as "Last, First", if that has the words of `cell`.
fn last_name_first(full: Str, cell: Str) -> Text? {
  Split { before, surname, after } = try split_at_surname(full, cell)
  (last, first) = if is_just_marks(after) {
    (surname + after, before)  // They end the name, so they're the last name.
  } else if before.is_empty() {
    (surname, after)  // They begin it, so the rest is the first name.
  } else {
    (surname + after, before)  // They're in the middle, so the last name runs on to the end.
  }

  if first.is_empty() { full } else { "{last.join(" ")}, {first.join(" ")}" }
}

// If the surname is there more than once, one that ends the name comes first, and then the
// earliest.
fn split_at_surname(full: Str, cell: Str) -> Split? {
  // What comes before the very same text is kept as it's typed. A comma there may be all that shows
  // that the cell has two children.
  if full.strip_suffix(" {cell}") is some(given) {
    return Split { before: [given], surname: [cell], after: [] }
  }

  // Any other name is put in the order that it's printed in.
  words = words_of((try lists.listed(full).first()).name())
  wanted = words_of(cell.replace(",", " "))
  if wanted.is_empty() { return none }
  var splits = List<Split>()
  for start in 0..=words.size - wanted.size {
    end = start + wanted.size
    if is_surname(words[start..end], wanted) {
      splits.push(Split { before: words[..start], surname: words[start..end], after: words[end..] })
    }
  }

  splits.first_where(split => is_just_marks(split.after)) else splits.first()
}

fn words_of(text: Str) -> List<Text> { unicode.words(text).map(word => "{word}") }

fn is_just_marks(words: [Text]) -> Bool { not words.any(word => has_letter(word)) }

// These two both ignore case and accents. This one also ignores the marks after a word, as in
// "Lee*", since it only finds where to part a full name, which keeps its marks.
fn is_surname(words: [Text], wanted: [Text]) -> Bool {
  for at, word in words {
    spellings = [text_search.fold(word), text_search.fold(cut_at_marks(word).0)]
    if not spellings.has(text_search.fold(wanted[at])) { return false }
  }

  true
}

// This one says whether `words` can be left out unannounced, so their marks have to match too.
fn has_words(name: Str, words: Str) -> Bool {
  " {text_search.fold(name).replace(",", " ")} ".contains(" {text_search.fold(words)} ")
}

// Each note once, in the order of the cells.
fn NameCells.all_notes(self) -> List<Text> {
  pieces = notes.pieces(@full) + notes.pieces(@first) + notes.pieces(@last)
  Set.of(pieces.filter(piece => piece.is_note).map(piece => "{piece.text}")).keys()
}

fn NameCells.without_notes(self) -> NameCells {
  NameCells { full: unnoted(@full), first: unnoted(@first), last: unnoted(@last) }
}

fn unnoted(text: Str) -> Text { tidied(notes.removed(text)) }

// Returns none if a note would hide how the cells overlap, as "Moss (twin)" does beside "Di Moss".
// A name that's nothing but notes is left as it is.
fn NameCells.with_notes_in_place(self, plain: Str) -> Text? {
  typed = @joined()
  if plain == "" or parts_of(unnoted(typed)) == parts_of(plain) { typed } else { none }
}

// What's between a line's commas. A note that's taken out may leave a space before one.
fn parts_of(line: Str) -> List<Text> {
  line.split(',').list().map(part => "{part.strip_suffix(" ") else part}")
}

fn after_last_name(line: Str, added: [Text]) -> Text {
  last = line.cut(',').0
  "{last} {added.join(" ")}{line[last.size..]}"
}
