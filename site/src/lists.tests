// From the lines of a list to its children, and their order.
import json

import ./name_order { NameOrder, children_in }
import ./pupils { Note, Pupil, child_named }
import ./school { Class }
import ./spelling { tidied }

fn names(list: Str, order: NameOrder) -> List<Text> {
  children_in(list, order).map(child => child.name())
}

expect read_child("Mary Jo Hart") == child_named("Mary Jo", "Hart")
expect read_child(" García Ruiz,  Inés ") == child_named("Inés", "García Ruiz")
expect read_child("Sofia de la Cruz") == child_named("Sofia", "de la Cruz")
expect read_child("Al Green,") == child_named("Al", "Green")
expect read_child("12.\tAda\u{a0}Okafor") == child_named("Ada", "Okafor")
expect read_child("#4 Ada Okafor") == child_named("Ada", "Okafor")

expect read_child("Bo #Choir #chess club") == child_named("Bo", "", groups: ["choir", "chess club"])

expect read_child("Sam King, Jr.") == child_named("Sam", "King Jr.")
expect read_child("Bo #choir, #band, chess")?.groups == ["choir", "band", "chess"]
expect listed("\n  \r\n3.\n").is_empty()

test "each order is followed, and two children may share a name" {
  list = "Zoe Adams\nÉmile Young\nFay Adams\nBo\nFay Adams"
  expect names(list, :last_name) == ["Fay Adams", "Fay Adams", "Zoe Adams", "Bo", "Émile Young"]
  expect names(list, :first_name) == ["Bo", "Émile Young", "Fay Adams", "Fay Adams", "Zoe Adams"]
  expect names(list, :as_listed) == ["Zoe Adams", "Émile Young", "Fay Adams", "Bo", "Fay Adams"]
}

test "a line that only looks blank isn't a child" {
  expect listed("\u{200b}\n\u{3000}\n\u{feff}\n\u{2003}\n,,\n;\n–").is_empty()
}

test "a word processor's line breaks part two children" {
  expect names("Ada Lee\u{2028}Bo Kim\u{b}Cy Day", :as_listed) == ["Ada Lee", "Bo Kim", "Cy Day"]
}

expect read_child("1.Ada Lee") == child_named("Ada", "Lee")
expect read_child("– Di Fox") == child_named("Di", "Fox")
expect read_child("3B Ada")?.first.typed == "3B"
expect read_child("King, Jr., Sam") == child_named("Sam", "King Jr.")
expect read_child("Bo #choir; chess  club")?.groups == ["choir", "chess club"]

table Marker | text: Str {
  plain      | ""
  number     | "12. "
  bracket    | "3)"
  tabbed     | "7\t"
  hash       | "#4 "
  bullet     | "•"
  dash       | " – "
}

table Space | text: Str {
  one       | " "
  two       | "  "
  tab       | "\t"
  no_break  | "\u{a0}"
  wide      | "\u{3000}"
}

table Ending | text: Str {
  unix       | "\n"
  windows    | "\r\n"
  soft       | "\u{2028}"
  gap        | "\n \u{200b}\n"
}

table Joiner | text: Str {
  hash       | " #"
  tight      | "#"
  comma      | ", "
  both       | ", #"
  semicolon  | "; "
}

data Written {
  pupil: Pupil,
  is_last_first: Bool,
  marker: Marker,
  space: Space,
  joiner: Joiner,
  ending: Ending,
}

fn Written.line(self) -> Text {
  (first, last) = (@pupil.given.text, @pupil.family.text)
  name = if @is_last_first or @pupil.family.needs_comma {
    "{last}, {first}"
  } else {
    "{first} {last}"
  }

  clubs = @pupil.clubs.map(club => club.text).join(@joiner.text)
  words = if clubs == "" { name } else { "{name} #{clubs}" }
  "{@marker.text}{words.replace(" ", @space.text)}{@ending.text}"
}

test "each line becomes exactly one child in the right groups, however it's written" (
  lines: List<Written>,
) {
  expect listed(lines.map(written => written.line()).join(""))
    == lines.map(written => written.pupil.child())
}

test "any line that has a letter before its groups is one child, whatever is round it" (
  before: Text,
  after: Text,
) {
  line = "{before.replace("#", "")}x{after}"
  if line.chars.any(char => char is '\n'..='\r' | '\u{85}' | '\u{2028}' | '\u{2029}') { return }
  children = listed("Ada Lee\n{line}\nBo Kim")
  expect children.size == 3 and children[1].name().has('x')
  expect children[0].name() == "Ada Lee" and children[2].name() == "Bo Kim"
}

test "names go in a register's order, whatever their case and accents" (pupils: List<Pupil>) {
  list = pupils.map(pupil => "{pupil.family.text}, {pupil.given.text}\n").join("")
  by_last = pupils.sorted_by(pupil => (Int(pupil.family), Int(pupil.given)))
  by_first = pupils.sorted_by(pupil => (Int(pupil.given), Int(pupil.family)))
  expect names(list, :last_name) == by_last.map(pupil => pupil.child().name())
  expect names(list, :first_name) == by_first.map(pupil => pupil.child().name())
}

test "a bullet, a rule or a direction mark on a line of its own isn't a child" {
  expect listed("●\n■\n_____\n(1)\n\u{200e}").is_empty()
}

test "marks round a name don't decide where it's filed" {
  expect names("Ada Lee - #choir\nBo Kim\nCy Moss *", :last_name)
    == ["Bo Kim", "Ada Lee -", "Cy Moss *"]
  expect names("(1) Bo Kim\n●Cy Day\nDi Fox\nAl Lee", :first_name)
    == ["Al Lee", "Bo Kim", "Cy Day", "Di Fox"]
}

test "a character that can't be seen changes neither a child's place nor their groups" {
  expect names("Cy \u{200b}Cole\nZed Young", :last_name) == ["Cy Cole", "Zed Young"]
  expect read_child("Ada Lee #choir\u{200b}")?.groups == ["choir"]
}

test "a line that has no letter is never a child" (line: Text) {
  expect listed(
    line.chars.filter(char => not unicode.is_letter(char)).map(char => "{char}").join("")
  ).is_empty()
}

test "a word that has no letter, before or after a name, doesn't change where it's filed" (
  pupil: Pupil,
  text: Text,
) {
  if pupil.family.needs_comma { return }
  marks = text.chars.filter(char => unicode.is_punctuation_or_symbol(char) or char.is_digit())
  mark = marks.filter(char => char is not '#' | ',').map(char => "{char}").join("")
  [child] =
    listed("{mark} {pupil.given.text} {pupil.family.text} {mark}") else panic("there's one child")
  expect child.first.typed == pupil.given.text and child.last.typed.starts_with(pupil.family.text)
}

table Unseen    | text: Str {
  zero_width    | "\u{200b}"
  left_to_right | "\u{200e}"
  embedding     | "\u{202a}"
  word_joiner   | "\u{2060}"
  soft_hyphen   | "\u{ad}"
  byte_order    | "\u{feff}"
}

test "a line is read as it looks, wherever it has a character that can't be seen" (
  written: Written,
  unseen: Unseen,
  place: u8,
) {
  var pieces = written.line().chars.map(char => "{char}")
  pieces.insert(Int(place) % pieces.size, unseen.text)
  expect listed(pieces.join("")) == [written.pupil.child()]
}

test "a class is known by its name, however that's spaced" (space: Space, unseen: Unseen) {
  class = Class { id: 1, name: " 3{space.text}O{unseen.text}AK" }
  expect class.is_named("3 Oak") and not class.is_named("3 Oaks")
}

expect names("Bo -\nAl Best\nSAM KING JR\nJo Kane", :last_name)
  == ["Al Best", "Bo -", "Jo Kane", "SAM KING JR"]

expect read_child("علی\u{200c}رضا")?.first.typed == "علی\u{200c}رضا"

test "a note in brackets is printed as it's typed, and doesn't decide where a child is filed" {
  list =
    "Zoe Young\nSam Young (Sammy)\nAl Zed (left)\nMia Cole (asthma, nuts)\nAlexander (Alex) Brown"
  expect names(list, :last_name) == [
    "Alexander (Alex) Brown",
    "Mia Cole (asthma, nuts)",
    "Sam Young (Sammy)",
    "Zoe Young",
    "Al Zed (left)",
  ]
}

// Puts each note somewhere before the line's groups, even inside a word or its number.
fn with_notes(written: Written, added: [(Note, u8)]) -> Text {
  var pieces = written.line().chars.map(char => "{char}")
  bare = Written { ..written, pupil: Pupil { ..written.pupil, clubs: [] } }
  room = bare.line().char_count() - written.ending.text.char_count() + 1
  for (note, place) in added {
    pieces[Int(place) % room] = note.text + pieces[Int(place) % room]
  }

  pieces.join("")
}

test "adding notes anywhere in their names moves no child, and changes nothing else" (
  lines: List<(Written, List<(Note, u8)>)>,
  order: NameOrder,
) {
  plain = children_in(lines.map(line => line.0.line()).join(""), order)
  noted = children_in(lines.map(line => with_notes(line.0, line.1)).join(""), order)
  expect noted.map(child => (unnoted(child.first.typed), unnoted(child.last.typed), child.groups))
    == plain.map(child => (child.first.typed, child.last.typed, child.groups))

  printed = noted.map(child => child.name()).join(" ")
  for note in Note.all {
    expect printed.split_text(note.text).list().size - 1
      == lines.sum(line => line.1.count(added => added.0 == note))
  }
}

test "a child who is saved and opened again has the same notes" (
  written: Written,
  added: List<(Note, u8)>,
) {
  children = listed(with_notes(written, added))
  expect json.decode<List<Child>>(json.encode(children)) == children
}

// This is how a child has always been saved.
expect json.encode(listed("Al Zed (left) #choir\nBo Kim"))
  == `[{"first":"Al","last":"Zed (left)","groups":["choir"],"without_notes":["Al","Zed"]},`
    + `{"first":"Bo","last":"Kim","groups":[]}]`

fn unnoted(name: Str) -> Text {
  var rest = "{name}"
  for note in Note.all { rest = rest.replace(note.text, "") }
  tidied(rest)
}

test "a note is printed just where it was typed" (
  pupil: Pupil,
  note: Note,
  place: u8,
  is_joined: Bool,
) {
  if pupil.family.needs_comma { return }
  var words = pupil.child().name().split(' ').list().map(word => "{word}")
  at = Int(place) % (words.size + 1)
  if is_joined and at > 0 { words[at - 1] += note.text } else { words.insert(at, note.text) }
  expect names(words.join(" "), :as_listed) == [words.join(" ")]
}

test "a name that has no letter outside its brackets is read as it stands" {
  expect read_child("(Sam Young)") == child_named("(Sam", "Young)")
  expect read_child("(Sam) (Young) #choir") == child_named("(Sam)", "(Young)", groups: ["choir"])
  expect read_child("(#choir)") is none
}

test "a bracket that has no partner, or is in a group, makes no note" {
  expect read_child("Sam (Young #choir") == child_named("Sam", "(Young", groups: ["choir"])
  expect read_child("Sam Young #choir (alto)")?.groups == ["choir (alto)"]
  expect names("3) Sam ( Young (Sammy)\nAl Zed", :last_name) == ["Sam ( Young (Sammy)", "Al Zed"]
}

expect names("Young (2), Sam\nYoung, (2) Sam\nYoung, Sam, (2)\n(2) Young, Sam", :last_name)
  == ["Sam Young (2)", "(2) Sam Young", "Sam Young (2)", "Sam Young"]

test "marks after a name only break ties, however it's written and in either order" {
  expect names("Zoe Lee\nLee, Cy 7\nLee*, Bo\nLee, Cy\nAda Lee ❤\u{fe0f}", :last_name)
    == ["Ada Lee ❤\u{fe0f}", "Bo Lee*", "Cy Lee", "Cy 7 Lee", "Zoe Lee"]
  expect names("Bo Adams\nBo 2\nBo*\nBo Ann Kim", :first_name)
    == ["Bo 2", "Bo*", "Bo Adams", "Bo Ann Kim"]
}

test "numbers, notes and marks on one list each keep to their own rule" {
  list = "Cy Lee 2\nCy Lee 10\nCy (Junior) Lee\n(1) Al Lee*\n#4 Cher\n(new boy) #choir"
  expect names(list, :last_name)
    == ["(new boy)", "Cher", "Al Lee*", "Cy (Junior) Lee", "Cy Lee 10", "Cy Lee 2"]
  expect names(list, :first_name)
    == ["(new boy)", "Al Lee*", "Cher", "Cy (Junior) Lee", "Cy Lee 10", "Cy Lee 2"]
}

// A vowel sign isn't a mark after a name, but part of its last letter.
expect names("Ada शर्मा\nZoe शर्म", :last_name) == ["Zoe शर्म", "Ada शर्मा"]

// These are in the order that they break a tie in.
table Mark | text: Str {
  nothing  | ""
  dash     | " -"
  two      | " 2"
  seven    | " 7"
  star     | "*"
  joined   | "3"
}

test "names go in a register's order, whatever marks come after them" (
  lines: List<(Pupil, Mark)>,
  is_by_last: Bool,
) {
  list = lines.map(((pupil, mark)) => "{pupil.family.text}{mark.text}, {pupil.given.text}\n")
  in_order = lines.sorted_by(((pupil, mark)) => if is_by_last {
    (Int(pupil.family), Int(pupil.given), Int(mark))
  } else {
    (Int(pupil.given), Int(pupil.family), Int(mark))
  })

  expect names(list.join(""), if is_by_last { :last_name } else { :first_name })
    == in_order.map(((pupil, mark)) => "{pupil.child().name()}{mark.text}")
}
