import text_search
import unicode

import ./lists
import ./name_order
import ./names { Child }
import ./notes
import ./pupils { Note, Pupil }
import ./spelling { tidied }

fn classes(text: Str) -> List<Text> {
  rows = rows_in(text)
  guess_columns(rows).classes_in(rows).map(class => "{class.name}/{class.teacher}/{class.list}")
}

test "columns are found by their headings, and a class's rows needn't be together" {
  text = "Class\tSurname\tForename\tTeacher\tClubs\nOak\tLee\tAda\t\tchoir; chess\nElm\tRao\tDev\n\noak \tKim\tJo\tMr Bell\nElm"
  expect classes(text) == ["Oak/Mr Bell/Lee, Ada #choir #chess\nKim, Jo\n", "Elm//Rao, Dev\n"]
}

expect classes("\"Lee, Ada\",Oak\n\"Jo\nKim\",Oak") == ["Oak//Lee, Ada\nJo Kim\n"]
expect classes("\"Bo\" Lee\tOak") == ["Oak//\"Bo\" Lee\n"]

expect classes("Name\tSurname\nAda\tLee\nJo Kim\tKim\nLily\tLi")
  == ["//Lee, Ada\nKim, Jo\nLi, Lily\n"]

expect classes(" \n").is_empty()

test "groups are read from every column that has them, and from each line of a cell" {
  expect classes("Name\tClub\tClub\nAda Lee\t\"choir\nchess\"\tband")
    == ["//Ada Lee #choir #chess #band\n"]
}

test "a group that's written after a last name doesn't swallow the first name" {
  expect classes("Ada\tLee #choir\tOak") == ["Oak//Lee, Ada #choir\n"]
}

test "a stray quote spoils no other row" {
  expect classes("\"Bo\" Lee,Oak\n\"Lee, Ada\",Oak") == ["Oak//\"Bo\" Lee\nLee, Ada\n"]
}

test "a row that has no name makes no class" {
  expect classes("Ada Lee\tOak\n-\tElm\n\u{a0}\tFir") == ["Oak//Ada Lee\n"]
}

table Room   | text: Str      | class: Str {
  oak        | "3 Oak"        | "3 oak"
  sloppy_oak | " 3\u{a0}OAK " | "3 oak"
  elm        | "Elm, upper"   | "elm, upper"
  unnamed    | ""             | ""
}

type Layout =
  | full_name
  | first_and_last
  | first_under_name
  | full_and_last
  | last_under_name
  | full_and_first

table Format | separator: csv.Separator {
  tabs       | '\t'
  commas     | ','
  semicolons | ';'
}

data Row { pupil: Pupil, room: Room, has_gap_after: Bool, has_headings_after: Bool }

table Gap  | text: Str {
  plain    | " "
  doubled  | "  "
  no_break | "\u{a0}"
  wrapped  | "\n"
}

fn Layout.headings(self) -> List<Text> {
  match self {
    :full_name => ["Pupil", "Age"]
    :first_and_last => ["Forename", "Surname"]
    :first_under_name | :full_and_last => ["Name", "Surname"]
    :last_under_name | :full_and_first => ["Name", "First name"]
  }
}

fn Layout.cells(self, pupil: Pupil) -> List<Text> {
  (first, last) = (pupil.given.text, pupil.family.text)
  match self {
    :full_name => ["{last}, {first}", "7"]
    :first_and_last | :first_under_name => [first, last]
    :full_and_last => ["{first} {last}", last]
    :last_under_name => [last, first]
    :full_and_first => ["{last}, {first}", first]
  }
}

// Writes a row as a spreadsheet would, with its cells in either direction.
fn written(cells: [Text], format: Format, is_mirrored: Bool) -> Text {
  quoted = cells.map(cell => if cell.has(format.separator) or cell.has('\n') {
    "\"{cell}\""
  } else {
    "{cell}"
  })

  (if is_mirrored { quoted.reversed() } else { quoted }).join("{Char(format.separator)}") + "\r\n"
}

test "each row becomes exactly one child, in the right class and groups" (
  rows: List<Row>,
  layout: Layout,
  format: Format,
  is_mirrored: Bool,
  gap: Gap,
) {
  headings = (layout.headings() + ["Class ", "Clubs"]).map(it => it.replace(" ", gap.text))
  var text = written(headings, format, is_mirrored)
  var expected = Map<Text, List<Child>>()
  for row in rows {
    clubs = row.pupil.clubs.map(club => club.text).join("; ")
    text += written(layout.cells(row.pupil) + [row.room.text, clubs], format, is_mirrored)
    if row.has_gap_after { text += written(["", "", "", ""], format, false) }
    if row.has_headings_after { text += written(headings, format, is_mirrored) }
    expected.get_or_insert(row.room.class, []).push(row.pupil.child())
  }

  pasted = rows_in(text)
  found = guess_columns(pasted).classes_in(pasted)
  expect found.map(class => class.name.lower_ascii()) == expected.keys()
  expect found.map(class => lists.listed(class.list)) == expected.values()
}

test "a column that's copied alone has a whole name in each row" (pupils: List<Pupil>) {
  lines = pupils.map(pupil => "{pupil.family.text}, {pupil.given.text}\n")
  pasted = rows_in("Name\n{lines.join("")}")
  expect guess_columns(pasted).classes_in(pasted).flat_map(class => lists.listed(class.list))
    == pupils.map(pupil => Child { ..pupil.child(), groups: [] })
}

test "whatever else is in its cells, a row that has a name is one child" (
  before: Text,
  after: Text,
  last: Text,
  groups: Text,
) {
  columns = Columns { roles: [:first_name, :last_name, :groups] }
  found = columns.classes_in([["{before.replace("#", "")}x{after}", last, groups]])
  [child] = lists.listed(found[0].list) else panic("there's one child")
  expect child.name().has('x')
}

test "a nickname's quotes don't split a row that has a line break in a cell" {
  expect classes("Name\tClubs\tClass\nRob \"Bo\" Lee\t\tOak\nJo Kim\t\"choir\nchess\"\tOak")
    == ["Oak//Rob \"Bo\" Lee\nJo Kim #choir #chess\n"]
}

test "two stray quotes don't swallow the children between them" {
  expect classes("Bo Kim\t\"\nCy Day\t\"") == ["\"//Bo Kim\nCy Day\n"]
  expect classes("\"Bo Lee\tOak\nAda Kim\tOak\nCy Day\"\tOak")
    == ["Oak//\"Bo Lee\nAda Kim\nCy Day\"\n"]
}

expect classes("Bo Kim, \"Elm, upper\"") == ["Elm, upper//Bo Kim\n"]

// A spreadsheet quotes a cell that has a line break, and copies any other as it stands.
table Cell   | copied: Str            | text: Str {
  word       | `Ada`                  | `Ada`
  empty      | ""                     | ""
  nickname   | `Rob "Bo" Lee`         | `Rob "Bo" Lee`
  nick_first | `"Bo" Lee`             | `"Bo" Lee`
  unclosed   | `"Bo`                  | `"Bo`
  unopened   | `Bo"`                  | `Bo"`
  ditto      | `"`                    | `"`
  two_lines  | "\"choir\nchess\""     | "choir\nchess"
  has_quotes | "\"a \"\"b\"\"\n\nc\"" | "a \"b\"\n\nc"
}

test "copied cells are read back one for one, whatever quotes and line breaks they have" (
  rows: List<(Cell, Cell)>,
) {
  var text = "", expected = List<List<Text>>()
  for (left, right) in rows {
    // Two such quotes on one line are just how a cell that has a tab in it is copied.
    if left is :unclosed | :ditto and right is :unopened | :ditto { continue }
    text += "x\t{left.copied}\t{right.copied}\n"
    expected.push(["x", left.text, right.text])
  }

  expect rows_in(text) == expected
}

test "no part of a name is left out because of its heading" {
  expect classes("Name\tForename\tClass\nLee\tAda\tOak") == ["Oak//Lee, Ada\n"]
  expect classes("\"First\nname\"\tSurname\u{a0}\nAda\tLee") == ["//Lee, Ada\n"]
  expect classes("Name\nLee, Ada\nKim, Bo") == ["//Lee, Ada\nKim, Bo\n"]
}

test "headings that are repeated for each class aren't a child" {
  expect classes("Name\tClass\nAda Lee\tOak\nName\tClass\nBo Kim\tElm")
    == ["Oak//Ada Lee\n", "Elm//Bo Kim\n"]
}

expect classes("Name\tFirst name\nADA Mary Lee\tAda") == ["//ADA Mary Lee\n"]

test "a note in a name's cell is kept, and moves no child" (
  rows: List<(Pupil, Note?, Note?)>,
  layout: Layout,
  order: name_order.NameOrder,
) {
  headings = layout.headings() + ["Group"]
  var plain = [copy headings] + List<List<Text>>(), noted = copy plain
  for at, (pupil, left, right) in rows {
    cells = layout.cells(pupil)
    plain.push(cells + ["{at}"])
    noted.push(["{cells[0]} {left?.text else ""}", "{cells[1]} {right?.text else ""}", "{at}"])
  }

  expect children_of(noted, order).map(child => child.groups)
    == children_of(plain, order).map(child => child.groups)

  for at, child in children_of(noted, :as_listed) {
    (pupil, left, right) = rows[at]
    var name = child.name()
    for note in [left, if layout is :full_name { none } else { right }] {
      text = note?.text else continue
      expect child.name().contains(text)
      name = name.replace(text, "")
    }

    expect tidied(name) == pupil.child().name()
  }
}

fn children_of(rows: [List<Text>], order: name_order.NameOrder) -> List<Child> {
  guess_columns(rows).classes_in(rows).flat_map(class => name_order.children_in(class.list, order))
}

fn beside(full: Str, last: Str) -> (Text, Text) {
  found = Columns { roles: [:full_name, :last_name] }.classes_in([[full, last]])
  [child] = lists.listed(found[0].list) else panic("there's one child")
  (child.first.typed, child.last.typed)
}

test "a surname is found in a full name, whatever else that has" {
  expect beside("Inés García Ruiz", "GARCÍA RUIZ") == ("Inés", "García Ruiz")
  expect beside("Ali Hassan Ali", "Ali") == ("Ali Hassan", "Ali")
  expect beside("Li Wei Li Na", "Li") == ("Wei Li Na", "Li")
  expect beside("3. Wang Xiaoming", "Wang") == ("Xiaoming", "Wang")
  expect beside("Sam King, Jr.", "KING") == ("Sam", "King Jr.")
  expect beside("Wang Xiaoming, Jr.", "Wang") == ("Xiaoming Jr.", "Wang")
  expect beside("Bo Lee*", "Lee") == ("Bo", "Lee*")
  expect beside("Lee Ann Lee 2", "Lee") == ("Lee Ann", "Lee 2")
}

test "a full name that has a comma is taken in the order that it's printed in" {
  expect beside("Silva Santos, Ana", "Santos") == ("Ana Silva", "Santos")
  expect beside("García Ruiz, Inés", "García") == ("Inés", "García Ruiz")
  expect beside("García Ruiz, Inés", "garcia ruiz") == ("Inés", "García Ruiz")
}

// The comma is kept, since it's what gets her warned of two children in one cell.
expect beside("Ann Fox, Bob Fox", "Fox") == ("Ann Fox, Bob", "Fox")

test "a note stays where it was typed, unless it hides how the cells overlap" {
  expect classes("Name\tSurname\nAda (Addie) Lee\tLee\nAda (see Lee too) Kim\tKim (twin)")
    == ["//Lee, Ada (Addie)\nKim (see Lee too) (twin), Ada\n"]
  expect classes("Name\tFirst name\nAda Lee\tAda (Addie)\n(new boy)\t")
    == ["//Ada Lee (Addie)\n(new boy)\n"]
}

type Place = at_end | at_start | in_middle
type Spelling = same | loud | folded

test "a child goes by the last name that she gave, wherever and however the full name has it" (
  pupil: Pupil,
  place: Place,
  spelling: Spelling,
  note: Note?,
) {
  (given, family) = (pupil.given.text, pupil.family.text)
  (full, last) = match place {
    :at_end => ("{given} {family}", "{family}")
    :at_start => ("{family} {given}", "{family}")
    :in_middle => ("{given} {family} Vega", "{family} Vega")
  }

  cell = match spelling {
    :same => "{family}"
    :loud => unicode.upper(family)
    :folded => text_search.fold(family)
  }

  found = beside("{full} {note?.text else ""}", cell)
  expect (tidied(notes.removed(found.0)), tidied(notes.removed(found.1))) == (given, last)
  expect "{found.0} {found.1}".contains(note?.text else "")
}
