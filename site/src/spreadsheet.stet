// Reads many classes at once, from rows that were copied out of a spreadsheet or a CSV file.
import csv

import ./cells
import ./groups { cut_at_groups, groups_in }
import ./lists
import ./name_cells { NameCells }
import ./school { Class }
import ./spelling { spelling_key, tidied }

// What a column holds.
pub table Role | label: Str {
  full_name    | "Full name"
  first_name   | "First name"
  last_name    | "Last name"
  class_name   | "Class"
  teacher      | "Teacher"
  groups       | "Groups"
  unused       | "Leave out"
}

pub data Columns { roles: List<Role> = [], has_headings: Bool = false }

// The columns that have the same choice of name, by their numbers from 1. A row holds one child, so
// only one of them could be read.
pub data Clash { key role: Role, numbers: List<Int> }

fn Role.is_a_name(self) -> Bool { self is :full_name | :first_name | :last_name }

pub fn rows_in(text: Str) -> List<List<Text>> { cells.rows_in(text, separator_in(text)) }

// In a column that's copied alone, a comma is part of a name.
fn separator_in(text: Str) -> csv.Separator {
  is_one_column = role_for_heading(text.trim().cut('\n').0) is :full_name
  if is_one_column or text.has('\t') { '\t' } else { csv.guess_separator(text) }
}

pub fn guess_columns(rows: [List<Text>]) -> Columns {
  width = rows.map(row => row.size).max() else return Columns {}
  by_heading = List.filled_by(width, at => role_for_heading(rows[0].get(at) else ""))
  if by_heading.any(role => role.is_a_name()) {
    return Columns { roles: by_heading, has_headings: true }
  }

  usual: List<Role> = if width <= 2 {
    [:full_name, :class_name]
  } else {
    [:first_name, :last_name, :class_name]
  }

  Columns { roles: List.filled_by(width, at => usual.get(at) else Role.unused) }
}

pub fn is_name_heading(text: Str) -> Bool { role_for_heading(text).is_a_name() }

fn role_for_heading(heading: Str) -> Role {
  match tidied(heading).lower_ascii() {
    "name" | "full name" | "child" | "pupil" | "pupil name" | "student" | "student name" =>
      :full_name
    "first" | "first name" | "forename" | "given name" => :first_name
    "last" | "last name" | "surname" | "family name" => :last_name
    "class" | "form" | "homeroom" | "room" | "reg" | "reg group" => :class_name
    "teacher" => :teacher
    "group" | "groups" | "club" | "clubs" => :groups
    else => :unused
  }
}

// What a row says about its child. Rows of one class share a `class_key`, and `line` is for its
// list.
data Entry { class_key: Text, class_name: Text, teacher: Text, line: Text }

pub fn Columns.clashes(self) -> List<Clash> {
  var found = List<Clash>()
  for role in Role.all.filter(it => it.is_a_name()) {
    numbers = List.filled_by(@roles.size, at => at + 1).filter(number => @roles[number - 1] == role)
    if numbers.size > 1 { found.push(Clash { role, numbers }) }
  }

  found
}

// The classes come in the order that they're first named. Their ids are only their positions. There
// are none while any columns clash.
pub fn Columns.classes_in(self, rows: [List<Text>]) -> List<Class> {
  if not @clashes().is_empty() { return [] }
  by_class(@body(rows).filter_map(row => @entry_for(row))).values()
}

// A row's first and last names are used in place of its full name. These are the full names that
// lose a word by that.
pub fn Columns.names_left_out(self, rows: [List<Text>]) -> List<Text> {
  var found = List<Text>()
  for row in @body(rows) {
    if @cell(row, :first_name) == "" or @cell(row, :last_name) == "" { continue }
    named = @names_in(row)
    if named.loses_a_word() { found.push(named.full) }
  }

  found
}

// The headings may be repeated above each class.
fn Columns.body(self, rows: [List<Text>]) -> List<List<Text>> {
  rows.filter(row => not (@has_headings and row == rows[0]))
}

fn by_class(entries: [Entry]) -> Map<Text, Class> {
  // Each entry's class is there, under a name that one of its own entries gave it.
  claim every entry in entries { result.has(entry.class_key) }
  claim every key, class in result {
    any entry in entries { entry.class_key == key and entry.class_name == class.name }
  }

  // A class's list has the line of each of its own entries, in order, and nothing else.
  claim every key, class in result { class.list.bytes == lines_for(entries, key) }

  var classes = Map<Text, Class>()
  for done, entry in entries {
    invariant every key: Text {
      if classes.get(key) is some(class) {
        class.list.bytes == lines_for(entries[..done], key)
      } else {
        lines_for(entries[..done], key).size == 0
      }
    }

    added = Class { id: classes.size, name: entry.class_name }
    edit class = classes.get_or_insert(entry.class_key, added)
    if class.teacher == "" { class.teacher = entry.teacher }
    class.list += entry.line
  }

  classes
}

spec fn lines_for(entries: [Entry], class_key: Str) -> [u8] {
  entries.flat_map(entry => if entry.class_key == class_key { entry.line.bytes } else { [] })
}

fn Columns.entry_for(self, row: [Text]) -> Entry? {
  name = @names_in(row).line()
  if lists.listed(name).is_empty() { return none }
  class_name = @cell(row, :class_name)
  Entry {
    class_key: spelling_key(class_name),
    class_name,
    teacher: @cell(row, :teacher),
    line: "{name}{@groups_in(row)}\n",
  }
}

fn Columns.names_in(self, row: [Text]) -> NameCells {
  NameCells {
    full: @name(row, :full_name),
    first: @name(row, :first_name),
    last: @name(row, :last_name),
  }
}

// Groups may have several columns, and may also be marked after a name.
fn Columns.groups_in(self, row: [Text]) -> Text {
  var groups = List<Text>()
  for at, cell in row {
    match @roles.get(at) else Role.unused {
      :groups => groups.append(groups_in(cell))
      :full_name | :first_name | :last_name => groups.append(groups_in(cut_at_groups(cell).marked))
      else => {}
    }
  }

  groups.map(group => " #{group}").join("")
}

fn Columns.name(self, row: [Text], role: Role) -> Text {
  cell = @cell(row, role)
  cut_at_groups(cell).name
}

// A cell may have line breaks in it, which mustn't turn one child into two.
fn Columns.cell(self, row: [Text], role: Role) -> Text {
  at = @roles.find(role) else return ""
  tidied(row.get(at) else "")
}
