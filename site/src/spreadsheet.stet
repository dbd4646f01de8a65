// Reads many classes at once, from rows that were copied out of a spreadsheet or a CSV file.
import csv

import ./school { Class }

// What a column holds.
pub table Role | label: Str {
  full_name    | "Full name"
  first_name   | "First name"
  last_name    | "Last name"
  class_name   | "Class"
  teacher      | "Teacher"
  groups       | "Groups"
  unused       | "Leave out"
}

pub data Columns { roles: List<Role> = [], has_headings: Bool = false }

pub fn rows_in(text: Str) -> List<List<Text>> {
  separator: csv.Separator = if text.has('\t') { '\t' } else { csv.guess_separator(text) }

  // A stray quote, as in a nickname, isn't proper CSV. The quotes are then taken as they stand.
  rows = csv.rows(text, separator) catch _ {
    text.lines().map(line => line.split(separator).list().map(cell => "{cell}"))
  }

  rows.filter(row => row.any(cell => not cell.is_blank()))
}

pub fn guess_columns(rows: [List<Text>]) -> Columns {
  width = rows.map(row => row.size).max() else return Columns {}
  by_heading = List.filled_by(width, at => role_for_heading(rows[0].get(at) else ""))
  if by_heading.any(role => role is :full_name | :first_name | :last_name) {
    return Columns { roles: by_heading, has_headings: true }
  }

  usual: List<Role> = if width <= 2 {
    [:full_name, :class_name]
  } else {
    [:first_name, :last_name, :class_name]
  }

  Columns { roles: List.filled_by(width, at => usual.get(at) else Role.unused) }
}

fn role_for_heading(heading: Str) -> Role {
  match heading.trim().lower_ascii() {
    "name" | "full name" | "child" | "pupil" | "pupil name" | "student" | "student name" =>
      :full_name
    "first" | "first name" | "forename" | "given name" => :first_name
    "last" | "last name" | "surname" | "family name" => :last_name
    "class" | "form" | "homeroom" | "room" | "reg" | "reg group" => :class_name
    "teacher" => :teacher
    "group" | "groups" | "club" | "clubs" => :groups
    else => :unused
  }
}

// The classes come in the order that they're first named. Their ids are only their positions.
pub fn Columns.classes_in(self, rows: [List<Text>]) -> List<Class> {
  var classes = List<Class>()
  for index, row in rows {
    if (index == 0 and @has_headings) or @name_in(row) == "" { continue }
    name = @cell(row, :class_name)
    at = classes.find_where(class => class.is_named(name)) else classes.size
    if at == classes.size { classes.push(Class { id: at, name }) }
    if classes[at].teacher == "" { classes[at].teacher = @cell(row, :teacher) }
    classes[at].list += "{@name_in(row)}{@groups_in(row)}\n"
  }

  classes
}

fn Columns.name_in(self, row: [Text]) -> Text {
  (full, first, last) = (@cell(row, :full_name), @cell(row, :first_name), @cell(row, :last_name))
  if first != "" and last != "" { return "{last}, {first}" }

  // Beside a column of last names, one that's headed "Name" often has just the first.
  if full != "" and last != "" and not " {full.replace(",", "")} ".contains(" {last} ") {
    return "{last}, {full}"
  }

  if full != "" { full } else { first + last }
}

fn Columns.groups_in(self, row: [Text]) -> Text {
  groups = @cell(row, :groups).replace(";", ",")
  groups.split(',')
    .list()
    .filter(group => not group.is_blank())
    .map(group => " #{group.trim()}")
    .join("")
}

// A cell may have line breaks in it, which mustn't turn one child into two.
fn Columns.cell(self, row: [Text], role: Role) -> Text {
  at = @roles.find(role) else return ""
  (row.get(at) else "").words().list().join(" ")
}
