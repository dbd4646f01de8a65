// Cuts text that was copied out of a spreadsheet or a CSV file into rows and cells.
import csv
import unicode

// Blank rows are left out.
pub fn rows_in(text: Str, separator: csv.Separator) -> List<List<Text>> {
  var rows = List<List<Text>>(), row = List<Text>(), rest = without_spaces(text)
  loop {
    (cell, after) = quoted_cell(rest, separator) else plain_cell(rest, separator)
    row.push(cell)
    if after.bytes.first() != separator { rows.push(replace(edit row, [])) }
    if after == "" { break }
    rest = after[1..]
  }

  rows.filter(found => found.any(cell => not cell.is_blank()))
}

// These two return the first cell, and the text from its end on. Copied cells aren't proper CSV,
// since a nickname's quotes or a ditto mark are left as they stand. `csv` would refuse the whole
// text for one of those, or run rows together, so each cell is judged alone.
fn plain_cell(text: Str, separator: csv.Separator) -> (Text, Str) {
  (cell, after) = unicode.split_prefix_where(text, char => not ends_cell(char, separator))
  ("{cell}", after)
}

fn quoted_cell(text: Str, separator: csv.Separator) -> (Text, Str)? {
  var rest = try without_spaces(text).strip_prefix("\""), cell = ""
  loop {
    (part, some(after)) = rest.cut('"') else return none
    cell += part
    rest = after
    rest = rest.strip_prefix("\"") else break
    cell += "\""
  }

  rest = without_spaces(rest)
  is_whole = rest == "" or ends_cell(Char(rest[0]), separator)
  spans_rows = cell.has('\t') and cell.has('\n')
  if is_whole and not spans_rows { (cell, rest) } else { none }
}

fn ends_cell(char: Char, separator: csv.Separator) -> Bool {
  char == Char(separator) or char is '\n' | '\r'
}

fn without_spaces(text: Str) -> Str {
  unicode.split_prefix_where(text, char => char is ' ' | '\u{feff}').1
}
