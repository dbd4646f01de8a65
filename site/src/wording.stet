// Merges a child's and a trip's details into the wording of a slip.
import ./names { Child }
import ./school { Class, Trip }

// What can be written between braces in the wording.
pub table Field | label: Str {
  child         | "child"
  first_name    | "first name"
  class         | "class"
  teacher       | "teacher"
  trip          | "trip"
  date          | "date"
  cost          | "cost"
  deadline      | "return by"
}

// A blank is a line to write on, and a box is for a tick.
pub type Token = word(text: Text, is_bold: Bool) | blank | box

pub data Paragraph { is_heading: Bool = false, tokens: List<Token> }

pub data Details { child: Child, class: read Class, trip: read Trip }

type Piece = plain(Text) | field(Field) | unknown(Text)

pub fn Field.placeholder(self) -> Text { "\{{@label}}" }

pub fn Details.value(self, field: Field) -> Text {
  match field {
    :child => @child.name()
    :first_name => @child.first.typed
    :class => @class.name
    :teacher => @class.teacher
    :trip => @trip.title
    :date => @trip.date
    :cost => @trip.cost
    :deadline => @trip.deadline
  }
}

// Each line is a paragraph, and one that starts with "# " is a heading. Merged details are bold.
// They're put in last, so that nothing in a name can be taken for a blank, a box or a field.
pub fn merge(wording: Str, details: Details) -> List<Paragraph> {
  wording.trim().lines().map(line => merge_line(line, details))
}

// What the merged wording says, line by line, without its type or its spacing.
pub fn plain_words(wording: Str, details: Details) -> Text {
  lines = merge(wording, details).map(line => line.tokens.map(token => token.spelling()).join(" "))
  lines.filter(line => line != "").join("\n")
}

fn Token.spelling(self) -> Str {
  match self {
    :word(text, _) => text
    :blank => "___"
    :box => "[ ]"
  }
}

pub fn bold_words(text: Str) -> List<Token> {
  text.words().list().map(word => Token.word(word, true))
}

pub fn fields_in(wording: Str) -> List<Field> {
  Field.all.filter(field => wording.lines().any(line => pieces(line).has(:field(field))))
}

// Whatever is between braces but isn't a field, which is most likely a typing mistake.
pub fn unknown_fields(wording: Str) -> List<Text> {
  found = wording.lines().flat_map(line => pieces(line))
  found.filter_map(piece => if piece is :unknown(text) { some(text) } else { none })
}

fn merge_line(line: Str, details: Details) -> Paragraph {
  heading = line.strip_prefix("# ")
  var words = Words {}
  for piece in pieces(heading else line) {
    match piece {
      :plain(text) | :unknown(text) => words.add_wording(text, heading is not none)
      :field(field) => words.add_text(details.value(field).trim(), true)
    }
  }

  Paragraph { is_heading: heading is not none, tokens: words.tokens }
}

fn pieces(line: Str) -> List<Piece> {
  parts = line.split('{').list()
  var found: List<Piece> = [:plain(parts[0])]
  for part in parts[1..] {
    (name, some(rest)) = part.cut('}') else {
      found.push(:unknown("\{{part}"))
      continue
    }

    field = Field.all.first_where(it => it.label.equals_no_case_ascii(name.trim()))
    found.push(if field is some(known) { :field(known) } else { :unknown("\{{name}}") })
    found.push(:plain(rest))
  }

  found
}

// `is_mid_word` says that the next text joins the last word, as "'s" does after a name.
type Words { tokens: List<Token> = [], is_mid_word: Bool = false }

fn Words.add_wording(edit self, text: Str, is_bold: Bool) {
  for boxes, between_boxes in text.split_text("[ ]").list() {
    if boxes > 0 { @tokens.push(:box) }
    for blanks, between_blanks in between_boxes.split_text("___").list() {
      if blanks > 0 and @tokens.last() is not some(:blank) { @tokens.push(:blank) }
      @add_text(
        if blanks > 0 { after_underscores(between_blanks) } else { between_blanks },
        is_bold,
      )
    }
  }
}

// A blank may be any length from three underscores up, which leaves at most two over.
fn after_underscores(text: Str) -> Str {
  text.strip_prefix("__") else text.strip_prefix("_") else text
}

fn Words.add_text(edit self, text: Str, is_bold: Bool) {
  for spaces, part in text.replace("\t", " ").split(' ').list() {
    if spaces > 0 { @is_mid_word = false }
    if part == "" { continue }
    if @is_mid_word and @tokens.last() is some(:word(start, was_bold)) {
      @tokens[@tokens.size - 1] = :word("{start}{part}", was_bold or is_bold)
    } else {
      @tokens.push(:word(part, is_bold))
    }

    @is_mid_word = true
  }
}
