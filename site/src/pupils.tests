// Children for generated tests. There are few names, so that they often repeat.
import ./names { Child, Name }

// These two are in alphabetical order.
pub table Given | text: Str {
  ada           | "Ada"
  al            | "Al"
  emile         | "Émile"
  eve           | "eve"
  lukasz        | "Łukasz"
  mary_jo       | "Mary Jo"
  zoe           | "Zoe"
}

pub table Family | text: Str     | needs_comma: Bool {
  cruz           | "de la Cruz"  | false
  garcia         | "García Ruiz" | true
  king           | "King Jr."    | false
  lee            | "Lee"         | false
  neill          | "O'Neill"     | false
  ostby          | "Østby"       | false
  smith          | "Smith-Jones" | false
}

pub table Club | text: Str    | group: Str {
  choir        | "choir"      | "choir"
  loud_choir   | "CHOIR"      | "choir"
  chess        | "Chess club" | "chess club"
  year         | "5"          | "5"
}

pub table Note | text: Str {
  nickname     | "(Abe)"
  list         | "(asthma, nuts; eggs)"
  hash         | "(room #4)"
  nested       | "(see (van) Lee too)"
  suffix       | "(Jr.)"
}

pub data Pupil { given: Given, family: Family, clubs: List<Club> }

pub fn Pupil.child(self) -> Child {
  child_named(@given.text, @family.text, groups: @clubs.map(club => "{club.group}"))
}

// A child whose name has no notes.
pub fn child_named(first: Str, last: Str, take groups: List<Text> = []) -> Child {
  Child {
    first: Name { typed: first, plain: first },
    last: Name { typed: last, plain: last },
    groups,
  }
}
