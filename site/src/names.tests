fn names(list: Str, order: NameOrder) -> List<Text> {
  children_in(list, order).map(child => child.name())
}

expect read_child("Mary Jo Hart") == Child { first: "Mary Jo", last: "Hart" }
expect read_child(" García Ruiz,  Inés ") == Child { first: "Inés", last: "García Ruiz" }
expect read_child("Sofia de la Cruz") == Child { first: "Sofia", last: "de la Cruz" }
expect read_child("Al Green,") == Child { first: "Al", last: "Green" }
expect read_child("12.\tAda\u{a0}Okafor") == Child { first: "Ada", last: "Okafor" }
expect read_child("#4 Ada Okafor") == Child { first: "Ada", last: "Okafor" }

expect read_child("Bo #Choir #chess club")
  == Child { first: "Bo", last: "", groups: ["choir", "chess club"] }

expect read_child("Sam King, Jr.") == Child { first: "Sam", last: "King Jr." }
expect read_child("Bo #choir, #band, chess")?.groups == ["choir", "band", "chess"]
expect listed("\n  \r\n3.\n").is_empty()

test "each order is followed, and two children may share a name" {
  list = "Zoe Adams\nÉmile Young\nFay Adams\nBo\nFay Adams"
  expect names(list, :last_name) == ["Fay Adams", "Fay Adams", "Zoe Adams", "Bo", "Émile Young"]
  expect names(list, :first_name) == ["Bo", "Émile Young", "Fay Adams", "Fay Adams", "Zoe Adams"]
  expect names(list, :as_listed) == ["Zoe Adams", "Émile Young", "Fay Adams", "Bo", "Fay Adams"]
}
