fn classes(text: Str) -> List<Text> {
  rows = rows_in(text)
  guess_columns(rows).classes_in(rows).map(class => "{class.name}/{class.teacher}/{class.list}")
}

test "columns are found by their headings, and a class's rows needn't be together" {
  text = "Class\tSurname\tForename\tTeacher\tClubs\nOak\tLee\tAda\t\tchoir; chess\nElm\tRao\tDev\n\noak \tKim\tJo\tMr Bell\nElm"
  expect classes(text) == ["Oak/Mr Bell/Lee, Ada #choir #chess\nKim, Jo\n", "Elm//Rao, Dev\n"]
}

expect classes("\"Lee, Ada\",Oak\n\"Jo\nKim\",Oak") == ["Oak//Lee, Ada\nJo Kim\n"]
expect classes("\"Bo\" Lee\tOak") == ["Oak//\"Bo\" Lee\n"]

expect classes("Name\tSurname\nAda\tLee\nJo Kim\tKim\nLily\tLi")
  == ["//Lee, Ada\nJo Kim\nLi, Lily\n"]

expect classes(" \n").is_empty()
