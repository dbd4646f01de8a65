fn sent(printer: Printer, pass: Pass) -> Text {
  printer.pages([2, 7], pass).map(page => "{page.sheet_number} {page.side.name}").join(", ")
}

expect sent(Printer {}, :one_sided) == "2 front, 7 front"
expect sent(Printer { stacks_backward: true }, :two_sided) == "7 front, 7 back, 2 front, 2 back"
expect sent(Printer { refeeds_backward: true }, :fronts) == "7 front, 2 front"
expect sent(Printer { refeeds_backward: true }, :backs) == "2 back, 7 back"
