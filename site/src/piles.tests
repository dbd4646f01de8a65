fn drawn(pile: Pile) -> List<Text> {
  pile.sheets.map(sheet => sheet.cells.map(card => card.map(at => "{at}") else "-").join(" "))
}

test "cards run down through a pile, and the last pile is only as deep as it needs to be" {
  piles = impose(17, 4, 3)
  expect piles.size == 2
  expect drawn(piles[0]) == ["0 3 6 9", "1 4 7 10", "2 5 8 11"]
  expect drawn(piles[1]) == ["12 14 16 -", "13 15 - -"]
}

expect impose(0, 4, 3).is_empty()
expect impose_by_class([], 4, 3).is_empty()

test "each class has a pile of its own, or more if it's too thick for the cutter" {
  piles = impose_by_class([0, 0, 0, 2, 2, 2, 2, 3, 3, 3, 3, 3], 2, 2)
  expect piles.map(pile => "{pile.class else panic("it's a class's")}: {drawn(pile).join(" / ")}")
    == ["0: 0 2 / 1 -", "2: 3 5 / 4 6", "3: 7 9 / 8 10", "3: 11 -"]
}

test "blanks come only after the last card, so nobody has to pick them out" {
  (count, per_sheet, limit) = (each(1, 7, 24, 25, 100), each(1, 2, 6), each(1, 4, 50))
  var stacked = List<Int?>()
  for pile in impose(count, per_sheet, limit) {
    for cell in 0..per_sheet {
      for sheet in pile.sheets { stacked.push(sheet.cells[cell]) }
    }
  }

  expect count <= stacked.size < count + per_sheet
  for at, card in stacked {
    if at < count { expect card == at } else { expect card is none }
  }
}
