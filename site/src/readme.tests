// The example in README.md, step by step.
import test_tabs { css, open_tab }

import ./browsing { press, totals }
import ./desk
import ./office { Piece, print_on }
import ./printer { Printer }

with test_tabs

const rows = """
  Name,Class
  Ada Lee,Oak
  Ben Cole,Oak
  Cy Dunn,Oak
  Di Moss,Elm
  Ed Park,Elm
  """

test "the README's example runs as shown, from the pasted rows to the bundles" {
  set_time_limit(120s)
  tab = open_tab("/")
  press(tab, ["Start with my own lists", "Paste a spreadsheet…"])
  tab.paste("A row for each child, with their name and class", rows)
  press(tab, ["Use these lists", "Trips", "Add a trip"])
  tab.type("Trip name", "Zoo")
  tab.type("Wording on the front", `{child} may go to the {trip}.`)
  tab.type("Wording on the back", "Signed ___")
  press(tab, ["Paper and cutter", "2 up", "Print"])
  expect totals(tab) == "5 slips, 2 dividers, 4 sheets, 1 pile"
  expect tab.count(css(".alert")) == 0

  sheets = print_on(tab, Printer {}, "Print 4 sheets", true)
  expect sheets.map(sheet => owners(sheet.slips())) == [
    "Oak divider | Elm divider",
    "Ben Cole, Oak | Di Moss, Elm",
    "Cy Dunn, Oak | Ed Park, Elm",
    "Ada Lee, Oak",
  ]

  tab.click("Cut and stack")
  steps = tab.texts(css(".instructions li"))
  expect steps == [
    "Take sheets 1–4 as pile A",
    "Trim off the margins",
    "Cut it into 2 stacks",
    "Put A1 on top of A2",
    "Set A1–A2 aside as the finished stack",
    "Split the stack at the dividers",
  ]

  bundles = desk.follow(steps, sheets, 10)
  expect bundles.map(bundle => owners(bundle)) == [
    "Oak divider | Ben Cole, Oak | Cy Dunn, Oak | Ada Lee, Oak",
    "Elm divider | Di Moss, Elm | Ed Park, Elm",
  ]

  expect bundles[0][1].read_front()[0] == "Ben Cole may go to the Zoo."
  expect bundles[0][1].read_back()[..2] == ["Signed", "Ben Cole, Oak"]
}

// A card's owner is at its foot, just before its number.
fn owners(pieces: [Piece]) -> Text {
  cards = pieces.filter(piece => not piece.is_blank())
  cards.map(card => card.read_front().reversed()[1]).join(" | ")
}
