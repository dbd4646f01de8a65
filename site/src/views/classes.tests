import test_tabs { BrowserTab, css }

import ../browsing { open_at, open_with, press, totals }
import ../fixtures { small_job, zoo_job }

with test_tabs

test "a pasted list is sorted, counted and kept" {
  tab = open_at("Classes", small_job())
  expect totals(tab) == "8 slips, 2 dividers, 3 sheets, 2 piles"
  tab.click("Edit Elm")
  tab.type("Children, one on each line", "Mia Cole\n\nAbbot, Zed\nAl Ward\nJo Best\nKit Dale\n")
  expect tab.texts(css(".names strong")) == ["Abbot", "Best", "Cole", "Dale", "Ward"]
  tab.type("Name order, in every class", "By first name")
  expect tab.texts(css(".names strong")) == ["Ward", "Best", "Dale", "Cole", "Abbot"]
  expect tab.texts(css(".picker small")) == ["3 children", "5 children"]
  tab.reload()
  expect totals(tab) == "11 slips, 2 dividers, 4 sheets, 2 piles"
}

test "Undo puts a class back in its place and on its trips, even after another is added" {
  tab = open_at("Classes", small_job())
  tab.click("Remove this class")
  expect totals(tab) == "2 slips, 1 divider, 1 sheet, 1 pile"
  tab.click("Add a class")
  expect tab.is_focused("Class name")
  tab.type("Class name", "Ash")
  tab.click("Undo")
  expect tab.texts(css(".picker strong")) == ["Oak", "Elm", "Ash"]
  expect totals(tab) == "8 slips, 2 dividers, 3 sheets, 2 piles"
}

const rows_field = "A row for each child, with their name and class"

test "a pasted spreadsheet adds one class, and replaces the list of another" {
  tab = open_at("Classes", small_job())
  tab.click("Paste a spreadsheet…")
  expect tab.is_disabled("Use these lists")
  tab.type(rows_field, "Ash\tJo Kim\nelm\tAda Lee")
  tab.type("Column 1", "Class")
  tab.type("Column 2", "Full name")
  tab.type(rows_field, "Ash\tJo Kim\nelm\tAda Lee\nAsh\tMo Day")
  expect tab.texts(css(".found .badge")) == ["New class", "Replaces its list"]
  tab.click("Use these lists")
  expect tab.texts(css(".picker strong")) == ["Oak", "Elm", "Ash"]
  expect tab.texts(css(".picker small")) == ["3 children", "1 child", "2 children"]
  expect totals(tab) == "7 slips, 2 dividers, 3 sheets, 2 piles"
  tab.click("Print")
  expect tab.is_visible("Nobody in Ash gets a slip.")
}

test "a class that's moved is printed in its new place" {
  tab = open_at("Classes", small_job())
  tab.press_in("Move Elm", "space")
  tab.press("up")
  tab.press("space")
  tab.click("Print")
  expect tab.texts(css(`[aria-label="Sheet 1, front"] .owner`))
    == ["Elm divider", "Eli Shaw, Elm", "Cy Adams, Oak", "Bea Moss, Oak"]
}

test "a pasted list finds its class, though a space in the name was doubled" {
  tab = open_at("Classes", small_job())
  tab.type("Class name", "3  Oak")
  tab.click("Paste a spreadsheet…")
  tab.type(rows_field, "Jo Kim\t3  Oak")
  expect tab.texts(css(".found .badge")) == ["Replaces its list"]
}

test "groups that she typed aren't lost unawares to a pasted list" {
  var job = small_job()
  job.classes[1].list = "Eli Shaw #choir #chess\nDev Rao #choir #band"
  tab = open_with(job)
  press(tab, ["Classes", "Edit Elm", "Paste a spreadsheet…"])
  tab.type(rows_field, "Eli Shaw #chess\tElm\nDev Rao\tElm")
  expect tab.is_visible("The new list has nobody in #choir or #band.")
  press(tab, ["Use these lists", "Undo"])
  expect tab.value("Children, one on each line") == job.classes[1].list
}

fn open_pasted(rows: [Str]) -> BrowserTab {
  tab = open_with(zoo_job())
  press(tab, ["Classes", "Paste a spreadsheet…"])
  tab.paste(rows_field, rows.join("\n").replace("|", "\t"))
  tab
}

test "two lists side by side are refused, until just one column has the names" {
  tab = open_pasted([
    "Name|Class|Name|Class",
    "Ada Lee|Oak|Cy Dunn|Oak",
    "Ben Cole|Oak|Di Moss|Oak",
  ])
  expect tab.is_disabled("Use these lists")
  expect tab.texts(css(".paste .alert")) == [
    "Columns 1 and 3 are each set to “Full name”, but a row holds one child. Change a choice, or paste one list at a time.",
  ]

  tab.type("Column 3", "Leave out")
  expect tab.count(css(".paste .alert")) == 0
  tab.click("Use these lists")
  expect tab.value("Children, one on each line") == "Ada Lee\nBen Cole\n"
}

test "she's told of a full name that its row's first and last names would leave out" {
  tab = open_pasted([
    "Name|First name|Surname|Class",
    "LEE, Ada|Ada|Lee|Oak",
    "Ben Cole|Di|Moss|Oak",
    "Cy Dunn|||Oak",
  ])

  expect tab.texts(css(".paste .alert")) == [
    "A row holds one child, and its first and last names are used. That leaves out all or part of “Ben Cole”.",
  ]

  tab.click("Use these lists")
  expect tab.value("Children, one on each line") == "Lee, Ada\nMoss, Di\nCy Dunn\n"
}

table Heading | text: Str    | is_a_name: Bool {
  full        | "Name"       | true
  first       | "First name" | true
  last        | "Surname"    | true
  other       | "Age"        | false
}

type Headings = List<Heading> where it.size <= 4

test "each name under any headings is used, or she's told, or the lists are refused" (
  more: Headings,
  first: Heading,
) {
  set_time_limit(120s)
  headings = [first] + more
  if not headings.any(heading => heading.is_a_name) { return }
  cells = ["Ash", "Bay", "Cox", "Dow", "Eng"][..headings.size]
  tab = open_pasted(["Class|{headings.map(it => it.text).join("|")}", "Oak|{cells.join("|")}"])
  said = tab.texts(css(".paste .alert")).join(" ")
  is_shared = List.filled_by(
    headings.size,
    at => headings[at].is_a_name and headings.count(other => other == headings[at]) > 1,
  )

  for at, shares in is_shared { expect said.contains("{at + 2}") == shares }
  expect tab.is_disabled("Use these lists") == is_shared.has(true)
  if is_shared.has(true) { return }
  tab.click("Use these lists")
  list = tab.value("Children, one on each line")
  for at, heading in headings {
    if heading.is_a_name { expect list.contains(cells[at]) != said.contains(cells[at]) }
  }
}

test "a full name is filed by the surname beside it, wherever in the name that is" {
  tab = open_pasted([
    "Name|Surname|Class",
    "Nguyen Thi Mai|Nguyen|Oak",
    "Wang Xiaoming|Wang|Oak",
    "Inés García Ruiz|GARCIA|Oak",
    "DUPONT Marie|DUPONT|Oak",
    "Di Moss|Moss|Oak",
    "Ben Wood|Wood|Oak",
  ])

  tab.click("Use these lists")
  expect tab.texts(css(".names li")).join(", ")
    == "Marie DUPONT, Inés García Ruiz, Di Moss, Thi Mai Nguyen, Xiaoming Wang, Ben Wood"

  tab.click("Trips")
  tab.type("Wording on the front", `{first name}`)
  for first in ["Marie", "Inés", "Di", "Thi Mai", "Xiaoming", "Ben"] {
    expect tab.texts(css(".preview .wording text"))[0] == first
    tab.click("Next slip")
  }
}

test "a full name keeps its notes, marks and groups when it's parted at the surname beside it" {
  tab = open_pasted([
    "Name|Surname|Class",
    "Ada (Addie) Lee|Lee|Oak",
    "García Ruiz, Inés|García|Oak",
    "Bo Lee*|LEE|Oak",
    "Ben|Cole (left)|Oak",
    "Wang (Sam) Xiaoming #choir|Wang|Oak",
    "Cher||Oak",
    "Di Moss|Moss (twin)|Oak",
  ])

  tab.click("Use these lists")
  expect tab.value("Children, one on each line").trim().lines() == [
    "Lee, Ada (Addie)",
    "García Ruiz, Inés",
    "Lee*, Bo",
    "Cole (left), Ben",
    "Wang, (Sam) Xiaoming #choir",
    "Cher",
    "Moss (twin), Di",
  ]

  expect tab.texts(css(".names li")).join(", ")
    == "Cher, Ben Cole (left), Inés García Ruiz, Ada (Addie) Lee, Bo Lee*, Di Moss (twin), (Sam) Xiaoming Wang choir"
}

test "a full name is warned of for a word that's left out, and not for a comma or a note" {
  tab = open_pasted([
    "Name|First name|Last name|Class",
    "Ada Mary Lee|Ada|Lee|Oak",
    "Cole, Ben|Ben|Cole|Oak",
    "Cy Dunn|Cy||Oak",
    "Di Moss (twin)|Di|Moss|Oak",
  ])

  expect tab.texts(css(".paste .alert")) == [
    "A row holds one child, and its first and last names are used. That leaves out all or part of “Ada Mary Lee”.",
  ]

  tab.click("Use these lists")
  expect tab.value("Children, one on each line") == "Lee, Ada\nCole, Ben\nCy Dunn\nMoss, Di\n"
}
