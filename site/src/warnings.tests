// What the page says about lines that may cost a child their slip.
import test_tabs { BrowserTab, css, open_tab }

import ./browsing { open_with, printed_pages }
import ./fixtures { small_job, zoo_job }
import ./job { Job }
import ./name_order { NameOrder }
import ./school { Audience, Class, Trip }
import ./spelling { tidied }
import ./spreadsheet

with test_tabs

fn print_warnings(tab: BrowserTab) -> List<Text> {
  tab.click("Print")
  tab.texts(css(".alert.warning"))
}

// Oak alone, with one trip, which is for the choir.
fn choir_job(list: Str) -> Job {
  var job = small_job()
  job.classes.truncate(1)
  job.classes[0].list = list
  job.trips = [Trip { ..job.trips[0], audience: :only_group, group: "choir" }]
  job
}

const unused = "No trip goes by these groups, so check their spelling: "

test "groups that no trip goes by are listed, but only while some trip goes by a group" {
  band = "Di Moss #band\nEd Park #band\nFay Tan #band\nGus Orr #band"
  tab = open_with(choir_job("Ada Lee #choir\nBen Cole #chior\nCy Dunn #choir.\n{band}"))
  expect print_warnings(tab)
    == ["{unused}#chior (Ben Cole, Oak), #choir. (Cy Dunn, Oak), #band (4 children)."]
  tab.click("Print 1 sheet")
  expect printed_pages(tab) == ["Oak Ada", "Oak Ada"]
  tab.click("Trips")
  tab.type("Who in those classes", "Every child")
  expect print_warnings(tab).is_empty()
}

test "a misspelling is pointed out when it leaves nothing to print" {
  expect print_warnings(open_with(choir_job("Ben Cole #chior")))
    == ["{unused}#chior (Ben Cole, Oak)."]
}

test "the sample school has no warning" { expect print_warnings(open_tab("/")).is_empty() }

// These are in alphabetical order.
table Group | typed: Str   | shown: Str {
  misspelt  | "chior"      | "chior"
  choir     | "Choir"      | "choir"
  accented  | "Équipe"     | "équipe"
  judo      | "judo  club" | "judo club"
}

data Member { is_in_elm: Bool, groups: List<Group> }
data Outing { audience: Audience, group: Group }
type Outings = List<Outing> where it.size <= 3

test "every group that no trip goes by is listed, even if that leaves nothing to print" (
  members: List<Member>,
  outings: Outings,
) {
  var job = small_job()
  zoo = copy job.trips[0]
  job.trips = List.filled_by(outings.size, at => Trip {
    ..zoo,
    id: 10 + at,
    audience: outings[at].audience,
    group: " #{outings[at].group.typed}",
  })

  job.name_order = :as_listed
  for edit class in job.classes { class.list = "" }
  in_order = members.sorted_by(member => member.is_in_elm)
  for at, member in in_order {
    marks = member.groups.map(group => " #{group.typed}").join("")
    job.classes[if member.is_in_elm { 1 } else { 0 }].list += "Sam No{at}{marks}\n"
  }

  used = outings.filter(outing => outing.audience is not :everyone).map(outing => outing.group)
  var listed = List<Text>()
  for size in 1..=members.size {
    for group in Group.all.filter(group => not used.has(group)) {
      var who = List<Text>()
      for at, member in in_order {
        if member.groups.has(group) {
          who.push("Sam No{at}, {if member.is_in_elm { "Elm" } else { "Oak" }}")
        }
      }

      if who.size != size { continue }
      listed.push("#{group.shown} ({if size <= 3 { who.join("; ") } else { "{size} children" }})")
    }
  }

  found = print_warnings(open_with(job)).filter(warning => warning.starts_with(unused))
  expect found
    == if used.is_empty() or listed.is_empty() { [] } else { ["{unused}{listed.join(", ")}."] }
}

const lone_group = "The line begins with #. Is this a group, with no name before it?"
const comma = "The line has a comma with two or more words on each side. Is this two children?"
const tabbed = "The line has a tab between its words. Is this two children, or another column?"
const bracketed = "The line has a group in brackets. Should it be outside them, with a #?"
const heading = "The list begins with this line. Is it a heading, and not a child?"

// The reasons that each child of the first class is marked with.
fn marks(tab: BrowserTab) -> List<List<Text>> {
  tab.click("Classes")
  List.filled_by(
    tab.count(css(".names li")),
    at => tab.texts(css(".names li:nth-child({at + 1}) .doubt")),
  )
}

// As `choir_job`, with a trip for everyone before that one.
fn two_trip_job(list: Str) -> Job {
  var job = choir_job(list)
  job.name_order = :as_listed
  job.trips.insert(0, Trip { ..job.trips[0], id: 4, title: "Pool", audience: :everyone })
  job
}

test "lines that may not be one child each are pointed out, and are printed all the same" {
  tab = open_with(
    two_trip_job("#choir\nAnn Fox, Bob Gee\nAda Lee\tF\nEve Ray\tTom Orr\nKit Day (Choir)")
  )
  expect marks(tab) == [[lone_group], [comma], [tabbed], [tabbed], [bracketed]]
  expect print_warnings(tab) == [
    "In Oak, check “choir”, “Bob Gee Ann Fox”, “Ada Lee F” and 2 more. The Classes tab says why.",
    "Nobody is going on Zoo.",
  ]

  tab.click("Print 2 sheets")
  tab.set_printing(true)
  expect tab.texts(css(".page:nth-child(odd) .wording text")) == [
    "5 slips for Mr Bell",
    "5 × Pool",
    "Bob Gee Ann Fox to Pool",
    "Eve Ray Tom Orr to Pool",
    "choir to Pool",
    "Ada Lee F to Pool",
    "Kit Day (Choir) to Pool",
  ]
}

test "good lines aren't marked" {
  list = each(
    "García Ruiz, Inés\nAda\tLee\n3\tMary Ann Lee\nBen Cole\t#choir\n#4 Cy Dunn",
    "Zoe Young #choir\nSam Young (Sammy)\nAl Zed (left)\nMia Cole (asthma, nuts)\nAlexander (Alex) Brown",
  )

  tab = open_with(two_trip_job(list))
  expect marks(tab) == [[], [], [], [], []] and print_warnings(tab).is_empty()
}

table Start | text: Str {
  nothing   | ""
  number    | "12.\t"
  numbered  | "#4 "
  bullet    | "\t• "
  commas    | "1, 2, "
  hash      | " \u{200b}#"
}

table Gap  | text: Str             | has_comma: Bool | has_tab: Bool {
  space    | " "                   | false           | false
  no_break | "\u{a0}"              | false           | false
  tab      | "\t"                  | false           | true
  comma    | " , "                 | true            | false
  tight    | ","                   | true            | false
  both     | ",\t"                 | true            | true
  noted    | " (one, two\tthree) " | false           | false
}

table End      | text: Str                     | is_a_group_in_use: Bool {
  nothing      | ""                            | false
  groups       | "\t#choir, chess club\t#band" | false
  note         | "\t(choir on Mondays)"        | false
  other_group  | " (band)"                     | false
  empty        | " ()"                         | false
  group        | " ( CHOIR )"                  | true
  marked_group | "(#choir)"                    | true
  nested       | " (alto (choir))"             | true
  after_group  | " #band (choir)"              | true
}

type Gaps = List<Gap> where it.size <= 4
data Typed { start: Start, gaps: Gaps, end: End }
type Lines = List<Typed> where it.size <= 6

// Every word of the name is `word`.
fn Typed.line(self, word: Str) -> Text {
  "{@start.text}{word}{@gaps.map(gap => "{gap.text}{word}").join("")}{@end.text}\n"
}

fn Typed.reasons(self) -> List<Text> {
  var found = List<Text>()
  if @start is :hash { found.push(lone_group) }
  if @gaps.size >= 3 and @gaps[1..@gaps.size - 1].any(gap => gap.has_comma) { found.push(comma) }
  if @gaps.size >= 2 and @gaps.any(gap => gap.has_tab) { found.push(tabbed) }
  if @end.is_a_group_in_use { found.push(bracketed) }
  found
}

test "just the lines that the rules point at are marked, and are named in the order of their slips" (
  lines: Lines,
  order: NameOrder,
) {
  set_time_limit(120s)

  // The names are listed in reverse alphabetical order.
  words = ["Zoe", "Tom", "Sam", "Kit", "Eve", "Ben"]
  var job = two_trip_job(List.filled_by(lines.size, at => lines[at].line(words[at])).join(""))
  job.name_order = order
  tab = open_with(job)
  expected = lines.map(typed => typed.reasons())
  in_order: List<List<Text>> = if order is :as_listed { expected } else { expected.reversed() }
  expect marks(tab) == in_order

  var marked = List<Text>()
  for at, child in job.rosters()[0].children {
    if not in_order[at].is_empty() { marked.push("“{child.name()}”") }
  }

  named = match marked {
    [] => ""
    [only] => only
    [one, two] => "{one} and {two}"
    [one, two, three] => "{one}, {two} and {three}"
    else => "{marked[..3].join(", ")} and {marked.size - 3} more"
  }

  expect print_warnings(tab).filter(warning => warning.starts_with("In Oak"))
    == if named == "" { [] } else { ["In Oak, check {named}. The Classes tab says why."] }
}

test "each class has its own warning, even with nothing to print" {
  var job = choir_job("Kit Day (choir)")
  job.classes += [
    Class { id: 2, name: "Elm", list: "Dev Rao" },
    Class { id: 5, name: "Ash", list: "Ada Lee\t7" },
  ]
  expect print_warnings(open_with(job)) == [
    "In Oak, check “Kit Day (choir)”. The Classes tab says why.",
    "In Ash, check “Ada Lee 7”. The Classes tab says why.",
  ]
}

test "brackets are marked only for a group that a trip goes by now" {
  (audience, group, expected) = each(
    (Audience.except_group, "choir", 1),
    (Audience.everyone, "choir", 0),
    (Audience.only_group, "", 0),
  )

  var job = choir_job("Kit Day (choir) ()")
  job.trips[0] = Trip { ..job.trips[0], audience, group }
  expect marks(open_with(job))[0].size == expected
}

test "a heading at the top of a list is pointed out, and is printed all the same" {
  var job = small_job()
  job.classes[0].list = "Name\nZoe Lee\nAda Lee"
  job.trips.truncate(1)
  tab = open_with(job)
  expect marks(tab) == [[], [], [heading]]
  expect print_warnings(tab) == ["In Oak, check “Name”. The Classes tab says why."]
  tab.click("Print 2 sheets")
  expect printed_pages(tab)[..3] == ["Oak Zoe Elm Eli", "Oak Zoe Elm Eli", "Ada Name, Dev"]
}

table Line    | text: Str {
  name        | "Name"
  loud        | " PUPIL\u{a0}NAME "
  forename    | "First name"
  surname     | "surname"
  class       | "Class"
  child       | "Ada Lee"
  named_child | "Al Child"
  no_child    | "-----"
}

type FewLines = List<Line> where it.size <= 4

test "just a first child whom the dialog would take for a heading of names is marked" (
  lines: FewLines,
  order: NameOrder,
) {
  set_time_limit(120s)
  var job = two_trip_job(lines.map(line => line.text).join("\n"))
  job.name_order = order
  tab = open_with(job)
  first = lines.first_where(line => line is not :no_child) else return
  is_heading = spreadsheet.guess_columns([[first.text]]).has_headings
  expect marks(tab).flat_map(reasons => reasons) == if is_heading { [heading] } else { [] }
  expect print_warnings(tab).filter(warning => warning.starts_with("In Oak"))
    == if is_heading {
      ["In Oak, check “{tidied(first.text)}”. The Classes tab says why."]
    } else {
      []
    }
}

test "a bundle with marks after its names is in order, and its heading is pointed out" {
  var job = zoo_job()
  job.classes[0].list = "Name\nZoe Lee\nAda Lee -\nCy Lee 7\nBo Lee*\nCy Lee 2"
  tab = open_with(job)
  expect marks(tab) == [[], [], [], [], [], [heading]]
  expect print_warnings(tab) == ["In Oak, check “Name”. The Classes tab says why."]
  tab.click("Print 5 sheets")
  tab.set_printing(true)
  expect tab.texts(css(".page:nth-child(odd) .cell:nth-child(1) .owner"))
      + tab.texts(css(".page:nth-child(odd) .cell:nth-child(2) .owner"))[..2]
    == [
      "Oak divider",
      "Ada Lee -, Oak",
      "Bo Lee*, Oak",
      "Cy Lee 2, Oak",
      "Cy Lee 7, Oak",
      "Zoe Lee, Oak",
      "Name, Oak",
    ]
}
