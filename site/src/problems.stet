// Finds what's worth knowing before any paper is used.
import text_search
import unicode

import ./doubts
import ./face { Side }
import ./job { Job }
import ./name_order { NameOrder }
import ./run { Run }
import ./school { Class, Roster, Trip }
import ./wording { Details, Field }

// A warning names no more children than this in one list.
const most_named = 3

// Wording that would be cut off. Nothing is printed until these are mended.
pub fn overflows(run: Run) -> List<Text> {
  var found = List<Text>()
  for at, trip in run.trips {
    slips = run.cards.filter(card => card is :slip(_, _, its_trip) and its_trip == at)
    for side in Side.all {
      count = slips.count(slip => not face.fits(run, slip, side))
      if count == 0 { continue }
      found.push(
        "The {side.name} of {trip.label()} is too long for {count.with_noun("slip", "slips")}."
      )
    }
  }

  found
}

// Things that are probably mistakes, but may be meant.
pub fn warnings(run: Run) -> List<Text> {
  about_classes = run.rosters.flat_map(roster => class_warnings(roster, run.trips))
  about_classes + run.trips.flat_map(trip => trip_warnings(trip, run.rosters))
}

// Lines that may cost a child their slip. These don't need a run, since they may be why there's
// none.
pub fn list_warnings(job: Job) -> List<Text> {
  in_use = school.groups_in_use(job.trips)
  about_lines = job.classes.filter_map(class => doubtful_lines(class, job.name_order, in_use))
  if unused_groups(job, in_use) is some(warning) { [warning] + about_lines } else { about_lines }
}

fn doubtful_lines(class: Class, order: NameOrder, in_use: [Text]) -> Text? {
  marked = name_order.entries_in(class.list, order)
    .filter(entry => not doubts.about(entry, in_use).is_empty())
  if marked.is_empty() { return none }
  listed = first_few(marked.map(entry => entry.child.name()))
  "In {class.label()}, check {listed}. The Classes tab says why."
}

// Quotes the first few names, and counts the rest.
pub fn first_few(all: [Text]) -> Text {
  var named = all[..min(all.size, most_named)].map(name => "“{name}”")
  if all.size > most_named { named.push("{all.size - most_named} more") }
  joined_by_and(named)
}

pub fn joined_by_and(items: [Text]) -> Text {
  if items.size < 2 { return items.join("") }
  "{items[..items.size - 1].join(", ")} and {items[items.size - 1]}"
}

fn unused_groups(job: Job, in_use: [Text]) -> Text? {
  if in_use.is_empty() { return none }
  unused = members_by_group(job.rosters()).filter((group, _) => not in_use.has(group))
  if unused.is_empty() { return none }
  smallest_first =
    unused.keys().sorted_by(group => (unused[group].size, text_search.fold(group), "{group}"))
  listed = smallest_first.map(group => "#{group} ({named_or_counted(unused[group])})")
  "No trip goes by these groups, so check their spelling: {listed.join(", ")}."
}

fn members_by_group(rosters: [Roster]) -> Map<Text, List<Text>> {
  var members = Map<Text, List<Text>>()
  for roster in rosters {
    for child in roster.children {
      for group in Set.of(child.groups) {
        members.get_or_insert(group, []).push("{child.name()}, {roster.class.label()}")
      }
    }
  }

  members
}

fn named_or_counted(members: [Text]) -> Text {
  if members.size <= most_named { members.join("; ") } else { "{members.size} children" }
}

fn class_warnings(roster: Roster, trips: [Trip]) -> List<Text> {
  var found = List<Text>(), seen = Map<Text, Int>()
  if trips.all(trip => roster.count_on(trip) == 0) {
    found.push("Nobody in {roster.class.label()} gets a slip.")
  }

  for child in roster.children {
    if child.first.plain.has(',') or child.first.plain.has(';') {
      found.push("{roster.class.label()} has “{child.name()}” as one child. Give each a line.")
    }

    edit times = seen.get_or_insert(unicode.name_key(child.name()), 0)
    times += 1
    if times == 2 {
      found.push("{roster.class.label()} lists {child.name()} more than once.")
    }
  }

  found
}

fn trip_warnings(trip: Trip, rosters: [Roster]) -> List<Text> {
  going = rosters.filter(roster => roster.count_on(trip) > 0)
  if going.is_empty() { return ["Nobody is going on {trip.label()}."] }

  var found = List<Text>()
  group = trip.group_key()
  has_members = rosters.any(roster => roster.children.any(child => child.groups.has(group)))
  if trip.audience is :except_group and not has_members {
    found.push("{trip.label()} leaves nobody out, since no child is marked #{group}.")
  }

  both_sides = "{trip.front}\n{trip.back}"
  for unknown in wording.unknown_fields(both_sides) {
    found.push("{trip.label()} has {unknown} in its wording, which isn't a field.")
  }

  for field in wording.fields_in(both_sides) {
    if going.any(roster => is_missing(field, roster, trip)) {
      found.push("{trip.label()} uses {field.placeholder()}, which hasn't been filled in.")
    }
  }

  found
}

fn is_missing(field: Field, roster: Roster, trip: Trip) -> Bool {
  roster.children.any(child => Details { child, class: roster.class, trip }.value(field).is_blank())
}
