// The classes and the trips, as the secretary enters them.
import json { Json }

import ./groups { group_key }
import ./names { Child }
import ./spelling { spelling_key }

// `list` is kept as it was pasted, so that it can be edited as text.
pub data Class { key id: Int, name: Text = "", teacher: Text = "", list: Text = "" }

// A class with its children, in the order that their slips come in.
pub data Roster { class: Class, children: List<Child> }

// Which children of a trip's classes are going.
pub table Audience | label: Str {
  everyone         | "Every child"
  only_group       | "Only a group"
  except_group     | "All but a group"
}

// The date and the deadline are plain text, so that they can say "3 to 5 May".
pub data Trip {
  key id: Int,
  title: Text = "",
  date: Text = "",
  cost: Text = "",
  deadline: Text = "",
  front: Text = "",
  back: Text = "",
  class_ids: List<Int> = [],
  audience: Audience = :everyone,
  group: Text = "",
}

pub Class is Json
pub Trip is Json

pub fn Class.label(self) -> Text {
  if @name.is_blank() { "Unnamed class" } else { @name.trim() }
}

pub fn Class.is_named(self, name: Str) -> Bool { spelling_key(@name) == spelling_key(name) }

pub fn Trip.label(self) -> Text {
  if @title.is_blank() { "Unnamed trip" } else { @title.trim() }
}

pub fn Trip.group_key(self) -> Text { group_key(@group) }

// The groups that decide who goes on any of the trips.
pub fn groups_in_use(trips: [Trip]) -> List<Text> {
  trips.filter(trip => trip.audience is not :everyone).map(trip => trip.group_key())
}

pub fn Trip.applies_to(self, class: Class, child: Child) -> Bool {
  // Nobody is invited from a class that isn't going, or from the wrong side of a group.
  spec is_going = any id in @class_ids { id == class.id }
  spec is_member = any group in child.groups { group == @group_key() }
  claim if result { is_going }
  claim if is_going and @audience is :everyone { result }
  claim if is_going and @audience is :only_group { result == is_member }
  claim if is_going and @audience is :except_group { result != is_member }

  if not @class_ids.has(class.id) { return false }
  match @audience {
    :everyone => true
    :only_group => child.groups.has(@group_key())
    :except_group => not child.groups.has(@group_key())
  }
}

// With one trip for a group and another for the rest, no child gets both slips or neither.
pub proof fn nobody_stays_behind(trip: Trip, class: Class, child: Child) {
  require trip.class_ids.has(class.id)

  spec members = Trip { ..trip, audience: :only_group }
  spec others = Trip { ..trip, audience: :except_group }
  claim members.applies_to(class, child) != others.applies_to(class, child)
}

pub fn Trip.with_class(self, id: Int, is_going: Bool) -> Trip {
  claim every other: Int {
    result.class_ids.has(other) == (if other == id { is_going } else { @class_ids.has(other) })
  }

  claim result == Trip { ..self, class_ids: result.class_ids }

  others = @class_ids.filter(other => other != id)
  Trip { ..self, class_ids: if is_going { others + [id] } else { others } }
}

pub fn Roster.count_on(self, trip: Trip) -> Int {
  @children.count(child => trip.applies_to(@class, child))
}
