// All that the secretary has entered about what to print.
import json { Json }

import ./name_order { NameOrder }
import ./paper { Extent, Grid, Paper }
import ./school { Class, Roster, Trip }

// Lengths are in micrometers. A smaller slip would have no room for the line at its foot.
pub const shortest_slip = 38_100
pub const longest_slip = 419_100
pub const widest_margin = 50_800

pub type SlipLength = Int where shortest_slip <= it <= longest_slip
pub type Margin = Int where 0 <= it <= widest_margin
pub type CutterLimit = Int where 1 <= it <= 1000, "Enter a number from 1 to 1000."

pub data Setup {
  paper: Paper = :a4,
  is_landscape: Bool = false,
  slip_width: SlipLength = 95_000,
  slip_height: SlipLength = 85_000,
  margin: Margin = 8_000,
  cutter_limit: CutterLimit = 10,
  has_class_piles: Bool = false,
}

// `next_id` is for the next class or trip that's added, so that no id is used twice.
pub data Job {
  classes: List<Class> = [],
  name_order: NameOrder = :last_name,
  trips: List<Trip> = [],
  setup: Setup = Setup {},
  next_id: Int = 1,
}

pub Setup is Json
pub Job is Json

pub fn Setup.sheet(self) -> Extent {
  (short, long) = (@paper.short_side, @paper.long_side)
  if @is_landscape {
    Extent { width: long, height: short }
  } else {
    Extent { width: short, height: long }
  }
}

pub fn Setup.slip(self) -> Extent { Extent { width: @slip_width, height: @slip_height } }

pub fn Setup.grid(self) -> Grid? { paper.fit(@sheet(), @slip(), @margin) }

pub fn Job.rosters(self) -> List<Roster> {
  @classes.map(class => Roster { class, children: name_order.children_in(class.list, @name_order) })
}

// For an early copy, which didn't keep its children.
pub fn Job.early_rosters(self) -> List<Roster> {
  @classes.map(class => Roster {
    class,
    children: name_order.children_in_early_order(class.list, @name_order),
  })
}

// Adds a class that has no children yet, and returns its id.
pub fn Job.add_class(edit self, name: Str) -> Int {
  id = @new_id()
  @classes.push(Class { id, name })
  id
}

// A class that's already there gets the new list, and keeps its place and its trips.
pub fn Job.paste_class(edit self, pasted: Class) {
  claim @trips == old @trips and @classes.size >= old @classes.size
  claim every at, earlier in old @classes {
    @classes[at].id == earlier.id and @classes[at].name == earlier.name
  }

  // No other class loses its children.
  claim every at, earlier in old @classes {
    if earlier.is_named(pasted.name) returns is_same { is_same or @classes[at] == earlier }
  }

  // The list goes to a class of its name. One is added only if there's none, so no child is
  // doubled.
  claim any class in @classes {
    class.list == pasted.list and (class.name == pasted.name or class.is_named(pasted.name))
  }

  claim @classes.size
    == old @classes.size
      + (if old @classes.any(class => class.is_named(pasted.name)) { 0 } else { 1 })

  at = @classes.find_where(class => class.is_named(pasted.name)) else @classes.size
  if at == @classes.size { _ = @add_class(pasted.name) }
  @classes[at].list = pasted.list
  if pasted.teacher != "" { @classes[at].teacher = pasted.teacher }
}

pub fn Job.new_id(edit self) -> Int {
  @next_id += 1
  @next_id - 1
}
