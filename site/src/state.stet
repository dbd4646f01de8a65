// The job that's kept in this browser, and each change that can be made to it.
import storage
import extra/sortable { Move }
import widgets/toasts

import ./job { Setup }
import ./name_order { NameOrder }
import ./run
import ./sample
import ./school { Class, Trip }

live saved = storage.slot("job", sample.sample_job())

pub live job = @saved.value
pub live planned = run.plan(@job)

// Returns the new class's id.
pub fn add_class() -> Int { @saved.change(it => it.add_class("")) }

pub action paste_classes(classes: List<Class>) {
  overlap if running

  earlier = copy @job.classes
  @saved.change(it => {
    for class in classes { it.paste_class(class) }
  })

  replaced = earlier.filter(class => not @job.classes.has(class))
  earlier_ids = earlier.map(class => class.id)
  added = @job.classes.map(class => class.id).filter(id => not earlier_ids.has(id))
  if replaced.is_empty() { return }
  if await toasts.show_with_button(
    "{replaced.size.with_noun("list was", "lists were")} replaced.",
    "Undo",
  ) {
    @saved.change(it => it.classes.retain(class => not added.has(class.id)))
    for class in replaced { update_class(class) }
  }
}

pub fn update_class(class: Class) {
  @saved.change(it => if it.classes.find_where(other => other.id == class.id) is some(at) {
    it.classes[at] = class
  })
}

pub fn move_class(move: Move<Int>) {
  @saved.change(it => move.apply(edit it.classes, class => class.id))
}

pub fn set_name_order(order: NameOrder) { @saved.change(it => it.name_order = order) }

// Trips keep the id of a class that's removed, so Undo puts it back on them too.
pub action remove_class(id: Int) {
  overlap if running

  at = @job.classes.find_where(class => class.id == id) else return
  removed = copy @job.classes[at]
  @saved.change(it => it.classes.retain(class => class.id != id))
  if await toasts.show_with_button("{removed.label()} was removed.", "Undo") {
    @saved.change(it => it.classes.insert(min(at, it.classes.size), removed))
  }
}

// Returns the new trip's id. Every class is on it to begin with.
pub fn add_trip() -> Int {
  @saved.change(it => {
    id = it.new_id()
    it.trips.push(Trip { ..sample.new_trip(id), class_ids: it.classes.map(class => class.id) })
    id
  })
}

pub fn update_trip(trip: Trip) {
  @saved.change(it => if it.trips.find_where(other => other.id == trip.id) is some(at) {
    it.trips[at] = trip
  })
}

pub fn move_trip(move: Move<Int>) {
  @saved.change(it => move.apply(edit it.trips, trip => trip.id))
}

pub action remove_trip(id: Int) {
  overlap if running

  at = @job.trips.find_where(trip => trip.id == id) else return
  removed = copy @job.trips[at]
  @saved.change(it => it.trips.retain(trip => trip.id != id))
  if await toasts.show_with_button("{removed.label()} was removed.", "Undo") {
    @saved.change(it => it.trips.insert(min(at, it.trips.size), removed))
  }
}

pub fn set_setup(setup: Setup) { @saved.change(it => it.setup = setup) }

// The paper and the cutter are kept, since they're the same for the next job.
pub fn clear() {
  @saved.change(it => {
    it.classes.clear()
    it.trips.clear()
  })
}
