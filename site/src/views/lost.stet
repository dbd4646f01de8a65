// A table of the slips that are out and still right, for ticking those that were lost.
import fields
import extra/data_table

import ../needs { Needs }
import ../school { Trip }
import ../slips { PieceId }
import ../state
import ../top_ups

data Entry { top_up: Int?, position: Size, name: Text, class_name: Text, trip: Text, is_lost: Bool }

Entry is fields.Fields

pub view LostSlips(needed: Needs) {
  live entries = entries_for(needed, state.job.trips)
  live columns = [
    data_table.column("name", "Name"),
    data_table.column("class_name", "Class"),
    data_table.column("trip", "Trip"),
    data_table.column("is_lost", "Lost", searchable: false),
  ]
  live table =
    data_table.table(@entries, entry => "{entry.top_up else 0} {entry.position}", @columns)

  <section class="card stack lost-slips">
    <hgroup>
      <h2 id="lost-slips" tabindex="-1">"Was a slip lost?"</h2>
      <p>"Tick it, and it'll be printed again."</p>
    </hgroup>
    <data_table.Search table={@table} label="Find a slip by name"/>
    <data_table.Table table={@table} label="Slips that are out">
      view cell(entry, field) {
        if field == "is_lost" {
          <input
            type="checkbox"
            aria-label="Lost: {entry.name}, {entry.class_name}, {entry.trip}"
            checked={entry.is_lost}
            on.change={top_ups.tick(
              PieceId { top_up: entry.top_up, position: entry.position },
              checked,
            )}
          />
        } else {
          {@table.cell_text(entry, field)}
        }
      }
    </data_table.Table>
    <data_table.Footer table={@table}/>
  </section>
}

// A trip goes by today's name, since it can be renamed without making its slips wrong.
fn entries_for(needed: Needs, trips: [Trip]) -> List<Entry> {
  trip_names = Map.of(trips, trip => (trip.id, trip.label()))
  lost = Set.of(needed.lost.map(piece => piece.id))
  needed.right().map(piece => Entry {
    top_up: piece.id.top_up,
    position: piece.id.position,
    name: piece.slip.owner.child,
    class_name: piece.slip.class_name,
    trip: trip_names[piece.slip.owner.trip_id],
    is_lost: lost.has(piece.id),
  })
}
