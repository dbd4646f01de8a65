// A table of every card in the finished order, for finding which sheet a child is on.
import fields
import extra/data_table

import ../run { Run, Spot, stack_name }

pub data Entry { number: Int, name: Text, class_name: Text, trip: Text, stack: Text, sheet: Int }

pub Entry is fields.Fields

pub view Finder(run: Run, picked: [Int], on.pick: Int) {
  live entries = run.spots().map(spot => entry_for(run, spot))
  live columns = [
    data_table.column("name", "Name"),
    data_table.column("class_name", "Class"),
    data_table.column("trip", "Trip"),
    data_table.column("number", "No."),
    data_table.column("stack", "Stack"),
    data_table.column("sheet", "Sheet"),
  ]
  live table = data_table.table(@entries, entry => "{entry.number}", @columns)

  <div class="stack">
    <data_table.Search table={@table} label="Find a child"/>
    <data_table.Table table={@table} label="Slips">
      view cell(entry, field) {
        if field == "sheet" {
          <button
            class="small"
            aria-label="Sheet {entry.sheet}, for No. {entry.number}"
            aria-pressed={picked.has(entry.sheet)}
            on.click={on.pick(entry.sheet)}
          >
            "Sheet {entry.sheet}"
          </button>
        } else {
          {@table.cell_text(entry, field)}
        }
      }
    </data_table.Table>
    <data_table.Footer table={@table}/>
  </div>
}

fn entry_for(run: Run, spot: Spot) -> Entry {
  card = run.cards[spot.position]
  roster = run.rosters[card.class_at()]
  (name, trip) = match card {
    :slip(_, child, at) => (roster.children[child].name(), run.trips[at].label())
    :divider(_) => ("Divider", "")
  }

  stack = stack_name(spot.pile, spot.cell)
  Entry {
    number: spot.position + 1,
    name,
    class_name: roster.class.label(),
    trip,
    stack,
    sheet: spot.sheet_number,
  }
}
