// The step where just the missing slips are printed, and the wrong ones are taken back.
import fields
import extra/data_table

import ../needs { Needs }
import ../press
import ../slips { Piece }
import ../state
import ../top_ups
import ./parts { EarlierVersion, PrintQuestion }

pub view TopUpStep() {
  <PrintQuestion/>
  if press.printed is some(printed) {
    <EarlierVersion source={printed}/>
    <div class="step two-up">
      <div class="stack"><ToPrint needed={top_ups.needed}/></div>
      <div class="stack"><ToTakeBack needed={top_ups.needed}/></div>
    </div>
  } else {
    <p class="empty">
      "Print the slips first. After that, you can print just the ones that are missing here."
    </p>
  }
}

data Wanted { position: Int, name: Text, class_name: Text, trip: Text, reason: Text }

Wanted is fields.Fields

fn wanted(needed: Needs) -> List<Wanted> {
  reasons = needed.reasons()
  needed.to_print.map(piece => Wanted {
    position: piece.id.position,
    name: piece.slip.owner.child,
    class_name: piece.slip.class_name,
    trip: piece.trip_name,
    reason: reasons[piece.id].label,
  })
}

view ToPrint(needed: Needs) {
  live rows = wanted(needed)
  live columns = [
    data_table.column("name", "Name"),
    data_table.column("class_name", "Class"),
    data_table.column("trip", "Trip"),
    data_table.column("reason", "Why"),
  ]
  live table = data_table.table(@rows, row => "{row.position}", @columns)

  <section class="card stack to-print">
    <h2>"To print"</h2>
    if @rows.is_empty() {
      <p class="muted">"There's nothing to print."</p>
    } else {
      <data_table.Table table={@table} label="Slips to print"/>
      if @table.page_count > 1 { <data_table.Footer table={@table}/> }
    }
  </section>
}

view ToTakeBack(needed: Needs) {
  <section class="card stack to-take-back">
    <h2>"To take back"</h2>
    if needed.wrong.is_empty() {
      <p class="muted">"There's nothing to take back."</p>
    } else {
      <div class="row">
        <button on.click={top_ups.take_back(needed.wrong)}>"I've taken them all back"</button>
      </div>
    }
    for bundle in needed.to_take_back(state.job.classes) key (bundle.class_id, bundle.class_name) {
      <div>
        <h3>{bundle.class_name}</h3>
        <ul class="list">
          for piece in bundle.pieces {
            <li>
              <div>
                <strong>{piece.slip.owner.child}</strong>
                <small>"{piece.trip_name}, from {piece.id.origin()}"</small>
              </div>
              <button
                class="small"
                aria-label="Taken back: {piece.label()}"
                on.click={top_ups.take_back([piece])}
              >
                "Taken back"
              </button>
            </li>
          }
        </ul>
      </div>
    }
  </section>
}
