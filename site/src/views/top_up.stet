// The step where just the missing slips are printed, and the wrong ones are taken back.
import fields
import extra/data_table

import ../main_print
import ../needs { Needs }
import ../playback { Playback }
import ../run { Run }
import ../snapshot { Snapshot }
import ../state
import ../top_ups
import ./cutting { Guide }
import ./lost { LostSlips }
import ./notices { EarlyCopyWarning, PrintQuestion }
import ./parts { NothingToPrint, Overflows }
import ./print_controls { DialogSettings, PrintButtons, WaitingBacks }
import ./printing { OrderWarning, Sheets, Warnings }
import ./reprint { Reprint }

type Chore = listing | cutting | reprinting

// This outlasts the view, so that she keeps her place while she reprints a sheet.
var playback = Playback {}

task start_over_with_new_sheets {
  restart on top_ups.latest?.source

  @playback = Playback {}
}

pub view TopUpStep() {
  <PrintQuestion/>
  if main_print.source is some(printed) {
    <TopUpQuestion/>
    <Chores key={top_ups.record.top_ups.size} printed={printed}/>
  } else {
    <p class="empty">
      "Print the slips first. After that, you can print just the ones that are missing here."
    </p>
  }
}

view Chores(printed: Snapshot) {
  var shown = Chore.listing

  if top_ups.sheets.run is some(run) and top_ups.sheets.fronts is some(fronts) {
    number = top_ups.record.top_ups.size
    <div class="segmented chores" role="group" aria-label="Top-up tasks">
      for chore in Chore.all {
        <button aria-pressed={@shown == chore} on.click={@shown = chore}>
          match chore {
            :listing => "What's needed"
            :cutting => "Cut top-up {number}"
            :reprinting => "Reprint top-up {number}"
          }
        </button>
      }
    </div>
    match @shown {
      :listing => <Lists printed={printed}/>
      :cutting => <Guide run={run} playback={edit @playback}/>
      :reprinting => <Reprint
        run={run}
        source={fronts.source}
        printed={fronts}
        reprinted={top_ups.reprint_fronts}
        may_differ={false}
        on.print={top_ups.reprint(value)}
        on.finish={top_ups.finish_reprint()}
      />
    }
  } else {
    <Lists printed={printed}/>
  }
}

view Lists(printed: Snapshot) {
  <EarlyCopyWarning source={printed}/>
  <div class="step two-up">
    <div class="stack">
      <LatestBacks/>
      <Warnings/>
      <ToPrint needed={top_ups.needed}/>
      if top_ups.offered_run is some(run) {
        <section class="stack" aria-label="Preview"><Sheets run={run}/></section>
      }
    </div>
    <div class="stack">
      <ToTakeBack needed={top_ups.needed}/>
      <LostSlips needed={top_ups.needed}/>
    </div>
  </div>
}

view LatestBacks() {
  fronts = top_ups.sheets.fronts else return
  name = "top-up {top_ups.record.top_ups.size}"

  <WaitingBacks
    label="Top-up backs"
    fronts={fronts}
    what={name}
    reload="the {fronts.numbers().size.with_noun("sheet", "sheets")} of {name}"
  >
    <OrderWarning fronts={fronts}/>
  </WaitingBacks>
}

view TopUpQuestion() {
  if not top_ups.record.is_unconfirmed { return }

  latest = top_ups.sheets.run else return

  <div class="version row">
    <span>"Did top-up {top_ups.record.top_ups.size}, of {latest.size_in_words()}, come out?"</span>
    <div class="row end">
      <button on.click={top_ups.confirm()}>"Yes, it came out"</button>
      <button on.click={top_ups.cancel()}>"No, it was canceled"</button>
    </div>
  </div>
}

data Wanted { position: Int, name: Text, class_name: Text, trip: Text, reason: Text }

Wanted is fields.Fields

fn wanted(needed: Needs) -> List<Wanted> {
  reasons = needed.reasons()
  needed.to_print.map(piece => Wanted {
    position: piece.id.position,
    name: piece.slip.owner.child,
    class_name: piece.slip.class_name,
    trip: piece.trip_name,
    reason: reasons[piece.id].label,
  })
}

view ToPrint(needed: Needs) {
  live rows = wanted(needed)
  live columns = [
    data_table.column("name", "Name"),
    data_table.column("class_name", "Class"),
    data_table.column("trip", "Trip"),
    data_table.column("reason", "Why"),
  ]
  live table = data_table.table(@rows, row => "{row.position}", @columns)

  <section class="card stack to-print">
    <h2>"To print"</h2>
    if @rows.is_empty() {
      <p class="muted">"There's nothing to print."</p>
    } else {
      <data_table.Table table={@table} label="Slips to print"/>
      if @table.page_count > 1 { <data_table.Footer table={@table}/> }
      if top_ups.offered_run is some(run) { <Send run={run}/> } else { <NothingToPrint/> }
    }
  </section>
}

view Send(run: Run) {
  number = top_ups.record.next_number()

  <Overflows run={run}/>
  <hgroup>
    <h3>"Top-up {number} has {run.size_in_words()}"</h3>
    <p>"In the print window, choose"</p>
  </hgroup>
  <DialogSettings run={run} paper={state.job.setup.paper}/>
  <PrintButtons
    run={run}
    what="top-up {number}"
    fronts={none}
    is_held={top_ups.is_held}
    on.print={top_ups.print_next()}
  />
  if top_ups.is_held {
    <small class="warning">"First say, above, whether the last print came out."</small>
  }
}

view ToTakeBack(needed: Needs) {
  <section class="card stack to-take-back">
    <h2>"To take back"</h2>
    if needed.wrong.is_empty() {
      <p class="muted">"There's nothing to take back."</p>
    } else {
      <div class="row">
        <button on.click={top_ups.take_back(needed.wrong)}>"I've taken them all back"</button>
        <span class="muted">{needed.wrong.size.with_noun("slip", "slips")}</span>
        <button class="link end" on.click={Window.focus("lost-slips")}>"Skip to lost slips"</button>
      </div>
      <WrongSlips needed={needed}/>
    }
  </section>
}

view WrongSlips(needed: Needs) {
  <div class="stack wrong-slips" role="group" aria-label="Slips to take back">
    for bundle in needed.to_take_back(state.job.classes) key (bundle.class_id, bundle.class_name) {
      <div>
        <h3>{bundle.class_name}</h3>
        <ul class="list">
          for piece in bundle.pieces {
            <li>
              <div>
                <strong>{piece.slip.owner.child}</strong>
                <small>"{piece.trip_name}, from {piece.id.origin()}"</small>
              </div>
              <button
                class="small"
                aria-label="Taken back: {piece.label()}"
                on.click={top_ups.take_back([piece])}
              >
                "Taken back"
              </button>
            </li>
          }
        </ul>
      </div>
    }
  </div>
}
