// The step where the printer is described, and the sheets are checked and printed.
import ../fronts { Fronts }
import ../main_print
import ../preferences { set_printer }
import ../printer { Printer }
import ../problems
import ../run { Run }
import ../state
import ../top_ups
import ./notices { PrintQuestion }
import ./parts { BothSides, NothingToPrint, Overflows, Pager }
import ./print_controls { DialogSettings, PrintButtons, WaitingBacks }

pub view PrintStep(on.top_up) {
  <PrintQuestion/>
  <TopUpOffer on.top_up={on.top_up()}/>
  if state.planned is some(run) {
    <div class="step side-by-stage">
      <div class="stack">
        <PrinterFields run={run} chosen={preferences.office_printer}/>
        <PrintAll run={run}/>
        <EarlierBacks/>
      </div>
      <section class="stack" aria-label="Preview">
        <Overflows run={run}/>
        <Warnings/>
        <Sheets run={run}/>
      </section>
    </div>
  } else {
    <div class="stack">
      <Warnings/>
      <NothingToPrint/>
      <EarlierBacks/>
    </div>
  }
}

view TopUpOffer(on.top_up) {
  if top_ups.to_print_count == 0 { return }

  <div class="version row">
    <span>
      "A top-up would have {top_ups.to_print_count.with_noun("slip", "slips")}. It prints just the ones that are missing."
    </span>
    <button class="end" on.click={on.top_up()}>"Go to Top up"</button>
  </div>
}

pub view Warnings() {
  live about_run = if state.planned is some(run) { problems.warnings(run) } else { List<Text>() }
  live found = problems.list_warnings(state.job) + @about_run

  for at, warning in @found key at { <p class="alert warning">{warning}</p> }
}

view PrinterFields(run: Run, chosen: Printer) {
  test_sheets: List<Int> = if run.sheet_count() > 1 { [1, 2] } else { [1] }

  <section class="card stack">
    <h2>"Your printer"</h2>
    if run.has_backs()
        or main_print.sheets.run?.has_backs() == true
        or top_ups.sheets.run?.has_backs() == true {
      <BackFields chosen={chosen}/>
    }
    <label>
      <input
        type="checkbox"
        checked={chosen.stacks_backward}
        on.change={set_printer(Printer { ..chosen, stacks_backward: checked })}
      />
      "With the fronts up, its last sheet is on top"
    </label>
    <PrintButtons
      run={run}
      what="a test"
      fronts={main_print.test_fronts}
      is_main={false}
      on.print={main_print.print_test(state.job, test_sheets)}
    />
    <small class="muted">
      "A test takes {test_sheets.size.with_noun("sheet", "sheets")}. Sheet 1 should end up on top."
      if run.has_backs() { " Each slip should have the same number on both sides." }
    </small>
    if ends_up_reversed(main_print.test_fronts, chosen) {
      <small class="warning">
        "The last test's fronts were printed with other settings. To check these, start it again."
      </small>
    }
  </section>
}

fn ends_up_reversed(fronts: Fronts?, chosen: Printer) -> Bool {
  chosen.is_manual and fronts is some(sent) and chosen.after_fronts(sent.printer()) != chosen
}

view BackFields(chosen: Printer) {
  <label>
    "The paper is flipped on its"
    <select value={chosen.flip} on.change={set_printer(Printer { ..chosen, flip: value })}>
      <option value="long_edge">"Long edge"</option>
      <option value="short_edge">"Short edge"</option>
    </select>
  </label>
  <label>
    <input
      type="checkbox"
      checked={chosen.is_manual}
      on.change={set_printer(Printer { ..chosen, is_manual: checked })}
    />
    "I reload the paper to print the backs"
  </label>
  if chosen.is_manual {
    <label>
      <input
        type="checkbox"
        checked={chosen.refeeds_backward}
        on.change={set_printer(Printer { ..chosen, refeeds_backward: checked })}
      />
      "Once reloaded, the last sheet feeds first"
    </label>
    <OrderWarning fronts={main_print.sheets.fronts}/>
  }
}

pub view OrderWarning(fronts: Fronts?) {
  if ends_up_reversed(fronts, preferences.office_printer) {
    <p class="alert warning">
      "The fronts were printed with other settings. Their backs will match, but the sheets will end up in reverse order, so sort them before you cut."
    </p>
  }
}

// Once the job has changed, its backs would match no fronts, so they aren't offered here.
view PrintAll(run: Run) {
  <section class="card stack" aria-label="All sheets">
    <h2>"In the print window, choose"</h2>
    <DialogSettings run={run} paper={state.job.setup.paper}/>
    <PrintButtons
      run={run}
      what={run.sheet_count().with_noun("sheet", "sheets")}
      fronts={if main_print.has_changed { none } else { main_print.sheets.fronts }}
      on.print={main_print.print_all(state.job)}
    />
  </section>
}

// The second pass for a job that has changed since its first.
view EarlierBacks() {
  if main_print.has_changed and main_print.sheets.fronts is some(fronts) {
    <WaitingBacks
      label="Earlier backs"
      fronts={fronts}
      what="all"
      reload="the {fronts.numbers().size.with_noun("sheet", "sheets")} that you printed"
    >
      <p class="alert warning">
        "{notices.what_changed} since the fronts were printed. The backs will match those fronts, and leave the changes out."
      </p>
    </WaitingBacks>
  }
}

pub view Sheets(run: Run) {
  var shown = 0
  live sheets = run.sheets()

  at = min(@shown, @sheets.size - 1)

  <Pager noun="Sheet" at={at} count={@sheets.size} on.turn={@shown = value}/>
  <BothSides run={run} sheet={@sheets[at]}/>
}
