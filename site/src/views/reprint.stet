// The step where spoiled sheets are picked out and printed again.
import ../fronts { Fronts }
import ../main_print
import ../run { NumberedSheet, Run }
import ../snapshot { Snapshot }
import ./finder { Finder }
import ./notices { EarlyCopyWarning, PrintQuestion, VersionChoice }
import ./parts { NothingToPrint, Overflows }
import ./print_controls { DialogSettings, PrintButtons, WaitingBacks }
import ./sheet { SheetSide }

pub view ReprintStep() {
  <PrintQuestion/>
  <VersionChoice/>
  <EarlyCopyWarning source={main_print.desk}/>
  if main_print.desk_run is some(run) {
    <Reprint
      key={main_print.shows_changes}
      run={run}
      source={main_print.desk}
      printed={if main_print.source == main_print.desk { main_print.sheets.fronts } else { none }}
      reprinted={main_print.reprint_fronts}
      may_differ={main_print.has_changed and main_print.shows_changes}
      on.print={main_print.reprint(value)}
      on.finish={main_print.finish_reprint()}
    />
  } else {
    <div class="stack">
      <NothingToPrint/>
      <ReprintedBacks
        reprinted={main_print.reprint_fronts}
        on.finish={main_print.finish_reprint()}
      />
    </div>
  }
}

view ReprintedBacks(reprinted: Fronts?, on.finish) {
  fronts = reprinted else return
  count = fronts.numbers().size
  numbers = fronts.numbers().map(number => "{number}").join(", ")

  <WaitingBacks
    label="Reprinted backs"
    fronts={fronts}
    what="{count.with_noun("sheet", "sheets")} again"
    reload="the new {if count == 1 { "sheet" } else { "sheets" }} {numbers}"
  >
    <div class="row"><button on.click={on.finish()}>"These are finished"</button></div>
  </WaitingBacks>
}

// `printed` has the fronts of the whole run, and `reprinted` those of a reprint that's unfinished.
pub view Reprint(
  run: Run,
  source: Snapshot,
  printed: Fronts?,
  reprinted: Fronts?,
  may_differ: Bool,
  on.print: List<Int>,
  on.finish,
) {
  var picked = List<Int>()
  live sheets = run.sheets()
  live spoiled = @sheets.filter(sheet => @picked.has(sheet.number))

  fn toggle(number: Int) {
    if @picked.has(number) {
      @picked.retain(other => other != number)
    } else {
      @picked.push(number)
    }
  }

  <div class="step side-by-stage">
    <div class="stack">
      <section class="card stack">
        <hgroup>
          <h2>"Which sheets were spoiled?"</h2>
          <p>"Every slip has its sheet's number at its foot. You can also look a child up."</p>
        </hgroup>
        for pile in 0..run.piles.size {
          <div class="sheet-numbers" role="group" aria-label="Pile {run.pile_title(pile)}">
            <strong>"Pile {run.pile_title(pile)}"</strong>
            for sheet in @sheets.filter(other => other.pile == pile) {
              <button
                aria-label="Sheet {sheet.number}"
                aria-pressed={@picked.has(sheet.number)}
                on.click={toggle(sheet.number)}
              >
                {sheet.number}
              </button>
            }
          </div>
        }
        if not @spoiled.is_empty() {
          // Without new fronts, backs are for printed sheets that missed theirs, as they do after a
          // jam.
          <Replacements
            run={run}
            source={source}
            spoiled={@spoiled}
            jammed={if reprinted is none { printed } else { none }}
            may_differ={may_differ}
            on.print={on.print(value)}
          />
        }
      </section>
      <ReprintedBacks reprinted={reprinted} on.finish={on.finish()}/>
    </div>
    <section class="card"><Finder run={run} picked={@picked} on.pick={toggle(value)}/></section>
  </div>
}

view Replacements(
  run: Run,
  source: Snapshot,
  spoiled: [NumberedSheet],
  jammed: Fronts?,
  may_differ: Bool,
  on.print: List<Int>,
) {
  numbers = spoiled.map(sheet => sheet.number)

  <Overflows run={run}/>
  <h3>"In the print window, choose"</h3>
  <DialogSettings run={run} paper={source.job().setup.paper}/>
  <PrintButtons
    run={run}
    what="{spoiled.size.with_noun("sheet", "sheets")} again"
    fronts={jammed?.only(numbers)}
    on.print={on.print(numbers)}
  />
  if may_differ {
    <p class="alert warning">
      "The changes may have moved the slips, so don't swap these for printed sheets. Cut out just the slips that you need, and put them in by name."
    </p>
  } else {
    <small class="muted">
      "Swap each for the spoiled sheet in its pile. If you've cut that already, swap just the spoiled slips, by their numbers."
    </small>
  }
  <div class="pair">
    for sheet in spoiled { <SheetSide run={run} sheet={sheet} side={:front}/> }
  </div>
}
