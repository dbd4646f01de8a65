// The step where the sheets are checked and printed.
import ../state
import ./sheet { SheetSide }

pub view PrintStep() {
  run = state.planned else return

  for sheet in run.sheets() {
    <div class="pair">
      <SheetSide run={run} sheet={sheet} side={:front}/>
      <SheetSide run={run} sheet={sheet} side={:back}/>
    </div>
  }
}
