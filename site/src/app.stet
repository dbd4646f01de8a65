import ./state
import ./views/sheet { SheetSide }

view Page() {
  <main class="flow">
    <h1>"Cut and Stack Slips"</h1>
    if state.planned is some(run) {
      for sheet in run.sheets() {
        <div class="columns">
          <SheetSide run={run} sheet={sheet} side={:front}/>
          <SheetSide run={run} sheet={sheet} side={:back}/>
        </div>
      }
    }
  </main>
}
