// What goes on paper. It's hidden on the screen, and the rest of the page is hidden in print.
import ../paper { millimeters }
import ../press { Request }
import ../run
import ./sheet { SheetSide }

pub view Printout() {
  <div class="printout">
    if press.request is some(request) {
      <Pages request={request}/>
    } else {
      <p>"To print the slips, use the buttons on the Print step."</p>
    }
  </div>
}

view Pages(request: Request) {
  planned = run.lay_out(request.source) else return
  sheets = planned.sheets()
  setup = request.source.job().setup

  for at, printed in request.pages key at {
    sheet = sheets.get(printed.sheet_number - 1) else continue
    <div
      class="page paper-{setup.paper.name}"
      class.landscape={setup.is_landscape}
      style.--width="{millimeters(setup.sheet().width)}mm"
      style.--height="{millimeters(setup.sheet().height)}mm"
    >
      <SheetSide run={planned} sheet={sheet} side={printed.side} flip={request.flip}/>
    </div>
  }
}
