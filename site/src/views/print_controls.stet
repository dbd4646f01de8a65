// The buttons that send sheets to the printer, and the advice that goes with them.
import icons { Icon }

import ../fronts { Fronts }
import ../paper { Paper }
import ../preferences
import ../press
import ../problems
import ../run { Run }
import ./notices { EarlyCopyWarning }

// What to choose in the browser's print window.
pub view DialogSettings(run: Run, paper: Paper) {
  chosen = preferences.office_printer

  <ul class="dialog-settings">
    <li>"{paper.label} paper, at 100% scale"</li>
    <li>
      if chosen.passes(run.has_backs()).has(:two_sided) {
        "Two-sided, flipped on the {chosen.flip.name.replace("_", " ")}"
      } else {
        "One-sided"
      }
    </li>
  </ul>
}

// A button for the run's first pass. If it takes two, there's one for the backs of `fronts` too.
pub view PrintButtons(
  run: Run,
  what: Str,
  fronts: Fronts?,
  on.print,
  is_main: Bool = true,
  is_held: Bool = false,
) {
  live is_blocked = not problems.overflows(run).is_empty()
  live takes_two = preferences.office_printer.passes(run.has_backs()).has(:backs)

  <div class="row">
    <button class.primary={is_main} disabled={@is_blocked or is_held} on.click={on.print()}>
      <Icon name={icons.printer}/>
      if @takes_two { "Print {what}: fronts" } else { "Print {what}" }
    </button>
    if @takes_two and not @is_blocked and fronts is some(sent) {
      <BacksButton fronts={sent} what={what} is_main={is_main}/>
    }
  </div>
}

view BacksButton(fronts: Fronts, what: Str, is_main: Bool = true) {
  <EarlyCopyWarning source={fronts.source}/>
  <button class.primary={is_main} on.click={press.print_backs(fronts)}>
    <Icon name={icons.printer}/>"Print {what}: backs"
  </button>
}

// A second pass that may no longer match what's on the screen. All of it goes by the fronts.
pub view WaitingBacks(label: Str, fronts: Fronts, what: Str, reload: Str, children: view()) {
  live planned = run.lay_out(fronts.source)

  sent = @planned else return

  if not preferences.office_printer.passes(sent.has_backs()).has(:backs) { return }

  <section class="card stack" aria-label={label}>
    <hgroup>
      <h2>"For the backs, choose"</h2>
      <p>"Reload {reload}."</p>
    </hgroup>
    <DialogSettings run={sent} paper={fronts.source.job().setup.paper}/>
    <div class="row"><BacksButton fronts={fronts} what={what}/></div>
    children()
  </section>
}
