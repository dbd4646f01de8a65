// Small pieces that several steps share.
import icons { Icon }
import extra/zoomable { Zoomable }

import ../face
import ../fronts { Fronts }
import ../main_print
import ../paper { Paper }
import ../preferences
import ../press
import ../problems
import ../run { NumberedSheet, Run }
import ../snapshot { Snapshot }
import ../state
import ./sheet { SheetSide }

pub view Swatch(class_at: Size) {
  <span class="swatch" style.--hue={face.class_hue(class_at)}></span>
}

pub view NothingToPrint() {
  <p class="empty">
    if state.job.setup.grid() is none {
      "The slip is too big for the paper. Make it smaller under Paper and cutter."
    } else {
      "There are no slips yet. Add a class list, and a trip that the class is going on."
    }
  </p>
}

pub view PrintQuestion() {
  if not main_print.is_unconfirmed { return }

  latest = main_print.sheets.run else return
  slips = latest.slip_count().with_noun("slip", "slips")

  <div class="version row">
    <span>
      "Did your print of {slips} on {latest.sheet_count().with_noun("sheet", "sheets")} come out? "
      "Backs, cutting and reprints go by it, in place of the one before."
      if main_print.unanswered_presses > 1 {
        " This is the latest of {main_print.unanswered_presses} presses of Print that have no answer."
      }
    </span>
    // Each press gets new buttons, so that Stet drops the rest of a double-click on the old ones.
    <div class="row end" key={main_print.unanswered_presses}>
      <button on.click={main_print.confirm()}>"Yes, it printed"</button>
      <button on.click={main_print.cancel()}>"No, I canceled it"</button>
    </div>
  </div>
}

pub live what_changed = if main_print.is_edited {
  "You've made changes"
} else {
  "An update has changed how your lists are read"
}

pub view VersionChoice() {
  if not main_print.has_changed { return }

  <div class="version row">
    <span>
      if not main_print.shows_changes {
        "{@what_changed} since you printed. These are the sheets as they were printed."
      } else if main_print.is_edited {
        "These sheets have your changes, so they may not match the ones that you printed."
      } else {
        "These sheets have your lists as they're read now, so they may not match the ones that you printed."
      }
    </span>
    <div class="segmented end" role="group" aria-label="Version">
      <button aria-pressed={not main_print.shows_changes} on.click={main_print.show_changes(false)}>
        "As printed"
      </button>
      <button aria-pressed={main_print.shows_changes} on.click={main_print.show_changes(true)}>
        if main_print.is_edited { "With my changes" } else { "As read now" }
      </button>
    </div>
  </div>
}

// This goes with whatever is made from a kept copy.
pub view EarlyCopyWarning(source: Snapshot) {
  if not source.is_early() { return }

  <p class="alert warning early-copy">
    "An earlier version of this page printed these sheets, and may have read your lists differently. Compare the names with your sheets first."
  </p>
}

pub view Overflows(run: Run) {
  for at, overflow in problems.overflows(run) key at {
    <p class="alert danger">"{overflow} Shorten it, or make the slips bigger."</p>
  }
}

// What to choose in the browser's print window.
pub view DialogSettings(run: Run, paper: Paper) {
  chosen = preferences.office_printer

  <ul class="dialog-settings">
    <li>"{paper.label} paper, at 100% scale"</li>
    <li>
      if chosen.passes(run.has_backs()).has(:two_sided) {
        "Two-sided, flipped on the {chosen.flip.name.replace("_", " ")}"
      } else {
        "One-sided"
      }
    </li>
  </ul>
}

// A button for the run's first pass. If it takes two, there's one for the backs of `fronts` too.
pub view PrintButtons(
  run: Run,
  what: Str,
  fronts: Fronts?,
  on.print,
  is_main: Bool = true,
  is_held: Bool = false,
) {
  live is_blocked = not problems.overflows(run).is_empty()
  live takes_two = preferences.office_printer.passes(run.has_backs()).has(:backs)

  <div class="row">
    <button class.primary={is_main} disabled={@is_blocked or is_held} on.click={on.print()}>
      <Icon name={icons.printer}/>
      if @takes_two { "Print {what}: fronts" } else { "Print {what}" }
    </button>
    if @takes_two and not @is_blocked and fronts is some(sent) {
      <BacksButton fronts={sent} what={what} is_main={is_main}/>
    }
  </div>
}

view BacksButton(fronts: Fronts, what: Str, is_main: Bool = true) {
  <EarlyCopyWarning source={fronts.source}/>
  <button class.primary={is_main} on.click={press.print_backs(fronts)}>
    <Icon name={icons.printer}/>"Print {what}: backs"
  </button>
}

// A second pass that may no longer match what's on the screen. All of it goes by the fronts.
pub view WaitingBacks(label: Str, fronts: Fronts, what: Str, reload: Str, children: view()) {
  live planned = run.lay_out(fronts.source)

  sent = @planned else return

  if not preferences.office_printer.passes(sent.has_backs()).has(:backs) { return }

  <section class="card stack" aria-label={label}>
    <hgroup>
      <h2>"For the backs, choose"</h2>
      <p>"Reload {reload}."</p>
    </hgroup>
    <DialogSettings run={sent} paper={fronts.source.job().setup.paper}/>
    <div class="row"><BacksButton fronts={fronts} what={what}/></div>
    children()
  </section>
}

pub view BothSides(run: Run, sheet: NumberedSheet) {
  <Zoomable class="light-table" label="Sheet {sheet.number}">
    <div class="pair both-sides">
      <SheetSide run={run} sheet={sheet} side={:front}/>
      if run.has_backs() {
        <SheetSide run={run} sheet={sheet} side={:back} flip={preferences.office_printer.flip}/>
      }
    </div>
  </Zoomable>
}

// Steps through `count` things, and goes round at the ends.
pub view Pager(noun: Str, at: Int, count: Int, on.turn: Int) {
  <div class="row">
    <span role="status">"{noun} {at + 1} of {count}"</span>
    <button
      class="icon end"
      aria-label="Previous {noun.lower_ascii()}"
      on.click={on.turn((at - 1).floor_mod(count))}
    >
      <Icon name={icons.chevron_left}/>
    </button>
    <button
      class="icon"
      aria-label="Next {noun.lower_ascii()}"
      on.click={on.turn((at + 1) % count)}
    >
      <Icon name={icons.chevron_right}/>
    </button>
  </div>
}
