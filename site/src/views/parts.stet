// Small pieces that several steps share.
import icons { Icon }
import extra/zoomable { Zoomable }

import ../face
import ../preferences
import ../problems
import ../run { NumberedSheet, Run }
import ../state
import ./sheet { SheetSide }

pub view Swatch(class_at: Size) {
  <span class="swatch" style.--hue={face.class_hue(class_at)}></span>
}

pub view NothingToPrint() {
  <p class="empty">
    if state.job.setup.grid() is none {
      "The slip is too big for the paper. Make it smaller under Paper and cutter."
    } else {
      "There are no slips yet. Add a class list, and a trip that the class is going on."
    }
  </p>
}

pub view Overflows(run: Run) {
  for at, overflow in problems.overflows(run) key at {
    <p class="alert danger">"{overflow} Shorten it, or make the slips bigger."</p>
  }
}

pub view BothSides(run: Run, sheet: NumberedSheet) {
  <Zoomable class="light-table" label="Sheet {sheet.number}">
    <div class="pair both-sides">
      <SheetSide run={run} sheet={sheet} side={:front}/>
      if run.has_backs() {
        <SheetSide run={run} sheet={sheet} side={:back} flip={preferences.office_printer.flip}/>
      }
    </div>
  </Zoomable>
}

// Steps through `count` things, and goes round at the ends.
pub view Pager(noun: Str, at: Int, count: Int, on.turn: Int) {
  <div class="row">
    <span role="status">"{noun} {at + 1} of {count}"</span>
    <button
      class="icon end"
      aria-label="Previous {noun.lower_ascii()}"
      on.click={on.turn((at - 1).floor_mod(count))}
    >
      <Icon name={icons.chevron_left}/>
    </button>
    <button
      class="icon"
      aria-label="Next {noun.lower_ascii()}"
      on.click={on.turn((at + 1) % count)}
    >
      <Icon name={icons.chevron_right}/>
    </button>
  </div>
}
