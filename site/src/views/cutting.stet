// The step that shows how to cut the printed sheets and stack the pieces.
import ../instructions
import ../main_print
import ../playback { Playback }
import ../run { Run }
import ../state
import ./notices { EarlyCopyWarning, PrintQuestion, VersionChoice }
import ./parts { NothingToPrint }
import ./player { Player }

// This outlasts the view, so that she keeps her place while she reprints a sheet.
var playback = Playback {}

task start_over_with_new_sheets {
  restart on main_print.source, main_print.times_printed

  @playback = Playback {}
}

pub view CuttingStep() {
  <PrintQuestion/>
  <VersionChoice/>
  <EarlyCopyWarning source={main_print.desk}/>
  if main_print.desk_run is some(run) {
    <Guide run={run} playback={edit @playback}/>
  } else {
    <NothingToPrint/>
  }
}

pub view Guide(run: Run, edit playback: Playback) {
  live all = instructions.for_run(run)
  live current = @playback.place_in(@all)

  // The piles are fixed once they're printed, but the cutter's limit may have been lowered since.
  limit = state.job.setup.cutter_limit

  if run.piles.any(pile => pile.sheets.size > limit) {
    <p class="alert warning thick-piles">
      "Cut at most {limit.with_noun("sheet", "sheets")} at a time, since the printed piles are thicker than your cutter now takes. "
      "After each cut, put the pieces back together in the same order."
    </p>
  }
  <div class="step side-by-stage">
    <div class="preview stage"><Player run={run} playback={edit @playback}/></div>
    <ol class="instructions" aria-label="Instructions">
      for index, instruction in @all key index {
        <li
          class.starts-pile={instruction.move is :count_off | :split}
          class.done={index < @current}
        >
          <button
            class="plain"
            aria-current={index == @current}
            on.click={@playback = Playback { index, progress: 0.0, mode: :stepping }}
          >
            {instruction.title(run)}
          </button>
        </li>
      }
    </ol>
  </div>
}
