// The first screen, which shows the idea by cutting the current job.
import widgets/dialog

import ../main_print
import ../playback { Playback }
import ../run
import ../sample
import ../state
import ./player { Player }

pub view Welcome(on.begin) {
  var playback = Playback {
    mode: if Window.matches_media("(prefers-reduced-motion: reduce)") { :paused } else { :looping },
  }

  live shown = state.planned else run.plan(sample.sample_job())
  live is_sample = state.job == sample.sample_job()

  fn start_afresh() {
    state.clear()
    main_print.forget()
    on.begin()
  }

  action ask_to_clear() {
    skip if running

    detail = "Every class and trip will be removed from this browser. This can't be undone."
    if await dialog.confirm(
      "Clear everything?",
      detail: detail,
      accept: "Clear",
      is_destructive: true,
    ) {
      start_afresh()
    }
  }

  <div class="step side-by-stage welcome">
    <section class="stack">
      <h2>"Print the slips. Cut the pile. " <em>"They're already sorted."</em></h2>
      <p>
        "Paste your class lists and describe the trips. Each child's permission slip is placed "
        "down through the pile, so the cut stacks go together into classroom bundles, in name "
        "order and with a divider on each."
      </p>
      <div class="row">
        if @is_sample {
          <button class="primary" on.click={start_afresh()}>"Start with my own lists"</button>
          <button on.click={on.begin()}>"Try the sample school"</button>
        } else {
          <button class="primary" on.click={on.begin()}>"Go to my classes"</button>
          <button on.click={ask_to_clear()}>"Clear everything…"</button>
        }
      </div>
      <small class="muted">
        "Children's names are kept in this browser, and are never sent anywhere."
      </small>
    </section>
    if @shown is some(planned) {
      <Player run={planned} playback={edit @playback} play_mode={:looping}/>
    }
  </div>
}
