// What the steps ask and say about the sheets that have been printed.
import ../main_print
import ../snapshot { Snapshot }

pub view PrintQuestion() {
  if not main_print.is_unconfirmed { return }

  latest = main_print.sheets.run else return

  <div class="version row">
    <span>
      "Did your print of {latest.size_in_words()} come out? "
      "Backs, cutting and reprints go by it, in place of the one before."
      if main_print.unanswered_presses > 1 {
        " This is the latest of {main_print.unanswered_presses} presses of Print that have no answer."
      }
    </span>
    // Each press gets new buttons, so that Stet drops the rest of a double-click on the old ones.
    <div class="row end" key={main_print.unanswered_presses}>
      <button on.click={main_print.confirm()}>"Yes, it printed"</button>
      <button on.click={main_print.cancel()}>"No, I canceled it"</button>
    </div>
  </div>
}

pub live what_changed = if main_print.is_edited {
  "You've made changes"
} else {
  "An update has changed how your lists are read"
}

pub view VersionChoice() {
  if not main_print.has_changed { return }

  <div class="version row">
    <span>
      if not main_print.shows_changes {
        "{@what_changed} since you printed. These are the sheets as they were printed."
      } else if main_print.is_edited {
        "These sheets have your changes, so they may not match the ones that you printed."
      } else {
        "These sheets have your lists as they're read now, so they may not match the ones that you printed."
      }
    </span>
    <div class="segmented end" role="group" aria-label="Version">
      <button aria-pressed={not main_print.shows_changes} on.click={main_print.show_changes(false)}>
        "As printed"
      </button>
      <button aria-pressed={main_print.shows_changes} on.click={main_print.show_changes(true)}>
        if main_print.is_edited { "With my changes" } else { "As read now" }
      </button>
    </div>
  </div>
}

// This goes with whatever is made from a kept copy.
pub view EarlyCopyWarning(source: Snapshot) {
  if not source.is_early() { return }

  <p class="alert warning early-copy">
    "An earlier version of this page printed these sheets, and may have read your lists differently. Compare the names with your sheets first."
  </p>
}
