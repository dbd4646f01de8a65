// The form for one trip's details, who's going on it and its wording.
import browser
import icons { Icon }

import ../school { Audience, Trip }
import ../state
import ../wording { Field }
import ./entry { TextBox, TextField }

pub view TripForm(trip: Trip) {
  <section class="card stack">
    <div class="pair">
      <label>
        "Trip name"
        <TextField
          id="trip-title"
          text={trip.title}
          on.enter={state.update_trip(Trip { ..trip, title: value })}
        />
      </label>
      <label>
        "Date"
        <TextField text={trip.date} on.enter={state.update_trip(Trip { ..trip, date: value })}/>
      </label>
      <label>
        "Cost"
        <TextField text={trip.cost} on.enter={state.update_trip(Trip { ..trip, cost: value })}/>
      </label>
      <label>
        "Return by"
        <TextField
          text={trip.deadline}
          on.enter={state.update_trip(Trip { ..trip, deadline: value })}
        />
      </label>
    </div>
    <WhoGoes trip={trip}/>
    <WordingField
      id="front-wording"
      side="front"
      text={trip.front}
      on.reword={state.update_trip(Trip { ..trip, front: value })}
    />
    <WordingField
      id="back-wording"
      side="back"
      text={trip.back}
      on.reword={state.update_trip(Trip { ..trip, back: value })}
    />
    <small class="muted">
      "Start a line with # for a heading. Write [ ] for a box to tick, and ___ for a line to fill in. "
      "If every trip's back is empty, the slips are one-sided."
    </small>
    <button class="ghost danger remove" on.click={state.remove_trip(trip.id)}>
      <Icon name={icons.trash_2}/>"Remove this trip"
    </button>
  </section>
}

view WhoGoes(trip: Trip) {
  <fieldset class="choices">
    <legend>"Classes that are going"</legend>
    if state.job.classes.is_empty() { <span class="muted">"Add some classes first."</span> }
    for class in state.job.classes {
      <label>
        <input
          type="checkbox"
          checked={trip.class_ids.has(class.id)}
          on.change={state.update_trip(trip.with_class(class.id, checked))}
        />
        {class.label()}
      </label>
    }
  </fieldset>
  <div class="pair">
    <label>
      "Who in those classes"
      <select value={trip.audience} on.change={state.update_trip(Trip { ..trip, audience: value })}>
        for audience in Audience.all { <option value={audience.name}>{audience.label}</option> }
      </select>
    </label>
    if trip.audience is not :everyone {
      <label>
        "Group"
        <TextField
          placeholder="choir"
          text={trip.group}
          on.enter={state.update_trip(Trip { ..trip, group: value })}
        />
      </label>
    }
  </div>
}

// Each of the buttons puts a field where the caret was last.
view WordingField(id: HtmlName, side: Str, text: Str, on.reword: Text) {
  fn insert(field: Field) {
    box = document.element("textarea#{id}").as<HTMLTextAreaElement>() else return
    before = String.slice(text, 0, box.selection_end)
    start = "{before}{field.placeholder()}"
    on.reword("{start}{text[before.size..]}")
    Window.focus(id)
    Window.place_caret(id, start)
  }

  <div class="wording-field">
    <label>
      "Wording on the {side}"
      <TextBox id={id} text={text} on.enter={on.reword(value)}/>
    </label>
    <div class="fields">
      for field in Field.all {
        <button
          class="small"
          aria-label="Insert {field.label} on the {side}"
          on.click={insert(field)}
        >
          {field.placeholder()}
        </button>
      }
    </div>
  </div>
}
