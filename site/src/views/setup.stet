// The step where the paper, the slip's size and the cutter are described.
import widgets/toasts
import ../job { Margin, Setup, SlipLength }
import ../paper { Paper }
import ../preferences
import ../run { Run }
import ../sizing { Unit }
import ../state
import ./entry { NumberField, renewal }
import ./parts { Overflows }
import ./sheet { SheetSide }

pub view SetupStep() {
  setup = state.job.setup

  <div class="step two-up">
    <div class="stack">
      <PaperFields setup={setup}/>
      <SlipFields setup={setup}/>
      <section class="card stack">
        <h2>"Cutter"</h2>
        <LimitField setup={setup}/>
        <label>
          <input
            type="checkbox"
            checked={setup.has_class_piles}
            on.change={state.set_setup(Setup { ..setup, has_class_piles: checked })}
          />
          "A pile for each class"
        </label>
        <small class="muted">
          "No sheet has two classes, which may take more paper. A class that's too thick for the cutter gets more than one pile."
        </small>
      </section>
    </div>
    <section class="stack preview" aria-label="Preview">
      if setup.grid() is some(grid) {
        <p role="status">
          <strong>"{grid.per_sheet()} to a sheet"</strong>
          ", {grid.columns} across and {grid.rows} down"
        </p>
      } else {
        <p class="alert danger" role="alert">
          "A slip of this size doesn't fit inside the margins."
        </p>
      }
      if state.planned is some(run) { <Piles run={run}/> }
    </section>
  </div>
}

view PaperFields(setup: Setup) {
  fn set_margin(length: Int) {
    margin = Margin.of(length) else return refuse("A margin", 0, job.widest_margin)
    state.set_setup(Setup { ..setup, margin })
  }

  <section class="card stack">
    <h2>"Paper"</h2>
    <div class="pair">
      <label>
        "Paper size"
        <select value={setup.paper} on.change={state.set_setup(Setup { ..setup, paper: value })}>
          for size in Paper.all { <option value={size.name}>{size.label}</option> }
        </select>
      </label>
      <LengthField label="Least margin" length={setup.margin} on.enter={set_margin(value)}/>
    </div>
    <div class="row">
      <label>
        <input
          type="checkbox"
          checked={setup.is_landscape}
          on.change={state.set_setup(Setup { ..setup, is_landscape: checked })}
        />
        "Landscape"
      </label>
      <div class="segmented end" role="group" aria-label="Units">
        for unit in Unit.all {
          <button aria-pressed={unit == preferences.unit} on.click={preferences.set_unit(unit)}>
            {unit.label}
          </button>
        }
      </div>
    </div>
  </section>
}

view SlipFields(setup: Setup) {
  fn resize(width: Int, height: Int) {
    (some(slip_width), some(slip_height)) = (SlipLength.of(width), SlipLength.of(height))
      else return refuse("A slip's side", job.shortest_slip, job.longest_slip)

    state.set_setup(Setup { ..setup, slip_width, slip_height })
  }

  <section class="card stack">
    <h2>"Slip size"</h2>
    <div class="divisions">
      for at, division in sizing.divisions key at {
        resized = sizing.divided(setup, division, preferences.unit) else continue
        grid = resized.grid() else continue
        is_current =
          setup.grid() is some(now) and now.columns == grid.columns and now.rows == grid.rows
        <button class="plain" aria-pressed={is_current} on.click={state.set_setup(resized)}>
          <span class="diagram" class.landscape={setup.is_landscape} style.--columns={grid.columns}>
            for _cell in 0..grid.per_sheet() { <span></span> }
          </span>
          "{grid.per_sheet()} up"
        </button>
      }
    </div>
    <div class="pair">
      <LengthField
        label="Width"
        length={setup.slip_width}
        on.enter={resize(value, setup.slip_height)}
      />
      <LengthField
        label="Height"
        length={setup.slip_height}
        on.enter={resize(setup.slip_width, value)}
      />
    </div>
  </section>
}

view LimitField(setup: Setup) {
  live field = renewal()

  <label>
    "Sheets that it cuts at once"
    <NumberField
      field={@field}
      inputmode="numeric"
      value={setup.cutter_limit}
      on.change={
        @field.renew_soon()
        state.set_setup(Setup { ..setup, cutter_limit: value })
      }
    />
  </label>
}

view LengthField(label: Str, length: Int, on.enter: Int) {
  live field = renewal()

  unit = preferences.unit

  <label>
    "{label} ({unit.label})"
    <NumberField
      field={@field}
      inputmode="decimal"
      value={unit.measure(length)}
      on.change={
        @field.renew_soon()
        if unit.to_length(value) is some(entered) { on.enter(entered) }
      }
    />
  </label>
}

fn refuse(what: Str, least: Int, most: Int) {
  unit = preferences.unit
  toasts.show(
    "{what} has to be from {unit.measure(least)} to {unit.measure(most)} {unit.label}.",
    kind: :warning,
  )
}

view Piles(run: Run) {
  <Overflows run={run}/>
  <ul class="piles" aria-label="Piles">
    for at, pile in run.piles key at {
      <li class="badge">
        "Pile {run.pile_title(at)}: {pile.sheets.size.with_noun("sheet", "sheets")}"
      </li>
    }
  </ul>
  if run.sheets().first() is some(sheet) { <SheetSide run={run} sheet={sheet} side={:front}/> }
}
