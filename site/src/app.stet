// The page's frame, with a tab for each step of the work.
import icons { Icon }
import widgets/dialog
import widgets/tabs
import widgets/toasts

import ./press
import ./state
import ./top_ups
import ./views/classes { ClassesStep }
import ./views/cutting { CuttingStep }
import ./views/printing { PrintStep }
import ./views/printout { Printout }
import ./views/reprint { ReprintStep }
import ./views/setup { SetupStep }
import ./views/top_up { TopUpStep }
import ./views/trips { TripsStep }
import ./views/welcome { Welcome }

table Step | label: Str {
  welcome  | "Start"
  classes  | "Classes"
  trips    | "Trips"
  setup    | "Paper and cutter"
  print    | "Print"
  cutting  | "Cut and stack"
  reprint  | "Reprint"
  top_up   | "Top up"
}

var step = Step.welcome

fn go_to(next: Step) {
  @step = next
  Window.scroll("html", 0, 0)
}

// An edit has ended once she leaves its step, or its field.
task settle_ticks {
  restart on @step

  top_ups.drop_wrong_ticks()
}

view Page() {
  <div class="app" on.pointerdown={press.put_away()} on.keydown={press.put_away()}>
    <header class="masthead">
      <h1><Icon name={icons.scissors}/>"Cut and Stack Slips"</h1>
      <Totals/>
    </header>
    <tabs.Tabs
      id="steps"
      aria-label="Steps"
      items={Step.all}
      selected={@step}
      on.select={@step = value}
    >
      view label(shown) { {shown.label} }
    </tabs.Tabs>
    <main on.change={top_ups.drop_wrong_ticks()}>
      <tabs.Panel id="steps">
        match @step {
          :welcome => <Welcome on.begin={go_to(:classes)}/>
          :classes => <ClassesStep/>
          :trips => <TripsStep/>
          :setup => <SetupStep/>
          :print => <PrintStep on.top_up={go_to(:top_up)}/>
          :cutting => <CuttingStep/>
          :reprint => <ReprintStep/>
          :top_up => <TopUpStep/>
        }
      </tabs.Panel>
      if @step is not :welcome and Step.all.get(Int(@step) + 1) is some(next) {
        <button class="onward" on.click={go_to(next)}>
          "Next: {next.label}"<Icon name={icons.arrow_right}/>
        </button>
      }
    </main>
    <toasts.ToastList/>
    <dialog.ConfirmDialog/>
  </div>
  <Printout/>
}

view Totals() {
  run = state.planned else return

  <ul class="totals" aria-label="Totals">
    <li>{run.slip_count().with_noun("slip", "slips")}</li>
    <li>{(run.cards.size - run.slip_count()).with_noun("divider", "dividers")}</li>
    <li>{run.sheet_count().with_noun("sheet", "sheets")}</li>
    <li>{run.piles.size.with_noun("pile", "piles")}</li>
  </ul>
}
