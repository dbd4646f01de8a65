// The step where trips are listed, beside the form and the slips of the one that's chosen.
import icons { Icon }
import extra/sortable { Sortable }

import ../run { Run }
import ../state
import ./card { LooseCard }
import ./parts { Overflows, Pager }
import ./trip_form { TripForm }

pub view TripsStep() {
  var chosen_id = 0
  live trips = state.job.trips
  live rosters = state.job.rosters()
  live chosen = @trips.first_where(trip => trip.id == @chosen_id) else @trips.first()

  fn add_trip() {
    @chosen_id = state.add_trip()
    Window.focus("trip-title")
  }

  <div class="step three-up">
    <section class="stack">
      <hgroup>
        <h2>"Trips"</h2>
        <p>"A child who's going on several gets their slips together, in this order."</p>
      </hgroup>
      <Sortable
        class="picker"
        items={@trips}
        id={trip => trip.id}
        name={trip => trip.label()}
        label="Trip order"
        on.move={state.move_trip(value)}
      >
        view row(trip) {
          <button
            class="plain"
            aria-label="Edit {trip.label()}"
            aria-pressed={@chosen?.id == trip.id}
            on.click={@chosen_id = trip.id}
          >
            <strong>{trip.label()}</strong>
            <small>
              {@rosters.sum(roster => roster.count_on(trip)).with_noun("slip", "slips")}
            </small>
          </button>
        }
      </Sortable>
      <button on.click={add_trip()}><Icon name={icons.plus}/>"Add a trip"</button>
    </section>
    if @chosen is some(trip) {
      <TripForm key={trip.id} trip={trip}/>
      if state.planned is some(run) {
        <SlipPreview key={trip.id} run={run} trip_id={trip.id}/>
      }
    } else {
      <p class="empty">
        "There are no trips yet. Add one, and it comes with wording to start from."
      </p>
    }
  </div>
}

view SlipPreview(run: Run, trip_id: Int) {
  var shown = 0
  live spots = run.spots()
    .filter(spot => run.cards[spot.position] is :slip(_, _, trip) and run.trips[trip].id == trip_id)

  if @spots.is_empty() { return }

  at = min(@shown, @spots.size - 1)

  <section class="stack preview" aria-label="Preview">
    <Overflows run={run}/>
    <Pager noun="Slip" at={at} count={@spots.size} on.turn={@shown = value}/>
    <LooseCard run={run} spot={@spots[at]} side={:front}/>
    if run.has_backs() { <LooseCard run={run} spot={@spots[at]} side={:back}/> }
  </section>
}
