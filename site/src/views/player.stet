// The animated cut, with its caption and its buttons.
import icons { Icon }

import ../instructions
import ../playback { Mode, Playback }
import ../run { Run }
import ./mat { Mat }

pub view Player(run: Run, edit playback: Playback, play_mode: Mode = :playing) {
  live all = instructions.for_run(run)
  live at = @playback.place_in(@all)
  live current = @all[@at]

  task animate {
    run while @playback.mode is not :paused

    var last_frame = await Window.next_frame()
    loop {
      now = await Window.next_frame()

      // A hidden tab gets no frames, so the gap is limited.
      @playback.advance(@all, min(now - last_frame, 250.0) / 1000.0)
      last_frame = now
    }
  }

  fn step_to(index: Size) {
    @playback = Playback { index, progress: 0.0, mode: :stepping }
  }

  <figure class="player">
    <Mat run={run} instruction={@current} progress={min(@playback.progress, 1.0)}/>
    <figcaption>
      <div class="caption" aria-live={if @playback.is_playing() { "off" } else { "polite" }}>
        <small>"Step {@at + 1} of {@all.size}"</small>
        <strong>{@current.title(run)}</strong>
        <span>{@current.hint(run)}</span>
      </div>
      <div class="controls">
        <button
          class="icon"
          aria-label="Previous step"
          disabled={@at == 0}
          on.click={step_to(@at - 1)}
        >
          <Icon name={icons.chevron_left}/>
        </button>
        <button class="play" on.click={@playback.toggle(@all, play_mode)}>
          if @playback.is_playing() {
            <Icon name={icons.pause}/>"Pause"
          } else {
            <Icon name={icons.play}/>"Play"
          }
        </button>
        <button
          class="icon"
          aria-label="Next step"
          disabled={@at == @all.size - 1}
          on.click={step_to(@at + 1)}
        >
          <Icon name={icons.chevron_right}/>
        </button>
      </div>
    </figcaption>
  </figure>
}
