// How far the animation has got through a run's instructions.
import ./instructions { Instruction }

// `stepping` plays to the end of one instruction, and `looping` starts over after the last.
pub type Mode = paused | stepping | playing | looping

// `progress` goes on past 1 for a while, which is a pause to take in the result.
pub data Playback { index: Size = 0, progress: F64 = 1.0, mode: Mode = :paused }

const rest = 0.35

// The job may have been changed in another tab, so `index` can be past the end.
pub fn Playback.place_in(self, all: [Instruction]) -> Size { min(@index, all.size - 1) }

pub fn Playback.is_playing(self) -> Bool { @mode is :playing | :looping }

pub fn Playback.advance(edit self, all: [Instruction], seconds: F64) {
  @index = @place_in(all)
  @progress += seconds / (if all[@index].move is :split { 5.0 } else { 1.4 })
  if @progress < 1.0 + rest { return }
  if @mode is :looping or (@mode is :playing and @index < all.size - 1) {
    @index = (@index + 1) % all.size
    @progress = 0.0
  } else {
    @mode = :paused
  }
}

// Pauses, or else goes on in the given mode, from the start if it has reached the end.
pub fn Playback.toggle(edit self, all: [Instruction], mode: Mode) {
  if @is_playing() {
    @mode = :paused
  } else if @place_in(all) == all.size - 1 and @progress >= 1.0 {
    self = Playback { progress: 0.0, mode }
  } else {
    @mode = mode
  }
}
