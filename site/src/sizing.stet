// Helps to choose a slip's size, in the units that the secretary thinks in.
import json { Json }

import ./job { Setup, SlipLength }

// `length` is the unit's own, and `step` is the least that a length in it can be changed by.
pub table Unit | label: Str | length: Int | step: Int {
  millimeters  | "mm"       | 1_000       | 100
  inches       | "in"       | 25_400      | 254
}

pub Unit is Json

// The usual ways to divide a sheet, as the slips along its short side and along its long side.
pub const divisions: List<(Int, Int)> = [(1, 2), (1, 3), (2, 2), (2, 3), (2, 4), (2, 5)]

pub fn Unit.measure(self, length: Int) -> F64 {
  F64((length + @step / 2) / @step) / F64(@length / @step)
}

pub fn Unit.to_length(self, amount: F64) -> Int? { (amount * F64(@length)).round().to_int() }

// Gives the setup the largest slips that divide its sheet in this way, unless they'd be too small.
pub fn divided(setup: Setup, division: (Int, Int), unit: Unit) -> Setup? {
  (columns, rows) = if setup.is_landscape { (division.1, division.0) } else { division }
  slip_width = try share(setup.sheet().width - 2 * setup.margin, columns, unit)
  slip_height = try share(setup.sheet().height - 2 * setup.margin, rows, unit)
  Setup { ..setup, slip_width, slip_height }
}

fn share(length: Int, parts: Int, unit: Unit) -> SlipLength? {
  SlipLength.of(length / parts / unit.step * unit.step)
}
