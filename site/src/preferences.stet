// The settings that belong to this office, and not to any one job.
import storage

import ./sizing { Unit }

live saved_unit = storage.slot("unit", Unit.millimeters)

pub live unit = @saved_unit.value

pub fn set_unit(chosen: Unit) { @saved_unit.set(chosen) }
