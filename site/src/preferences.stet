// The settings that belong to this office, and not to any one job.
import storage

import ./printer { Printer }
import ./sizing { Unit }

live saved_unit = storage.slot("unit", Unit.millimeters)
live saved_printer = storage.slot("printer", Printer {})

pub live unit = @saved_unit.value
pub live office_printer = @saved_printer.value

pub fn set_unit(chosen: Unit) { @saved_unit.set(chosen) }

pub fn set_printer(chosen: Printer) { @saved_printer.set(chosen) }
