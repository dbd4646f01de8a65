// Sheets whose fronts have been sent to the printer. Backs are made only from these.
import format
import json { Json }

import ./printer { Printer }
import ./snapshot { Snapshot }

// Which sheets were sent, and the printer's settings at the time.
pub data Batch { numbers: List<Int>, printer: Printer }

// A batch with the copy that its sheets are from.
pub data Fronts { source: Snapshot, sent: format.Flat<Batch> }

pub Batch is Json
pub Fronts is Json { source as "job" }

pub fn Batch.of(take self, take source: Snapshot) -> Fronts {
  Fronts { source, sent: format.Flat(self) }
}

pub fn Fronts.numbers(self) -> [Int] { @sent.value.numbers }

pub fn Fronts.printer(self) -> Printer { @sent.value.printer }

// Just some of the sheets.
pub fn Fronts.only(self, numbers: [Int]) -> Fronts {
  Batch { numbers, printer: @printer() }.of(@source)
}
