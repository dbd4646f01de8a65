// Decides the order in which pages go to the printer, so that they come out ready to cut.
import json { Json }

import ./face { Side }
import ./paper { Flip }

// - `is_manual` says that the backs are printed in a second pass, after the paper is reloaded.
// - `stacks_backward` says that with the fronts up, the last sheet to be printed is on top.
// - `refeeds_backward` says that the second pass starts with the last sheet of the first.
pub data Printer {
  flip: Flip = :long_edge,
  is_manual: Bool = false,
  stacks_backward: Bool = false,
  refeeds_backward: Bool = false,
}

pub Printer is Json

pub type Pass = one_sided | two_sided | fronts | backs

pub data Page { sheet_number: Int, side: Side }

pub fn Printer.passes(self, has_backs: Bool) -> List<Pass> {
  // Backs are printed only if there are any, and never by a printer that can't turn paper over.
  claim if not has_backs { result == [:one_sided] }
  claim if has_backs and @is_manual { result == [:fronts, :backs] }
  claim if has_backs and not @is_manual { result == [:two_sided] }

  if not has_backs { return [:one_sided] }
  if @is_manual { [:fronts, :backs] } else { [:two_sided] }
}

pub fn Printer.pages(self, sheets: [Int], pass: Pass) -> List<Page> {
  claim result.size == (if pass is :two_sided { 2 * sheets.size } else { sheets.size })

  last_pass = reversed_if(@stacks_backward, sheets)
  match pass {
    :one_sided => sides(last_pass, :front)
    :fronts => sides(reversed_if(@refeeds_backward, last_pass), :front)
    :backs => sides(last_pass, :back)
    :two_sided => List.filled_by(2 * sheets.size, at => Page {
      sheet_number: last_pass[at / 2],
      side: if at % 2 == 0 { :front } else { :back },
    })
  }
}

// The settings for the backs of fronts that were sent by `earlier`, which she may have corrected
// since. It's too late to reorder those fronts, so `stacks_backward` gives way.
pub fn Printer.after_fronts(self, earlier: Printer) -> Printer {
  claim result == Printer { ..self, stacks_backward: result.stacks_backward }
  claim if earlier == self { result == self }

  were_reversed = earlier.stacks_backward != earlier.refeeds_backward
  Printer { ..self, stacks_backward: were_reversed != @refeeds_backward }
}

fn sides(sheets: [Int], side: Side) -> List<Page> {
  sheets.map(sheet_number => Page { sheet_number, side })
}

fn reversed_if(is_reversed: Bool, sheets: [Int]) -> List<Int> {
  if is_reversed { sheets.reversed() } else { sheets }
}

// However the printer works, the sheet that ends up `depth` from the top is the one that was asked
// for there, and both of its sides are its own.
pub proof fn comes_out_in_order(printer: Printer, sheets: [Int], depth: Size) {
  require depth < sheets.size

  spec turn = if printer.stacks_backward { sheets.size - 1 - depth } else { depth }
  spec first_turn = if printer.refeeds_backward { sheets.size - 1 - turn } else { turn }
  spec front = Page { sheet_number: sheets[depth], side: :front }
  spec back = Page { sheet_number: sheets[depth], side: :back }
  claim printer.pages(sheets, :one_sided)[turn] == front
  claim printer.pages(sheets, :two_sided)[2 * turn] == front
  claim printer.pages(sheets, :two_sided)[2 * turn + 1] == back
  claim printer.pages(sheets, :fronts)[first_turn] == front
  claim printer.pages(sheets, :backs)[turn] == back
}

// Whatever the settings were for the fronts, each sheet that's reloaded is sent its own back.
pub proof fn backs_follow_fronts(earlier: Printer, printer: Printer, sheets: [Int], turn: Size) {
  require turn < sheets.size

  spec first_turn = if printer.refeeds_backward { sheets.size - 1 - turn } else { turn }
  spec fed = earlier.pages(sheets, :fronts)[first_turn]
  claim printer.after_fronts(earlier).pages(sheets, :backs)[turn] == Page { ..fed, side: :back }
}
