// The rules for presses and answers, without a page. answers.tests follows them on one.
import ./fixtures { zoo_job }
import ./fronts { Batch }
import ./job { Job }
import ./slips { PieceId }

// Each version of the job gives another copy.
fn copy_of(version: Int) -> Snapshot { snapshot.of(Job { ..zoo_job(), next_id: 10 + version }) }

fn print_of(version: Int) -> Print { Print { source: copy_of(version) } }

fn reprint_of(version: Int) -> Fronts {
  Batch { numbers: [2], printer: Printer { is_manual: true } }.of(copy_of(version))
}

// What the page keeps, and what its buttons do with that.
type Kept { current: Print = Print {}, replaced: List<Replaced> = [] }

fn Kept.press(edit self, version: Int) {
  add_press(edit @replaced, @current, print_of(version))
  @current = print_of(version)
}

fn Kept.cancel(edit self) {
  if cancel_press(edit @replaced, @current) is some(before) { @current = before }
}

test "a first print is asked about only if it ends a reprint" {
  reprint = each(none, some(reprint_of(1)))
  var kept = Kept { current: Print { reprint } }
  kept.press(1)
  expect unanswered_presses(kept.replaced) == if reprint is none { 0 } else { 1 }
  kept.cancel()
  expect kept.current == if reprint is none { print_of(1) } else { Print { reprint } }
}

test "canceling brings back the reprint that was ended, or else leaves one of any other sheets" {
  (ended, canceled, since, left) = each(
    (some(1), 2, 3, some(1)),
    (none, 2, 1, some(1)),
    (none, 2, 3, some(3)),
    (none, 2, 2, none),
    (none, 1, 1, some(1)),
  )

  before = Print { ..print_of(1), first_pass: Printer {}, reprint: ended.map(reprint_of) }
  var kept = Kept { current: before }
  kept.press(canceled)
  kept.current.reprint = reprint_of(since)
  kept.cancel()
  expect kept.current == Print { ..before, reprint: left.map(reprint_of) }
}

test "just the ten latest prints can be gone back to, and repeats don't use them up" {
  var kept = Kept { current: print_of(0) }
  for version in 1..=11 {
    for _ in 0..3 { kept.press(version) }
  }

  expect unanswered_presses(kept.replaced) == 30
  for _ in 0..40 { kept.cancel() }
  expect kept.current == print_of(1)
}

type Version = Int where 1 <= it <= 3
type Deed = press(Version) | tick(u8) | confirm | cancel

// There are too few of them to reach the limit of ten prints.
type Deeds = List<Deed> where it.size <= 10

test "each answer is about the latest press that has none, as if every press kept a copy" (
  deeds: Deeds,
) {
  var kept = Kept { current: print_of(1) }, copies = List<Print>()
  for deed in deeds {
    match deed {
      :press(version) => {
        if not copies.is_empty() or kept.current != print_of(version) { copies.push(kept.current) }
        kept.press(version)
      }
      :tick(position) => kept.current.ledger.tick(PieceId { position }, true)
      :confirm => {
        kept.replaced.clear()
        copies.clear()
      }
      :cancel => {
        before = copies.pop() else continue
        canceled = copy kept.current
        kept.cancel()

        // A press that only repeated its print has nothing to bring back, so her ticks stay.
        was_repeat = before == Print { source: canceled.source }
        expect kept.current == if was_repeat { canceled } else { before }
      }
    }

    expect unanswered_presses(kept.replaced) == copies.size
  }
}
