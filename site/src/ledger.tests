// These follow the paper itself through edits, losses, top-ups and cancellations.
import json

import ./fixtures { concert_job }
import ./job { Job }
import ./school { Trip }

// There are few of everything, so that children often share a name and edits often cancel out.
table Name | text: Str {
  ada      | "Ada Lee"
  ben      | "Ben Cole"
}

type Room = Int where 0 <= it <= 1
data Pupil { name: Name, room: Room, sings: Bool }

type Pupils = List<Pupil> where it.size <= 5

type Deed =
  | join(Pupil)
  | leave(u8)
  | reprice
  | rename(Room)
  | reorder
  | lose(u8)
  | find(u8)
  | take_back(u8)
  | undo
  | send(comes_out: Bool)
  | answer

// What the model knows of a slip is just what she could read on it.
data Paper { id: PieceId, words: Text, is_lost: Bool = false }

type School {
  pupils: List<Pupil>,
  class_names: List<Text> = ["Oak", "Elm"],
  cost: Text = "£3",
  is_reversed: Bool = false,
}

fn School.job(self) -> Job {
  var job = concert_job()
  for room, name in @class_names {
    pupils = @pupils.filter(pupil => pupil.room == room)
    job.classes[room].name = name
    job.classes[room].list =
      pupils.map(it => "{it.name.text}{if it.sings { " #choir" } else { "" }}").join("\n")
  }

  job.trips[1] = Trip { ..job.trips[1], cost: @cost }
  if @is_reversed { job.classes.reverse() }
  job
}

fn School.due(self) -> List<Text> {
  var due = List<Text>()
  for pupil in @pupils {
    start = "{@class_names[pupil.room]}: {pupil.name.text} to"
    due.push("{start} Zoo for £5")
    if pupil.sings { due.push("{start} Concert for {@cost}") }
  }

  due.sorted()
}

fn words(piece: Piece) -> Text { "{piece.slip.class_name}: {piece.slip.front}" }

fn paper_of(source: Snapshot) -> List<Paper> {
  slips.pieces_of(source).map(piece => Paper { id: piece.id, words: words(piece) })
}

// `paper` is all that's out. `unanswered` has what it would go back to without the latest top-up.
type World {
  school: School,
  main: List<Piece>,
  ledger: Ledger = Ledger {},
  paper: List<Paper>,
  in_hand: List<Paper> = [],
  sent: Int = 0,
  unanswered: Sending? = none,
}

data Sending { comes_out: Bool, replaced: List<Paper> }

fn World.needed(self) -> Needs {
  @ledger.needs(@main, slips.pieces_of(snapshot.of(@school.job())))
}

fn pick<T: Copy + Owned>(items: [T], choice: u8) -> T? {
  if items.is_empty() { none } else { items[Int(choice) % items.size] }
}

fn World.mark(edit self, id: PieceId, is_lost: Bool) {
  @ledger.tick(id, is_lost)
  for edit paper in @paper {
    if paper.id == id { paper.is_lost = is_lost }
  }
}

fn World.take_back(edit self, ids: [PieceId]) {
  @ledger.take_back(ids)
  @in_hand = @paper.filter(paper => ids.has(paper.id))
  @paper.retain(paper => not ids.has(paper.id))
}

fn World.send(edit self, comes_out: Bool) {
  needed = @needed()
  if needed.to_print.is_empty() { return }
  source = @ledger.offer(snapshot.of(@school.job()), needed)
  lost = needed.lost.map(piece => piece.id)
  expect @ledger.send(TopUp { source, lost, first_pass: none }) == (@unanswered is none)
  if @unanswered is not none { return }
  @sent += 1
  expect paper_of(source).all(paper => paper.id.top_up == @sent)
  @unanswered = Sending { comes_out, replaced: @paper.filter(paper => paper.is_lost) }
  @paper = @paper.filter(paper => not paper.is_lost) + paper_of(source)
}

fn World.answer(edit self) {
  sending = @unanswered.take() else return
  if sending.comes_out { return @ledger.confirm() }
  @ledger.cancel()
  number = @sent
  @paper = @paper.filter(paper => paper.id.top_up != number) + sending.replaced
  @in_hand.retain(paper => paper.id.top_up != number)
  @sent -= 1
}

fn World.do(edit self, deed: Deed) {
  match deed {
    :join(pupil) => @school.pupils.push(pupil)
    :leave(choice) => if not @school.pupils.is_empty() {
      _ = @school.pupils.remove(Int(choice) % @school.pupils.size)
    }
    :reprice => @school.cost = if @school.cost == "£3" { "£4" } else { "£3" }
    :rename(room) => {
      edit name = @school.class_names[room]
      name = if name.ends_with("s") { name[..3] } else { "{name}s" }
    }
    :reorder => @school.is_reversed = not @school.is_reversed
    :lose(choice) => if pick(@needed().kept, choice) is some(piece) { @mark(piece.id, true) }
    :find(choice) => if pick(@needed().lost, choice) is some(piece) { @mark(piece.id, false) }
    :take_back(choice) => if pick(@needed().wrong, choice) is some(piece) { @take_back([piece.id]) }
    :undo => {
      @ledger.undo_take_back(@in_hand.map(paper => paper.id))
      @paper.append(replace(edit @in_hand, []))
    }
    :send(comes_out) => @send(comes_out)
    :answer => @answer()
  }

  // The page drops a tick once its slip is wrong.
  for piece in @needed().wrong { @mark(piece.id, false) }
}

// Crosses each due slip off against the paper, as she would by hand.
fn World.expect_lists(self) {
  var missing = @school.due(), spare = List<Text>(), lost = List<Text>()
  for paper in @paper {
    if paper.is_lost { lost.push(paper.words) }
    if missing.find(paper.words) is some(at) {
      _ = missing.remove(at)
    } else {
      spare.push(paper.words)
    }
  }

  needed = @needed()
  expect needed.to_print.map(words).sorted() == (missing + lost).sorted()
  expect needed.wrong.map(words).sorted() == spare.sorted()
}

test "after any edits, top-ups and cancellations, doing what's listed leaves each child's slips" (
  pupils: Pupils,
  deeds: List<Deed>,
) {
  set_time_limit(120s)
  school = School { pupils: [Pupil { name: :ada, room: 0, sings: true }] + pupils }
  printed = snapshot.of(school.job())
  var world = World { school, main: slips.pieces_of(printed), paper: paper_of(printed) }
  for deed in deeds {
    world.do(deed)
    world.expect_lists()
  }

  world.ledger = json.decode_saved<Ledger>(json.encode(world.ledger))
  for deed in [Deed.answer, :send(true), :answer] { world.do(deed) }
  world.take_back(world.needed().wrong.map(piece => piece.id))
  expect world.paper.map(paper => paper.words).sorted() == world.school.due()
  expect world.paper.all(paper => not paper.is_lost)
  expect world.needed().to_print.is_empty() and world.needed().wrong.is_empty()
}

test "what she said of a canceled top-up's slips isn't held against the next one's" {
  school = School { pupils: [Pupil { name: :ada, room: 0, sings: true }] }
  printed = snapshot.of(school.job())
  var world = World { school, main: slips.pieces_of(printed), paper: paper_of(printed) }
  ben = Pupil { name: :ben, room: 1, sings: true }
  for deed in [Deed.join(ben), :send(false), :lose(0), :reprice, :take_back(0)] { world.do(deed) }
  expect world.ledger.ticks.size == 1 and world.ledger.taken_back.size == 1
  world.do(:answer)
  expect world.ledger == Ledger {}
}
