// What's written on each side of a card. Lengths are in millimeters.
import ./cards { Card }
import ./paper { millimeters }
import ./run { Run }
import ./typeset { Line }
import ./wording { Details, Paragraph }

pub const padding = 4.5
const footer_height = 3.5

pub type Side = front | back

// The part of a card that its wording may fill.
pub data Body { top: F64, width: F64, height: F64 }

// The height of the colored band that has a divider's class on it.
pub fn band_height(run: Run) -> F64 { min(millimeters(run.grid.slip.height) * 0.4, 40.0) }

pub fn body(run: Run, card: Card) -> Body {
  top = padding + (if card is :divider(_) { band_height(run) } else { 0.0 })
  Body {
    top,
    width: millimeters(run.grid.slip.width) - 2.0 * padding,
    height: millimeters(run.grid.slip.height) - top - padding - footer_height,
  }
}

pub fn lines(run: Run, card: Card, side: Side) -> List<Line> {
  room = body(run, card)
  typeset.lay_out(paragraphs(run, card, side), room.width, room.height)
}

pub fn fits(run: Run, card: Card, side: Side) -> Bool {
  room = body(run, card)
  typeset.fits(paragraphs(run, card, side), room.width, room.height)
}

// Says whose card it is. It's at the foot of both sides, whatever the wording says.
pub fn owner(run: Run, card: Card) -> Text {
  roster = run.rosters[card.class_at()]
  match card {
    :divider(_) => "{roster.class.label()} divider"
    :slip(_, child, _) => "{roster.children[child].name()}, {roster.class.label()}"
  }
}

// Each class has a hue, and this step keeps neighbors far apart however many there are.
pub fn class_hue(class: Size) -> Int { (208 + class % 360 * 139) % 360 }

fn paragraphs(run: Run, card: Card, side: Side) -> List<Paragraph> {
  roster = run.rosters[card.class_at()]
  match card {
    :divider(class) => if side is :front { contents(run, class) } else { [] }
    :slip(_, child, at) => {
      trip = run.trips[at]
      details = Details { child: roster.children[child], class: roster.class, trip }
      wording.merge(if side is :front { trip.front } else { trip.back }, details)
    }
  }
}

// A divider tells the teacher what's in the bundle, trip by trip if there's room for that.
fn contents(run: Run, class: Size) -> List<Paragraph> {
  roster = run.rosters[class]
  var by_trip = List<Text>(), total = 0
  bundle = run.cards.filter(card => card.class_at() == class)
  for at, trip in run.trips {
    count = bundle.count(card => card is :slip(_, _, its_trip) and its_trip == at)
    if count > 0 { by_trip.push("{count} × {trip.label()}") }
    total += count
  }

  teacher = if roster.class.teacher.is_blank() { "" } else { " for {roster.class.teacher}" }
  slips = total.with_noun("slip", "slips")
  var full = by_trip.map(line => Paragraph { tokens: wording.bold_words(line) })
  full.insert(0, heading("{slips}{teacher}"))
  room = body(run, :divider(class))
  if typeset.fits(full, room.width, room.height) { return full }
  if typeset.fits(full[..1], room.width, room.height) { full[..1] } else { [heading(slips)] }
}

fn heading(text: Str) -> Paragraph {
  Paragraph { is_heading: true, tokens: wording.bold_words(text) }
}
