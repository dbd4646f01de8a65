// The slips of a print, each with what decides whether it's still right.
import json { Json }

import ./snapshot { Snapshot }
import ./wording { Details }

// Whose slip it is, and for which trip.
pub data Owner { class_id: Int, trip_id: Int, child: Text }

// Slips that are equal can stand in for each other, wherever and however they were printed.
pub data Slip { owner: Owner, class_name: Text, front: Text, back: Text }

// One piece of paper, by its top-up's number and its position among that print's cards. The main
// print has no number.
pub data PieceId { top_up: Int? = none, position: Size }

pub PieceId is Json

// A trip's name is only for lists, since it's not on the slip unless the wording puts it there.
pub data Piece { key id: PieceId, slip: Slip, trip_name: Text }

pub fn pieces_of(source: Snapshot) -> List<Piece> {
  (job, reading) = (source.job(), source.as_read())
  var pieces = List<Piece>()
  for position, card in reading.cards {
    :slip(class, child, trip) = card else continue
    details = Details {
      child: reading.children[class][child],
      class: job.classes[class],
      trip: job.trips[trip],
    }

    pieces.push(Piece {
      id: PieceId { top_up: reading.top_up, position },
      slip: slip_for(details),
      trip_name: details.trip.label(),
    })
  }

  pieces
}

pub fn Piece.label(self) -> Text { "{@slip.owner.child}, {@slip.class_name}, {@trip_name}" }

pub fn PieceId.origin(self) -> Text {
  if @top_up is some(number) { "top-up {number}" } else { "the main print" }
}

fn slip_for(details: Details) -> Slip {
  Slip {
    owner: Owner {
      class_id: details.class.id,
      trip_id: details.trip.id,
      child: details.child.name(),
    },
    class_name: details.class.label(),
    front: wording.plain_words(details.trip.front, details),
    back: wording.plain_words(details.trip.back, details),
  }
}
