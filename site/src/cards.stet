// Lists the slips and the dividers, in the order that the finished stack should have them.
import json { Json }

import ./school { Roster, Trip }

// The numbers are positions in the lists of classes, of that class's children and of trips.
pub type Card = divider(class: Size) | slip(class: Size, child: Size, trip: Size)

pub Card is Json

pub fn Card.class_at(self) -> Size {
  match self {
    :divider(class) | :slip(class, _, _) => class
  }
}

pub fn in_order(rosters: [Roster], trips: [Trip]) -> List<Card> {
  // Every card that's due is there, and no other is.
  claim every card: Card { result.has(card) == is_due(card, rosters, trips) }

  // They come in order. No card comes before itself, so none is there twice.
  claim is_ordered(result)

  var cards = List<Card>()
  for class, roster in rosters {
    invariant every card: Card {
      cards.has(card) == (card.class_at() < class and is_due(card, rosters, trips))
    }

    slips = class_slips(class, roster, trips)
    if slips.is_empty() { continue }
    cards.push(:divider(class))
    cards.append(slips)
  }

  cards
}

fn class_slips(class: Size, roster: Roster, trips: [Trip]) -> List<Card> {
  claim is_ordered(result)
  claim every card: Card { result.has(card) == is_slip_of(card, class, roster, trips) }

  var slips = List<Card>()
  for child in 0..roster.children.size {
    for trip in 0..trips.size {
      invariant has_slips_before(slips, :slip(class, child, trip), roster, trips)

      if trips[trip].applies_to(roster.class, roster.children[child]) {
        slips.push(:slip(class, child, trip))
      }
    }
  }

  slips
}

// A child is due a slip for each trip that applies, and a class that has any is due a divider.
spec fn is_due(card: Card, rosters: [Roster], trips: [Trip]) -> Bool {
  roster = rosters.get(card.class_at()) else return false
  match card {
    :slip(class, _, _) => is_slip_of(card, class, roster, trips)
    :divider(class) => any slip: Card { is_slip_of(slip, class, roster, trips) }
  }
}

spec fn is_slip_of(card: Card, class: Size, roster: Roster, trips: [Trip]) -> Bool {
  :slip(its_class, child, trip) = card else return false
  its_class == class
    and child < roster.children.size
    and trip < trips.size
    and trips[trip].applies_to(roster.class, roster.children[child])
}

spec fn is_ordered(cards: [Card]) -> Bool {
  every later in 0..cards.size {
    every earlier in 0..later { comes_before(cards[earlier], cards[later]) }
  }
}

// Cards go by class, with the divider first, and then by child and by trip.
spec fn comes_before(first: Card, second: Card) -> Bool {
  if first.class_at() != second.class_at() { return first.class_at() < second.class_at() }
  :slip(_, second_child, second_trip) = second else return false
  :slip(_, first_child, first_trip) = first else return true
  first_child < second_child or (first_child == second_child and first_trip < second_trip)
}

// Whether these are just the slips of a class that come before `next`, in order.
spec fn has_slips_before(slips: [Card], next: Card, roster: Roster, trips: [Trip]) -> Bool {
  is_ordered(slips) and slips.all(card => comes_before(card, next)) and every card: Card {
    slips.has(card)
      == (is_slip_of(card, next.class_at(), roster, trips) and comes_before(card, next))
  }
}
