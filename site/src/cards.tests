import ./names
import ./school { Class }

fn roster(id: Int, list: Str) -> Roster {
  Roster { class: Class { id, list }, children: names.listed(list) }
}

test "a class that isn't going anywhere gets no divider" {
  rosters = [roster(7, "Ann\nBen"), roster(8, "Cy"), roster(9, "Di")]
  trips = [Trip { id: 1, class_ids: [9, 7] }, Trip { id: 2, class_ids: [7] }]
  expect in_order(rosters, trips) == [
    :divider(0), :slip(0, 0, 0), :slip(0, 0, 1), :slip(0, 1, 0), :slip(0, 1, 1),
    :divider(2), :slip(2, 0, 0),
  ]
}

test "a trip can be for a group, or for all but a group" {
  rosters = [roster(7, "Ann\nBen #choir\nCy #chess"), roster(8, "Di #choir")]
  concert = Trip { id: 1, class_ids: [7], audience: :only_group, group: " #Choir" }
  park = Trip { ..concert, id: 2, audience: :except_group }
  expect in_order(rosters, [concert, park])
    == [:divider(0), :slip(0, 0, 1), :slip(0, 1, 0), :slip(0, 2, 1)]
}

expect in_order([], []).is_empty()
