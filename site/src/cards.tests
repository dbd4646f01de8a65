import ./job { Job }
import ./lists
import ./pupils { Club, Pupil }
import ./school { Audience, Class }

fn roster(id: Int, list: Str) -> Roster {
  Roster { class: Class { id, list }, children: lists.listed(list) }
}

test "a class that isn't going anywhere gets no divider" {
  rosters = [roster(7, "Ann\nBen"), roster(8, "Cy"), roster(9, "Di")]
  trips = [Trip { id: 1, class_ids: [9, 7] }, Trip { id: 2, class_ids: [7] }]
  expect in_order(rosters, trips) == [
    :divider(0), :slip(0, 0, 0), :slip(0, 0, 1), :slip(0, 1, 0), :slip(0, 1, 1),
    :divider(2), :slip(2, 0, 0),
  ]
}

test "a trip can be for a group, or for all but a group" {
  rosters = [roster(7, "Ann\nBen #choir\nCy #chess"), roster(8, "Di #choir")]
  concert = Trip { id: 1, class_ids: [7], audience: :only_group, group: " #Choir" }
  park = Trip { ..concert, id: 2, audience: :except_group }
  expect in_order(rosters, [concert, park])
    == [:divider(0), :slip(0, 0, 1), :slip(0, 1, 0), :slip(0, 2, 1)]
}

expect in_order([], []).is_empty()

type Room = oak | elm | fir
data Outing { rooms: List<Room>, audience: Audience, club: Club }

test "typed lists and trips give the slips that a plain reading of them does" (
  pupils: List<(Room, Pupil)>,
  outings: List<Outing>,
) {
  var job = Job {}, expected = List<Text>()
  for outing in outings {
    class_ids = outing.rooms.map(room => 9 - Int(room))
    job.trips.push(Trip {
      id: job.new_id(),
      class_ids,
      audience: outing.audience,
      group: "#{outing.club.text} ",
    })
  }

  for room in Room.all {
    members = pupils.filter(((its_room, _)) => its_room == room).map(((_, pupil)) => pupil)
    lines = members.map(
      it => "{it.family.text}, {it.given.text} {it.clubs.map(club => "#{club.text}").join(" ")}"
    )
    job.classes.push(Class { id: 9 - Int(room), name: room.name, list: lines.join("\n") })
    for pupil in members.sorted_by(it => (Int(it.family), Int(it.given))) {
      for at, outing in outings {
        is_member = pupil.clubs.any(club => club.group == outing.club.group)
        is_left_out = outing.audience == (if is_member { :except_group } else { :only_group })
        if is_left_out or not outing.rooms.has(room) { continue }
        expected.push("{room.name}: {pupil.given.text} {pupil.family.text}, trip {at}")
      }
    }
  }

  rosters = job.rosters()
  var found = List<Text>()
  for card in in_order(rosters, job.trips) {
    :slip(class, child, trip) = card else continue
    found.push("{rosters[class].class.name}: {rosters[class].children[child].name()}, trip {trip}")
  }

  expect found == expected
}
