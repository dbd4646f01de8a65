import ./fixtures { planned, small_job }

test "a sound job has no problems" {
  run = planned(small_job())
  expect overflows(run).is_empty() and warnings(run).is_empty()
}

test "wording may be too long for every slip, or for just one child's" {
  var job = small_job()
  job.trips[1].back = "Sign here.\n".repeat(40)
  job.classes[1].list += "\n{"Wolfgang ".repeat(400)}"
  expect overflows(planned(job)) == [
    "The front of Zoo is too long for 1 slip.",
    "The back of Zoo is too long for 1 slip.",
    "The back of Pool is too long for 3 slips.",
  ]
}

test "likely mistakes are pointed out" {
  var job = small_job()
  job.classes[0].list += "\nmoss, bea\nJo Wu; Al Fox"
  job.trips[0] = Trip {
    ..job.trips[0],
    class_ids: [1],
    back: `{nmae} {cost}`,
    audience: :except_group,
    group: "band",
  }

  job.trips[1].class_ids = []
  expect warnings(planned(job)) == [
    "Oak has “Jo Wu; Al Fox” as one child. Give each a line.",
    "Oak lists bea moss more than once.",
    "Nobody in Elm gets a slip.",
    "Zoo leaves nobody out, since no child is marked #band.",
    `Zoo has {nmae} in its wording, which isn't a field.`,
    `Zoo uses {cost}, which hasn't been filled in.`,
    "Nobody is going on Pool.",
  ]
}

test "a comma or a semicolon in a note isn't taken for a second child" {
  var job = small_job()
  job.classes[0].list += "\nMia (asthma, nuts; eggs) Cole"
  expect warnings(planned(job)).is_empty()
}
