import ./fixtures { planned, small_job }
import ./job { Job, Setup }

fn divider_words(job: Job) -> Text {
  marks = lines(planned(job), :divider(0), :front).flat_map(line => line.marks)
  spans = marks.flat_map(mark => if mark is :phrase(_, found) { found } else { [] })
  spans.map(span => span.text).join(" ")
}

test "a small divider leaves out a teacher's name that it has no room for" {
  var job = small_job()
  job.setup = Setup { slip_width: 38_100, slip_height: 38_100 }
  job.classes[0].teacher = "Mrs Okonkwo-Williams and Mr Bell"
  expect divider_words(job) == "6 slips"
}

test "a divider always fits, and says how many slips it has" (wider: u16, taller: u16, words: u8) {
  var job = small_job()
  job.setup = Setup { slip_width: 38_100 + Int(wider), slip_height: 38_100 + Int(taller) }
  job.classes[0].teacher = "Wolfgang ".repeat(words)
  expect fits(planned(job), :divider(0), :front) and divider_words(job).starts_with("6 slips")
}
