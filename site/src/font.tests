import test_tabs { css }
import unicode

import ./browsing { change_to, open_at }
import ./fixtures { small_job }
import ./job { Job, Setup }

with test_tabs

fn slip_job(front: Str, setup: Setup) -> Job {
  var job = small_job()
  job.setup = setup
  job.trips[0].front = front
  job.trips[0].back = ""
  job
}

test "a rule that's made of dashes stays on its slip" {
  tab = open_at("Trips", slip_job("—".repeat(60), Setup {}))
  slip = tab.bounding_boxes(css(".loose"))[0]
  lines = tab.bounding_boxes(css(".wording text"))
  expect not lines.is_empty() and lines.all(line => line.x + line.width <= slip.x + slip.width)
}

test "no letter or punctuation mark is drawn wider than it was measured" {
  set_time_limit(120s)

  // These are the Latin, Greek and Cyrillic letters, and the usual punctuation.
  ranges = [
    (0x21, 0x7f), (0xa1, 0x250), (0x391, 0x3cf), (0x400, 0x460), (0x1e00, 0x1efa), (0x2010, 0x2031),
  ]
  codes = ranges.flat_map(((first, end)) => List.filled_by(end - first, at => first + at))
  chars = codes
    .filter_map(code => Char.of(code))
    .filter(char => unicode.is_printable(char) and char != '_')
  is_bold = each(false, true)
  setup = Setup { paper: :a3, slip_width: 280_000, slip_height: 400_000 }
  tab = open_at("Trips", slip_job("", setup))
  var too_wide = List<Text>()
  for some_chars in chars.chunks(80) {
    words = some_chars.map(char => "{char}".repeat(30))
    front = words.map(word => if is_bold { "# {word}" } else { "{word}" }).join("\n")
    change_to(tab, slip_job(front, setup))
    size = (tab.attribute(css(".wording text:first-child"), "font-size") else "").to_float()
      else panic("a line has a size")
    pixels_to_em = size * tab.bounding_boxes(css(".loose"))[0].width / 280.0
    lines = tab.bounding_boxes(css(".wording text"))
    expect lines.size == words.size

    // A box takes in what overhangs its last letter, and is rounded to pixels.
    for at, word in words {
      if lines[at].width / pixels_to_em > width(word, is_bold) + 1.0 {
        too_wide.push("{some_chars[at]}")
      }
    }
  }

  expect too_wide == []
}
