import test_tabs { BrowserTab, css }

import ./fixtures { open_with, small_job }
import ./job { Setup }

with test_tabs

fn open_slip(front: Str, setup: Setup) -> BrowserTab {
  var job = small_job()
  job.setup = setup
  job.trips[0].front = front
  job.trips[0].back = ""
  tab = open_with(job)
  tab.click("Trips")
  tab
}

test "a rule that's made of dashes stays on its slip" {
  tab = open_slip("—".repeat(60), Setup {})
  slip = tab.bounding_boxes(css(".loose"))[0]
  lines = tab.bounding_boxes(css(".wording text"))
  expect not lines.is_empty() and lines.all(line => line.x + line.width <= slip.x + slip.width)
}
