import test_tabs { css }

import ./fixtures { open_with, small_job }

test "a sheet has the merged wording of every other card" with test_tabs {
  tab = open_with(small_job())
  tab.click("Print")
  expect tab.texts(css(`[aria-label="Sheet 1, front"] .wording text`)) == [
    "6 slips for Mr Bell",
    "3 × Zoo",
    "3 × Pool",
    "Cy Adams to Pool",
    "Bea Moss to Pool",
    "Ann Young to Pool",
  ]
}
