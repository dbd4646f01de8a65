// What the page says about lines that may cost a child their slip.
import test_tabs { BrowserTab, css }

import ./fixtures { open_with, printed_pages, small_job }
import ./job { Job }
import ./school { Trip }

with test_tabs

fn print_warnings(tab: BrowserTab) -> List<Text> {
  tab.click("Print")
  tab.texts(css(".alert.warning"))
}

// Oak alone, with one trip, which is for the choir.
fn choir_job(list: Str) -> Job {
  var job = small_job()
  job.classes.truncate(1)
  job.classes[0].list = list
  job.trips = [Trip { ..job.trips[0], audience: :only_group, group: "choir" }]
  job
}

const unused = "No trip goes by these groups, so check their spelling: "

test "groups that no trip goes by are listed, but only while some trip goes by a group" {
  band = "Di Moss #band\nEd Park #band\nFay Tan #band\nGus Orr #band"
  tab = open_with(choir_job("Ada Lee #choir\nBen Cole #chior\nCy Dunn #choir.\n{band}"))
  expect print_warnings(tab)
    == ["{unused}#chior (Ben Cole, Oak), #choir. (Cy Dunn, Oak), #band (4 children)."]
  tab.click("Print 1 sheet")
  expect printed_pages(tab) == ["Oak Ada", "Oak Ada"]
  tab.click("Trips")
  tab.type("Who in those classes", "Every child")
  expect print_warnings(tab).is_empty()
}
