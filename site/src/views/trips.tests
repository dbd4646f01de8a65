import test_tabs { BrowserTab, css }

import ../browsing { open_at, totals }
import ../fixtures { small_job }

with test_tabs

fn previewed(tab: BrowserTab) -> List<Text> { tab.texts(css(".preview .wording text")) }

test "the preview merges what's typed, for each child in turn" {
  tab = open_at("Trips", small_job())
  tab.type("Trip name", "Farm")
  tab.type("Date", "3 May")
  tab.type("Cost", "£4")
  tab.type("Return by", "Friday")
  tab.type("Wording on the back", `{date}, {cost}, {return by}, {class}`)
  expect previewed(tab) == ["Cy Adams to Farm", "3 May, £4, Friday, Oak"]
  tab.click("Previous slip")
  expect tab.is_visible("Slip 5 of 5")
  expect previewed(tab) == ["Eli Shaw to Farm", "3 May, £4, Friday, Elm"]
}

test "fields are inserted at the caret" {
  tab = open_at("Trips", small_job())
  tab.type("Wording on the front", "Café !")
  tab.press("left")
  tab.click("Insert class on the front")
  tab.click("Insert trip on the front")
  expect tab.value("Wording on the front") == `Café {class}{trip}!`
}

test "classes and groups decide who gets a slip" {
  var job = small_job()
  job.classes[1].list += " #swim"
  tab = open_at("Trips", job)
  tab.click("Edit Pool")
  tab.click("Elm")
  expect tab.texts(css(".picker small")) == ["5 slips", "5 slips"]
  tab.type("Who in those classes", "Only a group")
  tab.type("Group", "Swim")
  expect tab.texts(css(".picker small")) == ["5 slips", "1 slip"]
  expect previewed(tab)[0] == "Dev Rao to Pool"
  tab.type("Who in those classes", "All but a group")
  expect tab.texts(css(".picker small")) == ["5 slips", "4 slips"]
  tab.click("Oak")
  expect previewed(tab)[0] == "Eli Shaw to Pool"
}

test "a new trip is for every class, and a removed one can be brought back" {
  tab = open_at("Trips", small_job())
  tab.click("Add a trip")
  expect totals(tab) == "13 slips, 2 dividers, 4 sheets, 2 piles"
  tab.click("Edit Pool")
  tab.click("Remove this trip")
  expect totals(tab) == "10 slips, 2 dividers, 3 sheets, 2 piles"
  tab.click("Undo")
  expect tab.texts(css(".picker strong")) == ["Zoo", "Pool", "Unnamed trip"]
}

test "a trip that's moved up comes first for each child" {
  tab = open_at("Trips", small_job())
  tab.press_in("Move Pool", "space")
  tab.press("up")
  tab.press("space")
  tab.click("Edit Pool")
  expect previewed(tab)[0] == "Cy Adams to Pool"
  expect tab.texts(css(".preview .place"))[0] == "No. 2 · sheet 2 · A1"
}
