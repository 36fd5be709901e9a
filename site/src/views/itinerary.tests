import test_tabs { BrowserTab, css, open_tab, wait }
import ../helpers/browsing { open_tour, save_elsewhere, settled_rows, shown_rows, verdict }
import ../helpers/edits { kept, shifted }
import ../helpers/long_tours { long_tour }
import ../helpers/small_tours {
  learned_tour, tour_with_new_woodblock, tour_with_two_new_woodblocks,
}
import ../rules/tour { Tour }

with test_tabs

fn open_itinerary(tour: Tour) -> BrowserTab {
  tab = open_tour(tour)
  tab.click("Tour")
  tab
}

test "without learned parts, each hall has its passages covered and how its search ended" {
  tab = open_tab("/")
  tab.click("Tour")
  expect settled_rows(tab) == [
    "Corn Exchange Tonight | 24 of 27 | Complete",
    "Playhouse | 25 of 27 | Complete",
    "Cathedral | 23 of 27 | Complete",
  ]
}

test "with learned parts a row has its changes, and a duplicate alters only its own hall's" {
  tab = open_itinerary(learned_tour())
  expect tab.texts(css(".itinerary th"))
    == ["Hall", "Covered", "Search", "Changes", "Covered afresh"]
  expect settled_rows(tab) == [
    "Home Tonight | 3 of 3 | Complete | 0 | 3",
    "Wide | 3 of 3 | Complete | 1 | 3",
    "Middle | 2 of 3 | Complete | 1 | 2",
  ]

  tab.click(css(".itinerary button", text: "Middle"))
  expect tab.is_visible("2 of 3 passages covered") and tab.count(css(".change")) == 1
  tab.click("Would a duplicate instrument help?")
  wait(1s)
  tab.click("Add another Woodblock")
  expect settled_rows(tab) == [
    "Home | 3 of 3 | Complete | 0 | 3",
    "Wide | 3 of 3 | Complete | 1 | 3",
    "Middle Tonight | 3 of 3 | Complete | 0 | 3",
  ]
}

test "a click anywhere on a row chooses its hall" {
  tab = open_itinerary(learned_tour())
  _ = settled_rows(tab)
  tab.resize(1280, 1500)
  tab.point_at(css(".itinerary tbody tr:nth-child(2)"), 900, 10)
  tab.pointer_down()
  tab.pointer_up()
  expect tab.is_visible("Woodblock, bar 4: from Ana to Ben")
}

test "a row shows what the learned parts cost" {
  expect settled_rows(open_itinerary(tour_with_new_woodblock()))[0]
    == "Home Tonight | 2 of 3 | Complete | 0 | 3"
  expect settled_rows(open_itinerary(tour_with_two_new_woodblocks()))[0]
    == "Home Tonight | 1 of 3 | Complete | 0 | 2"
}

test "a row never keeps figures from before an edit, and the other rows don't wait for it" {
  tab = open_itinerary(learned_tour())
  before = settled_rows(tab)
  tab.press_in(css(".instrument[aria-label=Woodblock]"), "shift+right")
  expect shown_rows(tab)[0] != before[0] and shown_rows(tab)[1..] == before[1..]
  expect settled_rows(tab)[0] == "Home Tonight | 2 of 3 | Complete | 1 | 2"
}

test "on a long piece, a row that's cut short has the figures that the page then shows" {
  set_time_limit(120s)
  var tour = kept(long_tour(0, 400))
  tour.add_hall()
  tour = shifted(tour, :wider)
  tour.tonight = 0
  tab = open_itinerary(tour)
  expect settled_rows(tab)[1] == "Hall 2 | 122 of 180 | Cut short | 10 | 124"
  tab.click(css(".itinerary button", text: "Hall 2"))
  expect verdict(tab)
    == ["122 of 180 passages covered", "This is the best found before the search was cut short."]
  expect tab.count(css(".change")) == 10
  tab.click("Forget the learned parts")
  expect tab.is_visible("124 of 180 passages covered")
}

test "a row chooses nothing if another tab has removed its hall, and the news is late" {
  tab = open_itinerary(learned_tour())
  var newer = learned_tour()
  newer.tonight = each(1, 2)
  hall = copy newer.hall().name
  newer.remove_hall()
  save_elsewhere(tab, newer, is_heard: false)
  tab.click(css(".itinerary button", text: hall))
  left = settled_rows(tab)
  expect left.size == 2 and left[0].starts_with("Home Tonight")
}
