import test_tabs { BrowserTab, css, open_tab }
import ../helpers/browsing { open_tour, save_elsewhere }
import ../helpers/small_tours { small_tour }

with test_tabs

fn gong_spot(tab: BrowserTab) -> Text? { tab.attribute(css("[aria-label=Gong]"), "transform") }

// Holds the gong three meters to the left, which is as far as the bells are to its right.
fn pull_gong(tab: BrowserTab) {
  stage = tab.bounding_box(css(".stage"))
  gong = tab.bounding_box(css("[aria-label=Gong] .handle"))
  three_meters = tab.bounding_box(css("[aria-label=Bells] .handle")).x - gong.x
  (x, y) = (gong.x + gong.width / 2.0 - stage.x, gong.y + gong.height / 2.0 - stage.y)
  tab.point_at(css(".stage"), x, y)
  tab.pointer_down()
  tab.point_at(css(".stage"), x - three_meters, y)
}

test "a dragged instrument follows the pointer, and its move is one step to undo" {
  tab = open_tour(small_tour())
  pull_gong(tab)
  expect tab.count(css(".neighbors")) == 2 and tab.is_disabled("Undo")
  tab.pointer_up()
  expect gong_spot(tab) == "translate(400 200)"
  tab.click("Undo")
  expect gong_spot(tab) == "translate(700 200)" and tab.is_disabled("Undo")
  tab.click("Redo")
  tab.reload()
  expect gong_spot(tab) == "translate(400 200)"
}

test "Escape puts a dragged instrument back" {
  tab = open_tour(small_tour())
  pull_gong(tab)
  tab.press("escape")
  tab.pointer_up()
  expect gong_spot(tab) == "translate(700 200)" and tab.is_disabled("Undo")
}

test "the arrow keys move an instrument, and the passages are shared again" {
  tab = open_tour(small_tour())
  tab.press_in(css("[aria-label=Gong]"), "shift+right")
  expect tab.texts(css(".uncovered .block")) == ["Drum"]
  tab.press("shift+right")
  expect gong_spot(tab) == "translate(800 200)"
  expect tab.texts(css(".uncovered .block")) == ["Gong"]
}

test "each hall has its own plan" {
  tab = open_tab("/")
  expect tab.texts(css(".uncovered .block")) == ["Triangle", "Tubular bells", "Tom-toms"]
  tab.type("Tonight’s hall", "Playhouse")
  expect tab.texts(css(".uncovered .block")) == ["Triangle", "Tubular bells"]
}

test "two tabs build on each other's changes, and neither can undo the other's" {
  first = open_tour(small_tour())
  second = open_tab("/")
  first.press_in(css("[aria-label=Gong]"), "left")
  second.press_in(css("[aria-label=Gong]"), "down")
  expect gong_spot(first) == "translate(690 210)" and first.is_disabled("Undo")
}

test "a move doesn't erase what another tab has saved, if the news of that is late" {
  tab = open_tour(small_tour())
  var newer = small_tour()
  newer.title = "Second thoughts"
  save_elsewhere(tab, newer, is_heard: false)
  tab.press_in(css("[aria-label=Gong]"), "left")
  tab.reload()
  expect tab.texts(css("h1")) == ["Second thoughts"] and gong_spot(tab) == "translate(690 200)"
}
