import test_tabs { BrowserTab, css, wait }
import ../helpers/browsing { open_tour, save_elsewhere }
import ../helpers/long_tours { long_tour }
import ../helpers/outcomes { helps_by }
import ../helpers/problems { as_tour, busy }
import ../helpers/small_tours { learned_tour, passage_on, small_tour, tour_of }
import ../rules/floor { Spot }
import ../rules/hall { Placement }
import ../rules/score { Passage }
import ../rules/sharing { solve }
import ../rules/tempo { TempoMap }
import ../rules/tour { Tour }

with test_tabs

const question = "Would a duplicate instrument help?"

fn ask(tab: BrowserTab) {
  tab.click(question)
  wait(1s)
}

test "a duplicate that's offered does what was promised" {
  tab = open_tour(small_tour())
  ask(tab)
  expect tab.texts(css(".offer span")) == [
    "Another Bells beside Drum covers 1 more passage.",
    "Another Drum beside Bells covers 1 more passage.",
  ]
  expect tab.is_visible("No help where tried: Gong.")
  tab.click("Add another Drum")
  expect tab.is_visible("Every passage is covered") and tab.count(css("[aria-label='Drum 2']")) == 1
}

// The first drum is in the corner, so the free spot nearest it is beside the second.
test "an offer says which of two like instruments to stand beside" {
  var tour = small_tour()
  tour.hall().placements.insert(0, Placement { instrument: "Drum", spot: Spot { x: 100, y: 100 } })
  tab = open_tour(tour)
  ask(tab)
  expect tab.texts(css(".offer span"))[0] == "Another Bells beside Drum 2 covers 1 more passage."
}

test "no duplicate makes up for too few hands" {
  var tour = small_tour()
  var bells = copy tour.passages[3]
  bells.last_bar = 6
  tour.save_passage(bells)
  tab = open_tour(tour)
  ask(tab)
  expect tab.is_visible("No single duplicate was found to help.")
}

test "an instrument that's in use on a full platform has no room for a duplicate to be tried" {
  passages = [passage_on("Snare drum", 1, 4, pin: 0), passage_on("Snare drum", 2, 3)]
  var tour = tour_of(["Ana", "Ben"], 300, [("Snare drum", 150, 150)], passages)
  tour.hall().depth = 300
  tab = open_tour(tour)
  expect tab.texts(css(".moment button")) == ["Snare drum, bars 2–3"]
  expect tab.texts(css(".reasons .player-1"))
    == ["Ben can’t use it while someone else is playing it."]
  ask(tab)
  expect tab.texts(css(".trials > *"))
    == ["No single duplicate was found to help.", "No room to try: Snare drum."]
}

test "advice is withdrawn when the platform changes, even partway through the trials" {
  tab = open_tour(small_tour())
  tab.click(question)
  wait(each(2ms, 1s))
  tab.press_in(css("[aria-label=Gong]"), "left")
  wait(1s)
  expect tab.count(css(".offer")) == 0 and tab.is_enabled(question)
}

test "an offer isn't taken if another tab has changed the piece, and the news is late" {
  tab = open_tour(small_tour())
  ask(tab)
  var newer = small_tour()
  newer.add_player()
  save_elsewhere(tab, newer, is_heard: false)
  tab.click("Add another Drum")
  expect tab.is_visible("Every passage is covered") and tab.count(css(".instrument")) == 4
}

type LateEdit = title | other_hall | passage | pin | tempo | pace | move | tonight

test "after any edit in another tab, an offer is taken just if it's still about the same night" {
  set_time_limit(120s)
  tab = open_tour(small_tour())
  ask(tab)
  var newer = small_tour()
  late = each(LateEdit.all)
  match late {
    :title => newer.title = "Second thoughts"
    :other_hall => newer.halls.push(copy newer.hall())
    :passage => newer.delete_passage(5)
    :pin => newer.pin(5, 0)
    :tempo => newer.tempo = TempoMap.steady(4, 20)
    :pace => newer.limits.pace = 500
    :move => newer.hall().move(3, 300, 400)
    :tonight => newer.add_hall()
  }

  save_elsewhere(tab, newer, is_heard: false)
  tab.click("Add another Drum")
  expect tab.count(css("[aria-label='Drum 2']")) == if late is :title | :other_hall { 1 } else { 0 }
}

test "a duplicate that helps on a piece of a hundred bars is offered" {
  set_time_limit(120s)
  tab = open_tour(long_tour(0, 100))
  ask(tab)
  expect tab.is_visible("Add another Temple blocks")
}

// The search is cut short here, so a duplicate can change its answer without being played.
test "whichever offer is taken, some part plays the duplicate" {
  set_time_limit(120s)
  tab = open_tour(long_tour(929, 40))
  tab.click("Running parts")
  ask(tab)
  offered = tab.texts(css(".offer b"))
  expect offered == ["Cymbal", "Clash cymbals", "Temple blocks"]
  name = offered[each(0..offered.size)]
  tab.click("Add another {name}")
  expect tab.texts(css(".workbench .part strong")).has("{name} 2")
}

// Ana and Ben are both pinned to the one triangle for bars 1 and 2.
fn two_pins_on_a_triangle(others: [Passage]) -> Tour {
  pinned = [0, 1].map(player => passage_on("Triangle", 1, 2, :triangle_beater, 1, player))
  tour_of(["Ana", "Ben"], 1400, [("Triangle", 200, 300), ("Xylophone", 800, 300)], pinned + others)
}

test "a duplicate that saves a pin is offered, though it covers no more in all" {
  tab = open_tour(two_pins_on_a_triangle([passage_on("Xylophone", 1, 2, :hard_mallets)]))
  ask(tab)
  expect tab.texts(css(".offer span"))
    == ["Another Triangle beside Triangle keeps 1 more pin, and covers no more passages in all."]
  tab.click("Add another Triangle")
  expect tab.texts(css(".uncovered .block")) == ["Xylophone"]
  for player in 0..2 {
    expect tab.texts(css(".lane.player-{player} .block")) == ["Triangle"]
  }
}

expect describe(Gain { pins: 2, passages: -3 })
  == "keeps 2 more pins, but covers 3 fewer passages in all"

test "an offer that saves a pin also says how many more or fewer passages are covered" {
  (bars, figures) = each(
    (0, "keeps 1 more pin, and covers 1 more passage in all"),
    (2, "keeps 1 more pin, but covers 1 fewer passage in all"),
  )

  others = List.filled_by(bars, i => passage_on("Xylophone", i + 1, i + 1, :hard_mallets))
  tab = open_tour(two_pins_on_a_triangle(others))
  ask(tab)
  expect tab.texts(css(".offer span")) == ["Another Triangle beside Triangle {figures}."]
}

// Ana has no time to walk to the woodblock, twice from the snare drum and once from the cowbell.
fn woodblock_between_two(last_pin: Size?) -> Tour {
  tour_of(
    ["Ana"],
    1400,
    [("Snare drum", 200, 300), ("Woodblock", 700, 300), ("Cowbell", 1200, 300)],
    [1, 3].map(bar => passage_on("Snare drum", bar, bar))
      + [2, 4].map(bar => passage_on("Woodblock", bar, bar))
      + [
        passage_on("Cowbell", 12, 12, pin: last_pin),
        passage_on("Woodblock", 13, 13, pin: last_pin),
      ],
  )
}

test "an offer names the spot that covers most, and not the last that helps" {
  tab = open_tour(woodblock_between_two(none))
  ask(tab)
  expect tab.texts(css(".offer span")) == [
    "Another Snare drum beside Woodblock covers 2 more passages.",
    "Another Woodblock beside Snare drum covers 2 more passages.",
    "Another Cowbell beside Woodblock covers 1 more passage.",
  ]
}

test "one pin counts for more than two passages, in an offer's spot and in the order" {
  tab = open_tour(woodblock_between_two(0))
  ask(tab)
  expect tab.texts(css(".offer span")) == [
    "Another Woodblock beside Cowbell keeps 1 more pin, and covers 1 more passage in all.",
    "Another Cowbell beside Woodblock keeps 1 more pin, and covers 1 more passage in all.",
    "Another Snare drum beside Woodblock covers 2 more passages.",
  ]
}

// Beside the cowbell it covers as much, but Ben would have to play it.
test "of the spots that gain as much, the one with the fewest changes is offered" {
  tab = open_tour(learned_tour())
  tab.type("Tonight’s hall", "Middle")
  ask(tab)
  expect tab.is_visible("Another Woodblock beside Snare drum covers 1 more passage.")
  tab.click("Add another Woodblock")
  expect tab.is_visible("Every passage is covered")
  expect tab.is_visible("Everyone plays what they learned")
}

test "forgetting the parts withdraws the offers, and then the first spot is as good as any" {
  tab = open_tour(learned_tour())
  tab.type("Tonight’s hall", "Middle")
  ask(tab)
  tab.click("Forget the learned parts")
  expect tab.count(css(".offer")) == 0
  ask(tab)
  expect tab.is_visible("Another Woodblock beside Cowbell covers 1 more passage.")
}

// Tries every spot for every instrument, with nothing to beat. Of equals, the first comes first.
fn best_offers(plan: Plan) -> List<Text> {
  var all = List<((Int, Int), Text, Spot)>()
  for candidate in candidates(plan) {
    var found = List<((Int, Int), Text, Spot)>()
    for spot in candidate.spots {
      (pins, passages) = helps_by(plan, candidate.instrument, spot) else continue
      found.push(((-pins, -passages), candidate.instrument, spot))
    }

    if found.min_by(offer => offer.0) is some(best) { all.push(best) }
  }

  all.sorted_by(offer => offer.0).map((((pins, passages), name, spot)) => {
    neighbor = plan.problem.hall.label_near(spot) else panic("the hall has instruments")
    "Another {name} beside {neighbor} {describe(Gain { pins: -pins, passages: -passages })}."
  })
}

test "on busy pieces with pins, each offer has the best spot that was tried, and the best is first" {
  set_time_limit(120s)
  tour = as_tour(busy(each(0..10), 12))
  tab = open_tour(tour)
  ask(tab)
  expect tab.texts(css(".offer span")) == best_offers(solve(tour.problem()).plan)
}

test "a duplicate at either end of a long walk is offered, however long the rest" {
  (bar, pace) = each((7, 120), (13, 60))
  var tour = tour_of(
    ["Ana"],
    1600,
    [("Tam-tam", 130, 160), ("Tubular bells", 1460, 160)],
    [
      passage_on("Tam-tam", 1, 2, :large_beater, 1),
      passage_on("Tubular bells", bar, bar + 1, :hammers),
    ],
  )

  tour.limits.pace = pace
  tab = open_tour(tour)
  expect tab.is_visible("1 of 2 passages covered")
  ask(tab)
  expect tab.texts(css(".offer span")).sorted() == [
    "Another Tam-tam beside Tubular bells covers 1 more passage.",
    "Another Tubular bells beside Tam-tam covers 1 more passage.",
  ]

  tab.click("Add another {each("Tam-tam", "Tubular bells")}")
  expect tab.is_visible("Every passage is covered")
}
