test "instruments are set out clear of each other, and duplicates are numbered" {
  var hall = Hall { name: "Hall", width: 800, depth: 400 }
  for name in ["Gong", "Triangle", "Gong"] { hall.set_out(name) }
  [first, second, third] = hall.placements.map(placement => placement.spot) else panic("three")
  expect first == Spot { x: 400, y: 200 }
  expect min(distance(first, second), min(distance(first, third), distance(second, third))) >= 140
  expect [hall.label(0), hall.label(1), hall.label(2)] == ["Gong", "Triangle", "Gong 2"]
}

test "a smaller platform brings its instruments in, and may have no room left" {
  var hall = Hall { name: "Hall", width: 2000, depth: 1000 }
  hall.set_out("Gong")
  hall.resize(300, 300)
  expect hall.placements[0].spot == Spot { x: 200, y: 200 }
  hall.move(0, 150, 150)
  expect hall.free_spot_near(Spot { x: 0, y: 0 }) is none
}

fn labels_of(names: [Str]) -> List<Text> {
  placements = names.map(name => Placement { instrument: name, spot: Spot { x: 100, y: 100 } })
  hall = Hall { name: "Hall", width: 300, depth: 300, placements }
  List.filled_by(names.size, i => hall.label(i))
}

expect labels_of(["Tom", "Tom", "Tom 2", "Tom"]) == ["Tom", "Tom 3", "Tom 2", "Tom 4"]

test "no two instruments in a hall have the same label" {
  names = ["Tom", "Tom 2", "Tom 3", "Tom 2 2"]
  for code in 0..4.pow(5) {
    labels = labels_of(List.filled_by(5, i => names[code / 4.pow(i) % 4]))
    expect Set<Text>.of(labels).size == 5
  }
}
