import ./samples { dotted }

test "each turn carries a dot to where its label says" {
  tile = dotted([(2, 0)])
  places = looks_of(tile).map(look => {
    index = look.picture.find(0xd9443f) else panic("the dot has gone")
    (look.turn.label, index % 16, index / 16)
  })

  expect places == [
    ("Not turned", 2, 0),
    ("Turned right", 15, 2),
    ("Turned halfway", 13, 15),
    ("Turned left", 0, 13),
    ("Mirrored", 13, 0),
    ("Flipped", 2, 15),
    ("Mirrored, turned left", 0, 2),
    ("Mirrored, turned right", 15, 13),
  ]
}

test "turns that look identical appear once" {
  expect looks_of(dotted([])).map(look => look.turn) == [:unturned]
  expect looks_of(dotted([(0, 0), (15, 15)])).map(look => look.turn) == [:unturned, :right]
  expect looks_of(dotted([(7, 0), (8, 0)])).size == 4
}

test "turns that differ only inside the border are all kept" {
  expect looks_of(dotted([(3, 5)])).size == 8
}

test "an upright tile is recolored, but neither turned nor flipped" {
  tile = dotted([(2, 0)], swaps: [:winter], is_upright: true)
  expect looks_of(tile).map(look => (look.turn, look.palette))
    == [(:unturned, :summer), (:unturned, :winter)]
  expect Look.of(tile, :mirrored, :summer) is none
  expect Look.of(tile, :unturned, :autumn) is none
}

test "a recoloring that changes nothing appears once, in the tile's own palette" {
  looks = looks_of(dotted([], ground: :water, swaps: [:autumn, :winter]))
  expect looks.map(look => look.palette) == [:summer]
}
