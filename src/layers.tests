import ./plain

fn from_rows(rows: [Int]) -> List<Layer> {
  rows.map(first_row => Layer { first_row, floor_percent: 47 })
}

fn refusal_of(rows: [Int]) -> LayersRefused? {
  _ = Layers.new(from_rows(rows)) catch refused { return refused }
  none
}

test refusal_of {
  []                                 => none
  [20, 21]                           => none
  [Int.min_value(), Int.max_value()] => none
  [Int.max_value(), Int.min_value()] => :out_of_order(1)
  [40, 20]                           => :out_of_order(1)
  [20, 20]                           => :out_of_order(1)
  [10, 30, 20, 5]                    => :out_of_order(2)
  List.filled_by(1000, i => i)       => none
  List.filled_by(1001, i => i)       => :too_many(1001)
  List.filled_by(1002, i => -i)      => :too_many(1002)
}

test "a refusal's message says what's wrong" {
  expect "{LayersRefused.out_of_order(2)}"
    == "layer 2, counting from 0, doesn't begin south of the one before it"
  expect "{LayersRefused.too_many(1001)}"
    == "there are 1001 layers, and a cave can have at most 1000"
}

test "a layer takes its first row, and leaves the next one's" {
  layers = Layers.new([
    Layer { first_row: 20, floor_percent: 47 },
    Layer { first_row: 40, floor_percent: 52 },
  ])

  rows = [Int.min_value(), 19, 20, 39, 40, Int.max_value()]
  expect rows.map(row => layers.percent_in(row, 49)) == [49, 49, 47, 47, 52, 52]
}

test "a row's percent is the plain version's" (percents: Map<i8, Percent>, north: Percent) {
  list = percents
    .map((first_row, floor_percent) => Layer { first_row, floor_percent })
    .sorted_by(layer => layer.first_row)
  layers = Layers.new(list)
  for row in -129..=128 {
    expect layers.percent_in(row, north) == plain.percent_in(list, row, north)
  }
}
