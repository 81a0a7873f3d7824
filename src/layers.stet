// The bands of a cave that have a floor percent of their own, and the reasons to refuse them.
import ./noise { Percent }

pub const max_layers = 1000

// It runs the whole width of the world, from a row of chunks south until the next layer begins.
pub data Layer { first_row: Int, floor_percent: Percent }

// A cave's layers, from north to south. They're checked here and not by the cave, so that a game
// without any has no second failure to handle.
pub type Layers { pub readonly list: List<Layer> }
  claim are_in_order(@list)

pub const no_layers = Layers { list: [] }

pub fn Layers.new(list: [Layer]) -> Layers fails LayersRefused {
  claim fails == (list.size > 1000 or not are_in_order(list))
  claim if succeeds { result.list == list }
  claim never panics
  claim terminates

  if list.size > max_layers { fail :too_many(list.size) }
  for at in 1..list.size {
    if list[at].first_row <= list[at - 1].first_row { fail :out_of_order(at) }
  }

  Layers { list }
}

// Returns the floor percent of a row of chunks. `north` is for those north of the first layer.
internal inline fn Layers.percent_in(self, row: Int, north: Percent) -> Percent {
  claim result == percent_of(@list, row, north)

  // No layer is passed over or spills out of its rows, however thin it is.
  claim every at in 0..@list.size {
    if has_row(@list, at, row) { result == @list[at].floor_percent }
  }

  claim if @list.size == 0 or row < @list[0].first_row { result == north }

  begun = @list.partition_point(layer => layer.first_row <= row)
  if begun == 0 { north } else { @list[begun - 1].floor_percent }
}

// Layers count from 0.
pub type LayersRefused = out_of_order(layer: Int) | too_many(count: Int)

pub LayersRefused is Shown {
  fn text(self) -> Text {
    match self {
      :out_of_order(layer) =>
        "layer {layer}, counting from 0, doesn't begin south of the one before it"
      :too_many(count) => "there are {count} layers, and a cave can have at most {max_layers}"
    }
  }
}

// The rest is what the claims mean.

// A row lies in the last layer that has begun by then.
pub spec fn percent_of(list: [Layer], row: Int, north: Percent) -> Percent {
  opaque

  last = list.last() else return north
  if last.first_row <= row {
    last.floor_percent
  } else {
    percent_of(list[..list.size - 1], row, north)
  }
}

spec fn has_row(list: [Layer], at: Int, row: Int) -> Bool {
  0 <= at < list.size
    and list[at].first_row <= row
    and (at == list.size - 1 or row < list[at + 1].first_row)
}

spec fn are_in_order(list: [Layer]) -> Bool {
  every at in 1..list.size { list[at - 1].first_row < list[at].first_row }
}
