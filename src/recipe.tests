expect Recipe { passes: [], tiny_pocket: 0, player_width: 1 }.margin() == 1
expect Recipe { passes: [:grow(2), :smooth(5)], tiny_pocket: 10, player_width: 3 }.margin() == 21

expect Recipe { passes: [:shrink(1), :smooth(0), :melt(2), :grow(1)] }.rules()
  == [:shrink, :melt, :melt, :grow]
