import ./samples { shrine_rows }

fn refusal_of(rows: [Str]) -> Refusal? {
  _ = Vault.new("shrine", rows) catch e {
    expect e.name == "shrine"
    return e.reason
  }

  none
}

fn shrine_with_row(at: Int, row: Str) -> List<Text> {
  var rows = copy shrine_rows
  rows[at] = row
  rows
}

test refusal_of {
  shrine_rows                   => none
  shrine_with_row(5, "#######") => :no_doorway
  shrine_with_row(2, "#....#")  => :ragged(2)
  shrine_with_row(1, "#..a..#") => :bad_character(1)
  shrine_with_row(1, "#..É..#") => :bad_character(1)
  shrine_with_row(1, "#AAAZZ#") => none
  []                            => :empty
  ["", ""]                      => :empty
  ["", "."]                     => :ragged(1)
  ["."]                         => none
  ["#"]                         => :no_doorway
  [".".repeat(60)]              => none
  [".".repeat(61)]              => :too_large
  ".\n".repeat(61).lines()      => :too_large
}

test "only walls, floor and capital letters can be drawn" {
  symbol = Char(u8(each(0..128)))
  is_known = "#.ABCDEFGHIJKLMNOPQRSTUVWXYZ".contains("{symbol}")
  expect refusal_of([".{symbol}"]) == if is_known { none } else { :bad_character(0) }
}

test "floor or a mark anywhere along the edge is a doorway" {
  (x, y, symbol) = (each(0..4), each(0..3), each(".", "A"))
  var rows: List<Text> = ["####", "####", "####"]
  rows[y] = "#".repeat(x) + symbol + "#".repeat(3 - x)
  expect refusal_of(rows) == if y == 1 and x is 1 | 2 { :no_doorway } else { none }
}

test "a refusal's message names the vault and the reason" {
  refused = VaultRefused { name: "well", reason: :ragged(2) }
  expect "{refused}" == `the vault "well" is refused: rows 0 and 2 have different lengths`
}
