test "keys don't repeat, and any letter or digit may be in any of their 8 places" {
  keys = List.filled_by(2000, _ => new().expose())
  expect Set.of(keys).size == keys.size and keys.all(key => key.size == 8)

  alphabet = Set.of("0123456789abcdefghijklmnopqrstuvwxyz".bytes)
  for at in 0..8 { expect Set.of(keys.map(key => key[at])) == alphabet }
}
