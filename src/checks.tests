test smallest_cover {
  []                            => 0
  [0]                           => 0
  [0b0110_0000]                 => 0b0100_0000
  [0b1000_0001, 0, 0b0100_0001] => 0b0000_0001
  // The first corner breaks a tie before the second does.
  [0b1100_0000, 0b1010_0000, 0b0100_0001, 0b0010_0001] => 0b1000_0001
  [128, 64, 32, 16, 8, 4, 2, 1] => 0b1111_1111
}

test "the corner that catches the most needn't be checked" {
  catchers: [u8] = [0b1100_0000, 0b1100_0000, 0b1010_0000, 0b1010_0000, 0b0100_0000, 0b0010_0000]
  expect smallest_cover(catchers) == 0b0110_0000
}
