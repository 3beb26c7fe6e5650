test "two words that only occur together attract, even in a tiny text" {
  expect attract(2, 2, 2, 4)
}

test "common words that meet about as often as chance has it don't attract" {
  // Chance gives 10 meetings. The ratios are 0, 2.8 and 3.9.
  expect not attract(10, 100, 100, 1000) and not attract(15, 100, 100, 1000)
  expect attract(16, 100, 100, 1000)
}

test "words that avoid each other don't attract" { expect not attract(2, 400, 400, 1000) }

test "a text of one word over and over has no attraction in it" { expect not attract(3, 4, 4, 4) }

test "the largest counts don't overflow" { expect attract(1 << 50, 1 << 50, 1 << 50, 1 << 56) }
