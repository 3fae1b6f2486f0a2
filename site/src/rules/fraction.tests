const pulldown = Fraction { top: 5, bottom: 4 }

expect Fraction.reduced(30_000 * 1001, 24_000 * 1001) == pulldown

test "a product is rounded to the nearest frame, on both sides of zero" {
  expect [-3, -2, -1, 0, 1, 2, 3].map(count => pulldown.scale(count)) == [-4, -2, -1, 0, 1, 3, 4]
}
