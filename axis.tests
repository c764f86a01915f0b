test "three poker cards are centered across an A4 sheet" {
  axis = Axis.fit(2480, 750, 48, 54) else panic("they fit")
  expect axis.count == 3
  expect axis.card_start(0) == 67 and axis.card_start(1) == 865
  expect axis.start == 67 and axis.card_end(2) == 2480 - 67
}

test "a card fits to the last pixel, and needs no gap after it" {
  expect Axis.fit(16, 10, 103, 3)?.count == 1
  expect Axis.fit(15, 10, 103, 3) is none
}

test "an odd pixel is left at the far end" { expect Axis.fit(13, 10, 0, 0)?.start == 1 }

test "the longest lengths don't overflow" {
  expect Axis.fit(max_length, max_length, 3 * max_length, 2 * max_length) is none
  axis = Axis.fit(max_length, 1, 0, 0) else panic("they fit")
  expect axis.count == max_length and axis.distance(max_length - 1) == 0
}

test "a distance is from the nearest cut" {
  axis = Axis.fit(17, 3, 5, 3) else panic("they fit")
  expect List.filled_by(17, position => axis.distance(position))
    == [3, 2, 1, 0, -1, 0, 1, 2, 3, 2, 1, 0, -1, 0, 1, 2, 3]
}
