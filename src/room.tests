fn blocked_rows(obstacles: [Obstacle], left: Int, right: Int) -> List<Int> {
  [0, 1, 2, 3, 4, 5].filter(row => obstacles.any(each => each.blocks(Span { left, right }, row)))
}

test "a shelf blocks its own row, and a book may touch its end" {
  expect blocked_rows(shelf(7, 24, 1), 0, 8) == [1]
  expect blocked_rows(shelf(7, 24, 1), -1, 7) == []
}

test "a book fits under a standing lamp's shade, as far as its stem" {
  expect blocked_rows(standing_lamp(-7, 2), -8, 0) == [0, 1, 2, 3]
  expect blocked_rows(standing_lamp(-7, 2), -7, 1) == [2, 3]
  expect blocked_rows(standing_lamp(-7, 2), -5, 3) == []
}

test "a floor lamp's stem blocks every row below its shade" {
  expect blocked_rows(standing_lamp(8, 3), 0, 10) == [0, 1, 2, 3, 4]
  expect blocked_rows(standing_lamp(8, 3), 0, 8) == [3, 4]
}

test "a book fits over a hanging lamp's shade, as far as its cord" {
  expect blocked_rows(hanging_lamp(4, 2), -3, 5) == [2, 3, 4, 5]
  expect blocked_rows(hanging_lamp(4, 2), -4, 4) == [2, 3]
  expect blocked_rows(hanging_lamp(4, 2), -6, 2) == []
}
