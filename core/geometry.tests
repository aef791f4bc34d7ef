test "opposite corners are the largest distance apart" {
  squared = squared_distance(point_of([0, 255, 0, 255]), point_of([255, 0, 255, 0]))
  expect squared == max_distance * max_distance
}

test "every feature counts toward the distance" {
  expect squared_distance([1, 2, 3, 4], [2, 4, 6, 8]) == 1 + 4 + 9 + 16
}

test "a tie goes to the lowest label" {
  centres: List<Point> = [[9, 9, 9, 9], [6, 5, 5, 5], [5, 4, 5, 5], [6, 5, 5, 5]]
  expect nearest([5, 5, 5, 5], centres) == 1
  expect nearest([5, 3, 5, 5], centres) == 2
}
