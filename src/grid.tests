fn oval() -> Grid {
  Grid([0, 90], [0, 30, 90], [[100, 10], [100, 20], [100, 50]])
}

expect oval().value_count() == 6
expect oval().peak() == 100

test "a sample interpolates along both axes, in every quadrant" {
  expect oval().sample(each(30, 150, 210, 330), 90).rounded() == 20
  expect oval().sample(each(50, 130, 230, 310), 30).rounded() == 76.666666667
}

test "a quadrant unfolds to the full circle, and folds back" {
  full = oval().covering(:asymmetric)
  expect full.horizontal == [0, 30, 90, 150, 180, 210, 270, 330, 360]
  expect full.planes.map(plane => plane[1]) == [10, 20, 50, 20, 10, 20, 50, 20, 10]
  expect full.covering(:quadrant) == oval()
}

test "a single plane unfolds to both ends of the circle" {
  expect Grid([0, 90], [0], [[7, 1]]).covering(:asymmetric)
    == Grid([0, 90], [0, 360], [[7, 1], [7, 1]])
}

test "a half circle unfolds" {
  full = Grid([0, 90], [0, 45, 180], [[9, 1], [9, 2], [9, 3]]).covering(:asymmetric)
  expect full.horizontal == [0, 45, 180, 315, 360]
  expect full.planes.map(plane => plane[1]) == [1, 2, 3, 2, 1]
}

test "unfolding 90 to 270 interpolates the plane at 0 if 180 wasn't measured" {
  full = Grid([0, 90], [90, 150, 270], [[9, 1], [9, 2], [9, 6]]).covering(:asymmetric)
  expect full.horizontal == [0, 30, 90, 150, 270, 360]
  expect full.planes.map(plane => plane[1]) == [3, 2, 1, 2, 6, 3]
}
