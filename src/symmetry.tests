expect Symmetry.of_range(0, 0) == :axial
expect Symmetry.of_range(90, 270) == :crosswise
expect Symmetry.of_range(0, 45) is none

expect Symmetry.quadrant.images(200) == [20, 160, 200, 340]
expect Symmetry.bilateral.images(22.5) == [22.5, 337.5]
expect Symmetry.crosswise.images(30) == [150, 30]
expect Symmetry.crosswise.images(300) == [240, 300]

test "mirror images fold to the same angle" (symmetry: Symmetry, angle: Angle) {
  for image in symmetry.images(angle) { expect symmetry.fold(image) == symmetry.fold(angle) }
}
