// A file's body lists its vertical angles, its horizontal angles, and then a plane of values for
// each horizontal angle.
import ./grid { Grid, Plane }
import ./header { Counts }
import ./symmetry { Symmetry }
import ./units { Angle, Brightness, plain }
import ./words { Invalid, Word }

// The words are two rising lists of angles, of the declared sizes, and a value for each pair.
pub spec fn is_valid(counts: Counts, body: [Word]) -> Bool {
  values_at = counts.vertical + counts.horizontal
  body.size == values_at + counts.vertical * counts.horizontal
    and counts.vertical >= 2
    and is_axis(body[..counts.vertical], 180)
    and is_horizontal_axis(body[counts.vertical..values_at])
    and every word in body[values_at..] { is_brightness(word) }
}

spec fn is_axis(words: [Word], limit: Angle) -> Bool {
  every at, word in words {
    word.angle() is some(angle)
      and angle <= limit
      and (at == 0 or (words[at - 1].angle() is some(previous) and previous < angle))
  }
}

spec fn is_horizontal_axis(words: [Word]) -> Bool {
  words.size > 0
    and is_axis(words, 360)
    and words[0].angle() is some(first)
    and words[words.size - 1].angle() is some(last)
    and is_horizontal_range(first, last)
}

spec fn is_brightness(word: Word) -> Bool { word.amount() is some(amount) and amount >= 0 }

// The grid holds every word's number, in the file's order. All that it may add is a copy of the
// first plane at 360, to close a circle.
pub spec fn holds_words(grid: Grid, counts: Counts, body: [Word]) -> Bool {
  (rows, planes) = (counts.vertical, counts.horizontal)
  if body.size != rows + planes + rows * planes { return false }
  if grid.vertical.size != rows or grid.horizontal.size < planes { return false }

  has_no_more = if is_open_circle(grid.horizontal[0], grid.horizontal[planes - 1]) {
    grid.horizontal.size == planes + 1
      and grid.horizontal[planes] == 360
      and grid.planes[planes] == grid.planes[0]
  } else {
    grid.horizontal.size == planes
  }

  has_no_more
    and are_angles_of(grid.vertical, body[..rows])
    and are_angles_of(grid.horizontal[..planes], body[rows..rows + planes])
    and are_planes_of(grid.planes[..planes], rows, body[rows + planes..])
}

spec fn are_angles_of(angles: [Angle], words: [Word]) -> Bool {
  angles.size == words.size and every at, word in words { word.angle() == angles[at] }
}

spec fn are_planes_of(planes: [Plane], rows: Int, words: [Word]) -> Bool {
  every at, plane in planes {
    plane.size == rows and every row, value in plane {
      words.get(at * rows + row) is some(word) and word.amount() == value
    }
  }
}

pub fn read(counts: Counts, body: [Word]) -> Grid {
  claim if succeeds {
    body.size - counts.vertical - counts.horizontal == counts.vertical * counts.horizontal
  }

  claim succeeds == is_valid(counts, body)
  claim if succeeds { holds_words(result, counts, body) }
  claim never panics

  // No circle is closed across a gap of more than 120 degrees.
  claim if succeeds {
    every added in counts.horizontal..result.horizontal.size {
      result.horizontal[added] - result.horizontal[added - 1] <= 120
    }
  }

  if body.size != counts.angles() + counts.values() {
    fail Invalid { message: "the declared counts don't match the data" }
  }

  values_at = counts.vertical + counts.horizontal
  vertical = read_vertical(body[..counts.vertical])
  var horizontal = read_horizontal(body[counts.vertical..values_at])
  var planes = read_planes(counts, body[values_at..])
  if is_open_circle(horizontal[0], horizontal[horizontal.size - 1]) {
    horizontal.push(360)
    planes.push(planes[0])
  }

  Grid(vertical, horizontal, planes)
}

// Returns the angles at the start of the words, for as long as they rise and are within the limit.
pub fn rising_angles(words: [Word], limit: Angle) -> List<Angle> {
  claim result.size <= words.size and are_angles_of(result, words[..result.size])
  claim is_axis(words[..result.size], limit)
  claim if is_axis(words, limit) { result.size == words.size }

  var angles = List<Angle>()
  for word in words {
    angle = word.angle() else break
    if angle > limit or (angles.last() is some(previous) and angle <= previous) { break }
    angles.push(angle)
  }

  angles
}

pub fn is_horizontal_range(first: Angle, last: Angle) -> Bool {
  Symmetry.of_range(first, last) is not none or is_open_circle(first, last)
}

// Older editions let a full circle leave out 360, which repeats 0. Angles that stop short of 240
// may be meant as a half circle, and closing that would lose its mirror image.
pub fn is_open_circle(first: Angle, last: Angle) -> Bool { first == 0 and 240 <= last < 360 }

fn read_vertical(words: [Word]) -> List<Angle> {
  if words.size < 2 {
    fail Invalid { message: "a beam needs at least two vertical angles" }
  }

  read_axis(words, "vertical", 180)
}

fn read_horizontal(words: [Word]) -> List<Angle> {
  angles = read_axis(words, "horizontal", 360)
  (first, last) = (angles[0], angles[angles.size - 1])
  if is_horizontal_range(first, last) { return angles }

  fail Invalid {
    message: "line {words[0].line}: the horizontal angles run from {plain(first)} to {plain(last)}",
    details: ["Type C has 0 alone, 0 to 90, 0 to 180, 90 to 270, or a full circle from 0."],
  }
}

fn read_axis(words: [Word], name: Str, limit: Angle) -> List<Angle> {
  claim succeeds == is_axis(words, limit)
  claim if succeeds { are_angles_of(result, words) }

  angles = rising_angles(words, limit)
  stray = words.get(angles.size) else return angles
  range = if angles.last() is some(previous) { "above {plain(previous)} and up" } else { "from 0" }
  fail stray.is_not("a {name} angle {range} to {plain(limit)}")
}

fn read_planes(counts: Counts, words: [Word]) -> List<Plane> {
  proved require words.size == counts.vertical * counts.horizontal
  claim succeeds == every word in words { is_brightness(word) }
  claim if succeeds {
    result.size == counts.horizontal and are_planes_of(result, counts.vertical, words)
  }

  claim never panics

  var planes = List<Plane>(), start = 0
  for at in 0..counts.horizontal {
    invariant planes.size == at and start == at * counts.vertical and 0 <= start <= words.size
    invariant are_planes_of(planes, counts.vertical, words)

    planes.push(read_plane(words[start..start + counts.vertical]))
    start += counts.vertical
  }

  planes
}

fn read_plane(words: [Word]) -> Plane { words.map(read_brightness) }

fn read_brightness(word: Word) -> Brightness {
  if word.amount() is some(amount) and amount >= 0 { return amount }
  fail word.is_not("a brightness from 0 to 9 billion")
}
