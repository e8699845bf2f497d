// A file's body lists its vertical angles, its horizontal angles, and then a plane of values for
// each horizontal angle.
import ./grid { Grid, Plane }
import ./header { Counts }
import ./symmetry { Symmetry }
import ./units { Angle, Brightness, plain }
import ./words { Invalid, Word }

pub fn read(counts: Counts, body: [Word]) -> Grid {
  claim if succeeds {
    body.size - counts.vertical - counts.horizontal == counts.vertical * counts.horizontal
  }

  if body.size != counts.angles() + counts.values() {
    fail Invalid { message: "the declared counts don't match the data" }
  }

  values_at = counts.vertical + counts.horizontal
  vertical = read_vertical(body[..counts.vertical])
  var horizontal = read_horizontal(body[counts.vertical..values_at])
  var planes = body[values_at..].chunks(counts.vertical).map(read_plane)
  if is_open_circle(horizontal[0], horizontal[horizontal.size - 1]) {
    horizontal.push(360)
    planes.push(planes[0])
  }

  Grid(vertical, horizontal, planes)
}

// Returns the angles at the start of the words, for as long as they rise and are within the limit.
pub fn rising_angles(words: [Word], limit: Angle) -> List<Angle> {
  var angles = List<Angle>()
  for word in words {
    angle = word.angle() else break
    if angle > limit or (angles.last() is some(previous) and angle <= previous) { break }
    angles.push(angle)
  }

  angles
}

pub fn is_horizontal_range(first: Angle, last: Angle) -> Bool {
  Symmetry.of_range(first, last) is not none or is_open_circle(first, last)
}

// Older editions let a full circle leave out 360, which repeats 0.
fn is_open_circle(first: Angle, last: Angle) -> Bool { first == 0 and 180 < last < 360 }

fn read_vertical(words: [Word]) -> List<Angle> {
  if words.size < 2 {
    fail Invalid { message: "a beam needs at least two vertical angles" }
  }

  read_axis(words, "vertical", 180)
}

fn read_horizontal(words: [Word]) -> List<Angle> {
  angles = read_axis(words, "horizontal", 360)
  (first, last) = (angles[0], angles[angles.size - 1])
  if is_horizontal_range(first, last) { return angles }

  fail Invalid {
    message: "line {words[0].line}: the horizontal angles run from {plain(first)} to {plain(last)}",
    details: ["Type C has 0 alone, 0 to 90, 0 to 180, 90 to 270, or a full circle from 0."],
  }
}

fn read_axis(words: [Word], name: Str, limit: Angle) -> List<Angle> {
  angles = rising_angles(words, limit)
  stray = words.get(angles.size) else return angles
  range = if angles.last() is some(previous) { "above {plain(previous)} and up" } else { "from 0" }
  fail stray.is_not("a {name} angle {range} to {plain(limit)}")
}

fn read_plane(words: [Word]) -> Plane { words.map(read_brightness) }

fn read_brightness(word: Word) -> Brightness {
  if word.amount() is some(amount) and amount >= 0 { return amount }
  fail word.is_not("a brightness from 0 to 9 billion")
}
