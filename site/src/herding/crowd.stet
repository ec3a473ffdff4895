// Finds the birds near a point, so that each can keep its distance without looking at all the rest.
import ../vector { Vector }

const elbow_room = 14.0

// The grid covers her whole body, in squares as wide as a bird's elbow room.
const left = -430.0
const top = -260.0
const columns = 64
const rows = 36

// Each square has the index of its latest point, and each point that of the one before it there.
pub type Crowd { points: List<Vector>, latest: List<Int?>, earlier: List<Int?> }
  claim @latest.size == columns * rows and @earlier.size == @points.size
  // Each link leads to an earlier point, so every chain of them ends.
  claim every link in @latest {
    if link is some(index) { 0 <= index < @points.size }
  }
  claim every i, link in @earlier {
    if link is some(index) { 0 <= index < i }
  }

pub fn Crowd.new() -> Crowd {
  Crowd { points: [], latest: List.filled(columns * rows, none), earlier: [] }
}

fn square_of(point: Vector) -> Int {
  column = ((point.x - left) / elbow_room).floor().to_int_clamped(1, columns - 2)
  row = ((point.y - top) / elbow_room).floor().to_int_clamped(1, rows - 2)
  row * columns + column
}

pub fn Crowd.add(edit self, point: Vector) {
  square = square_of(point)
  @earlier.push(@latest[square])
  @latest[square] = @points.size
  @points.push(point)
}

// Each neighbour pushes with a strength that falls from 1 beside it to 0 at the elbow room.
pub fn Crowd.push_on(self, point: Vector) -> Vector {
  var push = Vector {}
  middle = square_of(point)
  for row in -1..=1 {
    for column in -1..=1 {
      var next = @latest[middle + row * columns + column]
      while next is some(index) {
        decreases (next else -1) + 1

        away = point - @points[index]
        distance = away.length()
        if 0.0 < distance < elbow_room { push += away * (1.0 / distance - 1.0 / elbow_room) }
        next = @earlier[index]
      }
    }
  }

  push
}

test "it agrees with looking at every point" (spots: List<(i8, i8)>) {
  points = spots.map(((x, y)) => Vector { x: F64(x) / 4.0, y: F64(y) / 4.0 })
  var crowd = Crowd()
  for point in points { crowd.add(point) }
  for point in points {
    var expected = Vector {}
    for other in points {
      expected += (point - other).with_length(max(0.0, 1.0 - point.distance_to(other) / 14.0))
    }

    expect crowd.push_on(point).distance_to(expected) < 0.000001
  }
}
