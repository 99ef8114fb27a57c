// The geometry of the fairway picture, in the units of its viewBox.
import ../rules/flight { Flight }

// A narrow picture is still wide enough for a full bag's labels.
pub const wide = 1000.0
pub const narrow = 520.0
pub const height = 384.0
pub const tee = 30.0
pub const ground = 262.0

const headroom = 225.0
const label_width = 38.0

// Every flight has the same number of segments, so that the browser can glide from one to another.
const segments = 48

pub data Scale { width: F64, yards_long: Int, yards_high: F64 }

// The scale moves in steps, so that it holds still while a club is being adjusted.
pub fn Scale.new(width: F64, longest: Int, highest: F64) -> Scale {
  Scale {
    width,
    yards_long: (longest + 10).ceil_div(25) * 25,
    yards_high: max(10.0, (highest / 5.0).ceil() * 5.0),
  }
}

pub fn Scale.span(self, yards: Int) -> F64 {
  (F64(yards) * (@width - 2.0 * tee) / F64(@yards_long)).round_to(1)
}

pub fn Scale.x(self, yards: Int) -> F64 { (tee + @span(yards)).round_to(1) }

// Returns an SVG path for the flight. It's stretched to land on `yards`, since a measured distance
// has the last word over the model's.
pub fn Scale.trace(self, flight: Flight, yards: Int) -> Text {
  var path = "M{tee} {ground}"
  for segment in 1..=segments {
    point = flight.point_at(segment, segments)
    x = tee + @span(yards) * point.along / flight.carry
    y = ground - headroom * point.height / @yards_high
    path.add(" L{x.to_fixed(1)} {y.to_fixed(1)}")
  }

  path
}

// Labels that stand shoulder to shoulder. `total` is the sum of the places that they'd like.
data Huddle { count: Int, total: F64 }

fn Huddle.size(self) -> F64 { F64(@count) * label_width }

fn Huddle.left(self, width: F64) -> F64 {
  (@total / F64(@count) - @size() / 2.0).clamp(0.0, width - @size())
}

// Moves labels just far enough apart that none overlaps. `centers` has to be in order.
pub fn spread(centers: [F64], width: F64) -> List<F64> {
  var huddles = List<Huddle>()
  for center in centers {
    var huddle = Huddle { count: 1, total: center }
    while huddles.last() is some(last) and last.left(width) + last.size() > huddle.left(width) {
      huddle = Huddle { count: last.count + huddle.count, total: last.total + huddle.total }
      _ = huddles.pop()
    }

    huddles.push(huddle)
  }

  huddles.flat_map(
    huddle => List.filled_by(huddle.count, i => huddle.left(width) + (F64(i) + 0.5) * label_width)
  )
}

expect spread([100.0, 300.0], wide) == [100.0, 300.0]
expect spread([100.0, 100.0, 130.0], wide) == [72.0, 110.0, 148.0]
expect spread([990.0, 990.0], wide) == [943.0, 981.0]
