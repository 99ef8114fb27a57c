// How a ball flies off a club, at sea level and in still air. The constants were chosen so that
// flights roughly match typical launch monitor figures.
import ./catalog { Family, Model, Stamp }
import ./club { Club }

const meters_a_yard = 0.9144
const meters_a_second_per_mph = 0.44704
const gravity = 9.81
const ball_circumference = 0.1341

// Half the air's density, times the ball's cross section, over its mass.
const air_resistance = 0.0191
const spin_lost_a_second = 0.04
const step_seconds = 0.1

// A place in the air, in yards from the tee.
pub data Point { along: F64, height: F64 }

// `path` runs from the tee to the landing. The angle is in degrees.
pub data Flight { path: List<Point>, carry: F64, apex: F64, landing_angle: F64 }

// In meters and seconds. `spin` is the speed of the ball's surface.
data Velocity { forward: F64, up: F64 }
data Launch { speed: F64, degrees: F64, spin: F64 }

// How much of a driver's ball speed each kind of face gives.
table liveliness(family: Family, model: Model) -> F64 {
  :driver | _       => 1.0
  :wood   | _       => 0.99
  :hybrid | _       => 0.99
  _       | :cavity => 0.975
  _       | _       => 0.97
}

// A driver is hit upward off a tee, and a wide sole puts a head's weight low, which lifts the ball.
table extra_launch(family: Family) -> F64 {
  :driver => 3.5
  :wood   => 1.0
  :hybrid => 0.5
  else    => 0.0
}

// `swing_speed` is how fast the player would swing a standard driver, in miles an hour.
fn launch(club: Club, swing_speed: F64) -> Launch {
  loft = F64(club.loft()) / 2.0
  leverage = (F64(club.length()) / F64(Stamp.driver.length)).pow(0.9)
  extra_grams = club.shaft.grams - club.family().stock_shaft.grams + 2 * club.added_grams
  head_mph = swing_speed * leverage * (1.0 - 0.0004 * F64(extra_grams))

  // More loft makes a more glancing blow, which trades speed for spin.
  smash = 1.51 * liveliness(club.family(), club.head.model) * loft.to_radians().cos().pow(0.72)
  turns_a_minute = 160.0 * head_mph * loft.to_radians().sin()

  // Slower players lean the shaft forward less, and so launch the ball higher.
  sweep = max(0.0, 110.0 - swing_speed) * 0.16
  Launch {
    speed: head_mph * smash * meters_a_second_per_mph,
    degrees: 2.5 + 0.47 * loft + extra_launch(club.family()) + club.shaft.kick + sweep,
    spin: turns_a_minute / 60.0 * ball_circumference,
  }
}

// Returns `start` after some seconds of the drag, lift and gravity that a ball meets at `moving`.
fn accelerate(start: Velocity, moving: Velocity, spin: F64, seconds: F64) -> Velocity {
  speed = (moving.forward * moving.forward + moving.up * moving.up).sqrt()
  spin_ratio = spin / speed
  drag = air_resistance * speed * (0.226 + 0.265 * spin_ratio)
  lift = air_resistance * speed * 0.402 * spin_ratio / (0.12 + spin_ratio)
  Velocity {
    forward: start.forward - (drag * moving.forward + lift * moving.up) * seconds,
    up: start.up + (lift * moving.forward - drag * moving.up - gravity) * seconds,
  }
}

fn Point.moved(self, velocity: Velocity, seconds: F64) -> Point {
  Point {
    along: @along + velocity.forward * seconds / meters_a_yard,
    height: @height + velocity.up * seconds / meters_a_yard,
  }
}

// Follows the ball to the ground, by the midpoint method.
pub fn fly(club: Club, swing_speed: F64) -> Flight {
  start = launch(club, swing_speed)
  angle = start.degrees.to_radians()
  var velocity = Velocity { forward: start.speed * angle.cos(), up: start.speed * angle.sin() }
  var ball = Point { along: 0.0, height: 0.0 }, spin = start.spin, apex = 0.0
  var path: List<Point> = [ball]
  loop {
    midway = accelerate(velocity, velocity, spin, step_seconds / 2.0)
    next = ball.moved(midway, step_seconds)
    if next.height <= 0.0 {
      carry = ball.moved(midway, step_seconds * ball.height / (ball.height - next.height)).along
      path.push(Point { along: carry, height: 0.0 })
      landing_angle = (-midway.up).atan2(midway.forward).to_degrees()
      return Flight { path, carry, apex, landing_angle }
    }

    velocity = accelerate(velocity, midway, spin, step_seconds)
    spin *= 1.0 - spin_lost_a_second * step_seconds
    ball = next
    apex = max(apex, ball.height)
    path.push(ball)
  }
}

// Returns where the ball is after `part` of the flight's `parts` equal parts.
pub fn Flight.point_at(self, part: Int, parts: Int) -> Point {
  progress = part * (@path.size - 1)
  (from, to) = (@path[progress / parts], @path[progress.ceil_div(parts)])
  share = F64(progress % parts) / F64(parts)
  Point {
    along: from.along + (to.along - from.along) * share,
    height: from.height + (to.height - from.height) * share,
  }
}
