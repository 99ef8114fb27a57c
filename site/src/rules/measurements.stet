// The distances that a member has really hit. Nothing here knows how to estimate one.
import json { Json }
import ./club { Club }

pub const shortest_carry = 15
pub const longest_carry = 350
pub const fewest_measured = 3

pub type Yards = Int
  where shortest_carry <= it <= longest_carry, "Enter whole yards from 15 to 350."

pub data Shot { club: Club, yards: Yards }

// A distance belongs to the exact build that was hit. So it outlasts a change to that club, and is
// never passed off as the changed club's.
pub type Measurements { pub readonly yards: Map<Club, Yards> }
  claim @yards.size >= fewest_measured
  claim every club, _ in @yards { not club.is_putter() }

pub Measurements is Json

// Returns none unless the shots are with three different clubs, none of which is a putter.
pub fn Measurements.of(a: Shot, b: Shot, c: Shot) -> Measurements? {
  spec are_different = a.club != b.club and b.club != c.club and c.club != a.club
  claim (result is not none)
    == (are_different and every shot in [a, b, c] { not shot.club.is_putter() })
  claim if result is some(made) {
    made.yards.size == 3 and every shot in [a, b, c] { made.yards.get(shot.club) == shot.yards }
  }

  if a.club == b.club or a.club == c.club or b.club == c.club { return none }
  if a.club.is_putter() or b.club.is_putter() or c.club.is_putter() { return none }
  var yards = Map<Club, Yards>()
  yards[a.club] = a.yards
  yards[b.club] = b.yards
  yards[c.club] = c.yards
  Measurements { yards }
}

pub fn Measurements.record(edit self, shot: Shot) {
  claim shot.club.is_putter() or @yards.get(shot.club) == shot.yards
  claim every club: Club {
    club == shot.club or @yards.get(club) == (old @yards).get(club)
  }

  if not shot.club.is_putter() { @yards[shot.club] = shot.yards }
}

pub fn Measurements.can_forget(self) -> Bool { @yards.size > fewest_measured }

pub fn Measurements.forget(edit self, club: Club) {
  claim if old @yards.size > fewest_measured {
    not @yards.has(club)
  } else {
    identical(self, old self)
  }

  claim every other: Club {
    other == club or @yards.get(other) == (old @yards).get(other)
  }

  if @can_forget() { _ = @yards.swap_remove(club) }
}

// Returns the shots from the driver down.
pub fn Measurements.in_order(self) -> List<Shot> {
  shots = @yards.map((club, yards) => Shot { club, yards })
  shots.sorted_by(shot => (Int(shot.club.stamp()), shot.club.loft()))
}
