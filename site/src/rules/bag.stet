// The set of clubs that's being fitted.
import json { Json }
import ./catalog { Head, Stamp }
import ./club { Club }

// The smallest bag has a putter and one more club, and the Rules of Golf allow fourteen.
pub const fewest_clubs = 2
pub const most_clubs = 14

pub type ClubCount = Int where fewest_clubs <= it <= most_clubs

pub type Bag { pub readonly clubs: List<Club>, pub readonly limit: ClubCount }
  // The putter is always there, and counts toward the limit as any other club does.
  claim @clubs.size <= @limit
  claim any club in @clubs { club.is_putter() }
  // No two clubs have the same stamp, so a stamp is enough to name one.
  // allow(slow-guard): the first claim has already limited the bag to fourteen clubs.
  claim every later in 0..@clubs.size {
    every earlier in 0..later { @clubs[earlier].stamp() != @clubs[later].stamp() }
  }

pub Bag is Json

pub fn Bag.putter_only(limit: ClubCount) -> Bag { Bag { clubs: [Club.stock(:putter)], limit } }

const standard_heads: List<Head> = [
  :putter, :driver_10, :wood_3, :wood_5, :hybrid_4, :cavity_4, :cavity_5, :cavity_6, :cavity_7,
  :cavity_8, :cavity_9, :cavity_pitching, :wedge_56, :wedge_60,
]

// A full set as it comes off the rack.
pub fn Bag.standard() -> Bag {
  claim result.clubs.size == 14 and result.limit == 14

  Bag { clubs: standard_heads.map(Club.stock), limit: most_clubs }
}

pub fn Bag.find(self, stamp: Stamp) -> Club? { @clubs.first_where(club => club.stamp() == stamp) }
pub fn Bag.find_head(self, head: Head) -> Club? { @clubs.first_where(club => club.head == head) }
pub fn Bag.has(self, stamp: Stamp) -> Bool { @clubs.any(club => club.stamp() == stamp) }
pub fn Bag.has_head(self, head: Head) -> Bool { @clubs.any(club => club.head == head) }
pub fn Bag.has_room(self) -> Bool { @clubs.size < @limit }

// Returns the clubs from the driver down to the putter.
pub fn Bag.in_order(self) -> List<Club> { @clubs.sorted_by(club => Int(club.stamp())) }

// If the `earlier` bag's club with this stamp has gone, returns the one that came in its place.
pub fn Bag.replacement(self, stamp: Stamp, earlier: Bag) -> Club? {
  if @has(stamp) { return none }
  @clubs.first_where(club => not earlier.has(club.stamp()))
}

// Returns false if the bag is full, or already has a club with this stamp.
pub fn Bag.add(edit self, club: Club) -> Bool {
  claim result == (old @clubs.size < @limit and not old @has(club.stamp()))
  claim @clubs == if result { old @clubs + [club] } else { old @clubs }
  claim @limit == old @limit

  if not @has_room() or @has(club.stamp()) { return false }
  @clubs.push(club)
  true
}

// The putter can't be removed.
pub fn Bag.remove(edit self, stamp: Stamp) {
  claim @has(stamp) == (stamp == :putter)
  claim every club in old @clubs { club.stamp() == stamp or @clubs.has(club) }
  claim every club in @clubs { (old @clubs).has(club) }
  claim @clubs.size == old @clubs.size - Int(stamp != :putter and old @has(stamp))
  claim @limit == old @limit

  if stamp == :putter { return }
  at = @clubs.find_where(club => club.stamp() == stamp) else return
  _ = @clubs.remove(at)
}

// The bag mustn't lose its putter, or have a stamp twice.
pub fn Bag.can_exchange(self, outgoing: Stamp, incoming: Stamp) -> Bool {
  incoming == outgoing or (outgoing != :putter and not @has(incoming))
}

// Puts `club` in the place of the one with this stamp, or returns false if it can't.
pub fn Bag.exchange(edit self, stamp: Stamp, club: Club) -> Bool {
  spec is_free = club.stamp() == stamp or (stamp != :putter and not old @has(club.stamp()))
  claim result == (old @has(stamp) and is_free)
  claim if result { @clubs.has(club) } else { identical(self, old self) }
  claim every other in old @clubs { other.stamp() == stamp or @clubs.has(other) }
  claim if result {
    every other in @clubs {
      other == club or (other.stamp() != stamp and (old @clubs).has(other))
    }
  }

  claim @limit == old @limit and @clubs.size == old @clubs.size

  if not @can_exchange(stamp, club.stamp()) { return false }
  at = @clubs.find_where(other => other.stamp() == stamp) else return false
  @clubs[at] = club
  true
}

// Returns false if the bag holds more clubs than that.
pub fn Bag.set_limit(edit self, limit: ClubCount) -> Bool {
  claim result == (@clubs.size <= limit)
  claim @clubs == old @clubs and @limit == if result { limit } else { old @limit }

  if @clubs.size > limit { return false }
  @limit = limit
  true
}
