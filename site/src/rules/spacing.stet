// How evenly a bag's clubs are spaced, and so which of them a lower count takes out.
import ./bag { Bag }
import ./catalog { Stamp }
import ./club { Club }
import ./gaps
import ./player { Player }

// The sum of the gaps' squares is least when the clubs are evenly spaced.
pub fn unevenness(carries: [Int]) -> Int { gaps.between(carries).sum(gap => gap.width().pow(2)) }

pub fn carries_without(player: Player, bag: Bag, club: Club) -> List<Int> {
  var rest = copy bag
  rest.remove(club.stamp())
  player.carries(rest)
}

// Returns the club whose loss would leave the most even set, or none if there are only locked clubs
// and the putter.
pub fn least_missed(player: Player, bag: Bag, locked: Set<Stamp>) -> Club? {
  claim (result is none) == every club in bag.clubs { club.is_putter() or locked.has(club.stamp()) }
  claim if result is some(club) {
    bag.clubs.has(club) and not club.is_putter() and not locked.has(club.stamp())
  }

  carries = player.carries(bag)

  // Without a mark past each end of the set, the longest and shortest clubs would be free to lose.
  beyond = (try carries.max()) + (try carries.min())
  clubs = bag.clubs.filter(club => not club.is_putter() and not locked.has(club.stamp()))
  clubs.min_by(club => unevenness(carries_without(player, bag, club) + [0, beyond]))
}
