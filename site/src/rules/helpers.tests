// What several files of the rules' tests share.
import ./bag { Bag }
import ./fitting { Fitting }
import ./gaps { Gap }
import ./player { Player }
import ./situation { Situation }
import ./swaps { Suggestion, Swap }

// There are no prices and no locks.
pub fn unrestricted(player: Player, bag: Bag) -> Situation {
  Situation { player, bag, pricing: none, locked: Set() }
}

// Returns the bag's gaps, starting with the widest.
pub fn gaps_in(player: Player, bag: Bag) -> List<Gap> {
  gaps.widest_first(gaps.between(player.carries(bag)))
}

// A plain model of a needless sale. If the card sells an untried build, it returns the least that a
// bend of the member's own head of that name would leave of the gap.
pub fn left_by_bending(fitting: Fitting, card: Suggestion) -> Int? {
  (player, bag, sold) = (Player(fitting.measured), fitting.bag, card.swap.incoming)
  own = try (try fitting.pricing).own.find(sold.stamp())
  if own.head == sold.head or bag.has_head(sold.head) or player.carry(sold).is_measured {
    return none
  }

  club = bag.clubs.first_where(it => it.head == own.head) else own
  bends = List.filled_by(9, i => Swap { ..card.swap, incoming: club.with_bend(i - 4) })
  bends
    .filter_map(swap => swaps.check(unrestricted(player, bag), card.gap, swap)?.left.width())
    .min()
}
