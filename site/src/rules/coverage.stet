// Where each club in a bag lands, and which stretches that leaves uncovered or covered twice.
import ./bag { Bag }
import ./club { Club }
import ./gaps { Ease, Gap }
import ./player { Carry, Player }

pub data Landing { club: Club, carry: Carry }
pub data Overlap { shorter: Club, longer: Club, shared: Gap }

// `gaps` starts with the widest, and the other lists run from the tee outward.
pub data Coverage {
  landings: List<Landing>,
  gaps: List<Gap>,
  uncovered: List<Gap>,
  overlaps: List<Overlap>,
}

// A yard is named by its near end, so a carry of 100 that can be eased by 18 covers 82 to 99.
spec fn covers(carry: Int, ease: Int, yard: Int) -> Bool { carry - ease <= yard < carry }

// Nothing counts that's short of the shortest club, or beyond the longest.
spec fn is_uncovered(carries: [Int], ease: Int, yard: Int) -> Bool {
  (any carry in carries { carry <= yard })
    and (any carry in carries { yard < carry })
    and every carry in carries { not covers(carry, ease, yard) }
}

// Both clubs cover this yard of the fairway, and they land within a third of the ease of each
// other.
spec fn is_doubled(shorter: Int, longer: Int, ease: Int, yard: Int) -> Bool {
  yard >= 0
    and covers(shorter, ease, yard)
    and covers(longer, ease, yard)
    and shorter <= longer <= shorter + ease / 3
}

spec fn is_shared(stretch: Gap, shorter: Int, longer: Int, ease: Int) -> Bool {
  every yard: Int {
    (stretch.near <= yard < stretch.far) == is_doubled(shorter, longer, ease, yard)
  }
}

// Counts the pairs of neighbors that double up, among the first `count` landings.
spec fn doubling_neighbors(landings: [Landing], ease: Int, count: Int) -> Int {
  range_list(1, min(count, landings.size)).count(i => {
    shorter = landings[i - 1].carry.yards
    is_doubled(shorter, landings[i].carry.yards, ease, shorter - 1)
  })
}

pub fn Coverage.new(player: Player, bag: Bag, ease: Ease) -> Coverage {
  // Every club but the putter lands once, at its own carry.
  claim is_permutation(
    result.landings.map(landing => landing.club),
    bag.clubs.filter(club => not club.is_putter()),
  )
  claim every landing in result.landings { landing.carry == player.carry(landing.club) }
  claim every i in 1..result.landings.size {
    result.landings[i - 1].carry.yards <= result.landings[i].carry.yards
  }

  // No gap is made up or missed, and the one that the page calls the widest really is.
  claim every gap in result.gaps { gaps.is_gap(player.carries(bag), gap.near, gap.far) }
  claim every gap: Gap {
    if gaps.is_gap(player.carries(bag), gap.near, gap.far) {
      result.gaps.has(gap) and gap.width() <= result.gaps[0].width()
    }
  }

  // Just the yards that no club covers are marked, and none is counted twice.
  claim every yard: Int {
    (any stretch in result.uncovered { stretch.near <= yard < stretch.far })
      == is_uncovered(player.carries(bag), ease, yard)
  }

  claim gaps.are_in_order(result.uncovered)

  // Each overlap names two of the bag's clubs that double up, and just the yards that both cover.
  claim every overlap in result.overlaps {
    bag.clubs.has(overlap.shorter)
      and bag.clubs.has(overlap.longer)
      and overlap.shorter != overlap.longer
      and not overlap.shorter.is_putter()
      and not overlap.longer.is_putter()
      and is_shared(
        overlap.shared,
        player.carry(overlap.shorter).yards,
        player.carry(overlap.longer).yards,
        ease,
      )
  }

  // No yard that's covered twice goes unmarked, even where a third club lands between the two.
  claim every far in 0..result.landings.size {
    every near in 0..far {
      every yard: Int {
        if is_doubled(
          result.landings[near].carry.yards,
          result.landings[far].carry.yards,
          ease,
          yard,
        ) {
          any overlap in result.overlaps { overlap.shared.near <= yard < overlap.shared.far }
        }
      }
    }
  }

  // The scoreboard's count of pairs has each pair of neighbors once.
  claim result.overlaps.size == doubling_neighbors(result.landings, ease, result.landings.size)

  landings = land_each_club(player, bag)
  found = gaps.between(player.carries(bag))
  Coverage {
    gaps: gaps.widest_first(found),
    uncovered: uncovered(found, ease),
    overlaps: overlaps(landings, ease),
    landings,
  }
}

fn land_each_club(player: Player, bag: Bag) -> List<Landing> {
  claim is_permutation(
    result.map(landing => landing.club),
    bag.clubs.filter(club => not club.is_putter()),
  )
  claim every landing in result { bag.clubs.has(landing.club) and not landing.club.is_putter() }
  claim every i in 1..result.size { result[i - 1].club != result[i].club }
  claim every i in 1..result.size { result[i - 1].carry.yards <= result[i].carry.yards }

  shortest_first = bag.in_order().reversed()
  clubs = shortest_first.filter(club => not club.is_putter())
  unsorted = clubs.map(club => Landing { club, carry: player.carry(club) })
  spec before = unsorted
  landings = unsorted.sorted_by(it => it.carry.yards)
  prove is_permutation(shortest_first, bag.clubs)
  proof permutation_filter(shortest_first, bag.clubs, club => not club.is_putter())
  prove identical(before.map(landing => landing.club), clubs)
  proof permutation_map(landings, before, landing => landing.club)
  prove bag.clubs.all_distinct(club => club)
  proof permutation_distinct(shortest_first, bag.clubs, club => club)
  prove clubs.all_distinct(club => club)
  prove before.all_distinct(landing => landing.club)
  proof permutation_distinct(landings, before, landing => landing.club)
  landings
}

fn uncovered(found: [Gap], ease: Ease) -> List<Gap> {
  claim every yard: Int {
    (any stretch in result { stretch.near <= yard < stretch.far })
      == any gap in found { gap.near <= yard < gap.far - ease }
  }

  claim if gaps.are_in_order(found) { gaps.are_in_order(result) }

  found.filter_map(gap => gap.uncovered(ease))
}

fn overlaps(landings: [Landing], ease: Ease) -> List<Overlap> {
  proved require every i in 1..landings.size {
    landings[i - 1].carry.yards <= landings[i].carry.yards
  }

  claim result.size == doubling_neighbors(landings, ease, landings.size)
  claim every overlap in result {
    any i in 1..landings.size {
      overlap.shorter == landings[i - 1].club
        and overlap.longer == landings[i].club
        and is_shared(overlap.shared, landings[i - 1].carry.yards, landings[i].carry.yards, ease)
    }
  }

  claim every i in 1..landings.size {
    every yard: Int {
      if is_doubled(landings[i - 1].carry.yards, landings[i].carry.yards, ease, yard) {
        any overlap in result { overlap.shared.near <= yard < overlap.shared.far }
      }
    }
  }

  var found = List<Overlap>()
  for i in 1..landings.size {
    invariant found.size == doubling_neighbors(landings, ease, i)

    (shorter, longer) = (landings[i - 1], landings[i])
    if gaps.doubled(shorter.carry.yards, longer.carry.yards, ease) is some(shared) {
      found.push(Overlap { shorter: shorter.club, longer: longer.club, shared })
    }
  }

  found
}

pub fn Coverage.uncovered_yards(self) -> Int { @uncovered.sum(stretch => stretch.width()) }

// Returns the shorter and the longer club at the ends of one of this bag's gaps.
pub fn Coverage.clubs_around(self, gap: Gap) -> (Club, Club)? {
  shorter = try @landings.last_where(landing => landing.carry.yards == gap.near)
  longer = try @landings.first_where(landing => landing.carry.yards == gap.far)
  (shorter.club, longer.club)
}

// Returns how many yards shorter the next club down carries.
pub fn Coverage.step_below(self, club: Club) -> Int? {
  at = try @landings.find_where(landing => landing.club == club)
  if at == 0 { return none }
  @landings[at].carry.yards - @landings[at - 1].carry.yards
}

// Returns what's uncovered between this club and the next one down.
pub fn Coverage.hole_below(self, club: Club, ease: Ease) -> Gap? {
  gap = try @gaps.first_where(it => @clubs_around(it) is some((_, longer)) and longer == club)
  gap.uncovered(ease)
}
