// Where each club in a bag lands, and which stretches that leaves uncovered or covered twice.
import ./bag { Bag }
import ./club { Club }
import ./gaps { Ease, Gap }
import ./player { Carry, Player }

pub data Landing { club: Club, carry: Carry }
pub data Overlap { shorter: Club, longer: Club, shared: Gap }

// `gaps` starts with the widest, and the other lists run from the tee outward.
pub data Coverage {
  landings: List<Landing>,
  gaps: List<Gap>,
  uncovered: List<Gap>,
  overlaps: List<Overlap>,
}

pub fn Coverage.new(player: Player, bag: Bag, ease: Ease) -> Coverage {
  claim every landing in result.landings { landing.carry == player.carry(landing.club) }

  // The gap that the page calls the widest really is.
  claim every gap: Gap {
    if gaps.is_gap(player.carries(bag), gap.near, gap.far) {
      result.gaps.has(gap) and gap.width() <= result.gaps[0].width()
    }
  }

  clubs = bag.in_order().reversed().filter(club => not club.is_putter())
  landings =
    clubs.map(club => Landing { club, carry: player.carry(club) }).sorted_by(it => it.carry.yards)
  found = gaps.between(player.carries(bag))
  Coverage {
    gaps: gaps.widest_first(found),
    uncovered: found.filter_map(gap => gap.uncovered(ease)),
    overlaps: overlaps(landings, ease),
    landings,
  }
}

fn overlaps(landings: [Landing], ease: Ease) -> List<Overlap> {
  var found = List<Overlap>()
  for i in 1..landings.size {
    (shorter, longer) = (landings[i - 1], landings[i])
    if gaps.doubled(shorter.carry.yards, longer.carry.yards, ease) is some(shared) {
      found.push(Overlap { shorter: shorter.club, longer: longer.club, shared })
    }
  }

  found
}

// Returns the shorter and the longer club at the ends of one of this bag's gaps.
pub fn Coverage.clubs_around(self, gap: Gap) -> (Club, Club)? {
  shorter = try @landings.last_where(landing => landing.carry.yards == gap.near)
  longer = try @landings.first_where(landing => landing.carry.yards == gap.far)
  (shorter.club, longer.club)
}

// Returns how many yards shorter the next club down carries.
pub fn Coverage.step_below(self, club: Club) -> Int? {
  at = try @landings.find_where(landing => landing.club == club)
  if at == 0 { return none }
  @landings[at].carry.yards - @landings[at - 1].carry.yards
}

// Returns what's uncovered between this club and the next one down.
pub fn Coverage.hole_below(self, club: Club, ease: Ease) -> Gap? {
  gap = try @gaps.first_where(it => @clubs_around(it) is some((_, longer)) and longer == club)
  gap.uncovered(ease)
}
