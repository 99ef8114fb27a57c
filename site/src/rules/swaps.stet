// What a swap has to do before it may be suggested.
import ./bag { Bag }
import ./catalog { Stamp }
import ./club { Club }
import ./gaps { Gap }
import ./narrowing { improves, is_widest_left, remainder }
import ./player { Player }
import ./pricing { Dollars, Pricing }
import ./situation { Situation }
import ./spending { suits }

// A swap with nothing `outgoing` fills a free place.
pub data Swap { outgoing: Club?, incoming: Club }

pub fn Swap.is_bend(self) -> Bool { @outgoing?.with_bend(@incoming.bend) == @incoming }

// The incoming club is in, the outgoing one is out, and no other has come or gone.
pub spec fn Swap.was_made(self, before: Bag, after: Bag) -> Bool {
  after.clubs.has(@incoming)
    and (every club in before.clubs { club == @outgoing or after.clubs.has(club) })
    and every club in after.clubs {
      club == @incoming or (club != @outgoing and before.clubs.has(club))
    }
}

// Returns the bag as the swap would leave it, or none if the swap doesn't suit this bag.
pub fn Swap.made_in(self, bag: Bag) -> Bag? {
  claim if result is some(after) { after.limit == bag.limit and @was_made(bag, after) }
  claim (result is not none) == match @outgoing {
    some(club) => bag.clubs.has(club) and bag.can_exchange(club.stamp(), @incoming.stamp())
    none => bag.clubs.size < bag.limit and not bag.has(@incoming.stamp())
  }

  var after = copy bag
  is_made = match @outgoing {
    some(club) => bag.clubs.has(club) and after.exchange(club.stamp(), @incoming)
    none => after.add(@incoming)
  }

  if is_made { after } else { none }
}

// Only `check` can make one of these. `left` is the widest part of the gap that remains, and
// `charge` is what the swap adds to the total, if the fitting has prices.
pub type Suggestion {
  pub readonly gap: Gap,
  pub readonly swap: Swap,
  pub readonly left: Gap,
  pub readonly charge: Dollars?,
}

// Each locked club is still in the bag, built just as it was.
pub spec fn spares(locked: Set<Stamp>, before: Bag, after: Bag) -> Bool {
  every club in before.clubs { not locked.has(club.stamp()) or after.clubs.has(club) }
}

pub spec fn Suggestion.is_sound(self, situation: Situation) -> Bool {
  (player, bag) = (situation.player, situation.bag)
  @swap.made_in(bag) is some(after)
    and spares(situation.locked, bag, after)
    and improves(@gap, player.carries(bag), player.carries(after))
    and is_widest_left(@left, @gap, player.carries(after))
    and @is_priced_right(situation.pricing, bag, after)
}

pub spec fn Suggestion.is_priced_right(self, pricing: Pricing?, before: Bag, after: Bag) -> Bool {
  terms = pricing else return @charge is none
  @charge is some(charge)
    and terms.total(before) + charge == terms.total(after)
    and suits(terms, @swap.incoming, @gap.width() - @left.width(), before, after)
}

// All that the suggestion's card said of the clubs and the gap has come true.
pub spec fn Suggestion.was_kept(self, player: Player, before: Bag, after: Bag) -> Bool {
  @swap.was_made(before, after)
    and improves(@gap, player.carries(before), player.carries(after))
    and any left: Gap {
      is_widest_left(left, @gap, player.carries(after))
        and left.far - left.near == @left.far - @left.near
    }
}

// Tries the swap, and works out every distance and price afresh to see whether it helps.
pub fn check(situation: Situation, gap: Gap, swap: Swap) -> Suggestion? {
  claim if result is some(found) {
    found.gap == gap and found.swap == swap and found.is_sound(situation)
  }

  // A swap that helps, and spares the locked clubs, is passed over only if there are prices and it
  // doesn't suit them.
  spec player = situation.player
  spec before = situation.bag
  claim if swap.made_in(before) is some(after)
      and spares(situation.locked, before, after)
      and improves(gap, player.carries(before), player.carries(after)) {
    result is not none
      or (situation.pricing is some(terms) and every left: Gap {
        if is_widest_left(left, gap, player.carries(after)) {
          not suits(terms, swap.incoming, gap.width() - left.width(), before, after)
        }
      })
  }

  if swap.outgoing is some(club) and situation.locked.has(club.stamp()) { return none }
  bag = situation.bag
  (incoming, after) = (swap.incoming, try swap.made_in(bag))

  // The prices come first, since they're much quicker to work out than the flights.
  var charge: Dollars? = none, is_bought = false
  if situation.pricing is some(terms) {
    charge = try spending.allowed_charge(terms, incoming, bag, after)
    is_bought = spending.is_purchase(terms, incoming, bag)
  }

  left = try remainder(gap, situation.player.carries(bag), situation.player.carries(after))
  if is_bought and gap.width() - left.width() < spending.least_gain { return none }
  Suggestion { gap, swap, left, charge }
}
