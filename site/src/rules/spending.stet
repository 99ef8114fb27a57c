// What a suggestion may have a member spend. A change by hand isn't held to any of this.
import ./bag { Bag }
import ./club { Club }
import ./pricing { Dollars, Pricing }

// A new head has to narrow its gap by at least this many yards.
pub const least_gain = 3

// The total isn't raised to more than the budget, and a head that was left at home comes back as
// the member has it, apart from its loft. A head that has to be bought gains three yards or more.
pub spec fn suits(pricing: Pricing, incoming: Club, gain: Int, before: Bag, after: Bag) -> Bool {
  (pricing.total(after) <= pricing.total(before) or pricing.overrun(after) is none)
    and (before.has_head(incoming.head)
      or ((gain >= 3 or pricing.own.has_head(incoming.head)) and every own in pricing.own.clubs {
        own.head != incoming.head or own.with_bend(incoming.bend) == incoming
      }))
}

// Returns what bringing the club in adds to the total. That's none if it raises the total to more
// than the budget, or rebuilds a head that was left at home.
pub fn allowed_charge(pricing: Pricing, incoming: Club, before: Bag, after: Bag) -> Dollars? {
  added = pricing.total(after) - pricing.total(before)
  if added > 0 and pricing.overrun(after) is not none { return none }
  if pricing.at_home(before, incoming.head) is some(own)
      and own.with_bend(incoming.bend) != incoming {
    return none
  }

  added
}

// Whether the club's head is neither the member's own nor already in the bag.
pub fn is_purchase(pricing: Pricing, incoming: Club, bag: Bag) -> Bool {
  pricing.job(incoming) == :buy and not bag.has_head(incoming.head)
}
