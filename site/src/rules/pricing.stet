// What it takes to get from the clubs that a member owns to a bag, and what that costs.
import json { Json }
import ./bag { Bag }
import ./catalog { Family, Head }
import ./club { Club }

pub type Dollars = Int

// A new club costs this however it's built.
table new_price(family: Family) -> Dollars {
  :driver => 450
  :wood   => 280
  :hybrid => 220
  :iron   => 140
  :wedge  => 160
  :putter => 200
}

const loft_price = 8
const shaft_price = 60
const length_price = 15
const weight_price = 5

pub const largest_budget = 9999

pub type Budget = Int where 0 <= it <= largest_budget

// No price is stored, so a total can't depend on the steps that led to a bag.
pub data Pricing { own: Bag, budget: Budget? = none }

pub Pricing is Json

pub type Job = keep | alter(own: Club) | buy

pub fn Pricing.job(self, club: Club) -> Job {
  claim (result == :keep) == @own.clubs.has(club)
  claim (result == :buy) == every own in @own.clubs { own.head != club.head }
  claim if result is :alter(own) { @own.clubs.has(own) and own.head == club.head }

  own = @own.find_head(club.head) else return :buy
  if own == club { :keep } else { :alter(own) }
}

// The shop's price list for work on a club that the member owns.
spec fn listed_price(own: Club, club: Club) -> Int {
  8 * Int(own.loft() != club.loft() and club.head.model != :adjustable)
    + 60 * Int(own.shaft != club.shaft)
    + 15 * Int(own.length() != club.length() and own.shaft == club.shaft)
    + 5 * Int(own.added_grams != club.added_grams)
}

pub fn Pricing.price(self, club: Club) -> Dollars {
  claim every own in @own.clubs { own.head != club.head or result == listed_price(own, club) }
  claim (any own in @own.clubs { own.head == club.head }) or result == new_price(club.family())

  // Whatever is done to a head that the member owns, it costs less than any new club.
  claim result >= 0 and every own in @own.clubs {
    own.head != club.head or every family: Family { result < new_price(family) }
  }

  match @job(club) {
    :keep => 0
    :alter(own) => alteration_price(own, club)
    :buy => new_price(club.family())
  }
}

fn alteration_price(own: Club, club: Club) -> Dollars {
  var price = 0
  if club.bend != own.bend and club.head.model != :adjustable { price += loft_price }
  if club.shaft != own.shaft {
    price += shaft_price
  } else if club.extension != own.extension {
    price += length_price
  }

  if club.added_grams != own.added_grams { price += weight_price }
  price
}

pub fn Pricing.total(self, bag: Bag) -> Dollars {
  claim result == bag.clubs.sum(club => @price(club))

  // A member who takes only their own clubs pays nothing, however many are left at home.
  claim if every club in bag.clubs { @own.clubs.has(club) } { result == 0 }

  bag.clubs.sum(club => @price(club))
}

// The order that its clubs are kept in is the only trace that a bag has of how it came about.
pub proof fn steps_are_ignored(pricing: Pricing, a: Bag, b: Bag) {
  require is_permutation(a.clubs, b.clubs)
  claim pricing.total(a) == pricing.total(b)
}

// Returns how far the total is above the budget, if it is.
pub fn Pricing.overrun(self, bag: Bag) -> Dollars? {
  claim (result is not none) == (@budget is some(budget) and @total(bag) > budget)
  claim if result is some(excess) and @budget is some(budget) { budget + excess == @total(bag) }

  excess = @total(bag) - try @budget
  if excess > 0 { excess } else { none }
}

// Returns the member's own build of this head, if they have one and it's been left at home.
pub fn Pricing.at_home(self, bag: Bag, head: Head) -> Club? {
  claim every own: Club {
    (result == own) == (@own.clubs.has(own) and own.head == head and not bag.has_head(head))
  }

  if bag.has_head(head) { none } else { @own.find_head(head) }
}

// Returns them from the driver down.
pub fn Pricing.left_at_home(self, bag: Bag) -> List<Club> {
  claim every own: Club {
    result.has(own) == (@own.clubs.has(own) and every club in bag.clubs { club.head != own.head })
  }

  @own.in_order().filter(own => not bag.has_head(own.head))
}
