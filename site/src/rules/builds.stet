// Which build a head gets, whether it comes by Add a club, the Head list or a suggestion.
import ./bag { Bag }
import ./catalog { Head }
import ./club { Club }
import ./pricing { Pricing }

// Returns the bag's club with this head, or else the club that adding the head would make.
pub fn for_head(bag: Bag, head: Head, pricing: Pricing?) -> Club {
  bag.find_head(head) else brought_in(bag, head, pricing, none)
}

// A head that was left at home comes back as the member has it. Any other is built like the club
// that it replaces, if one is given, and otherwise like its nearest relative.
pub fn brought_in(bag: Bag, head: Head, pricing: Pricing?, replaced: Club?) -> Club {
  pricing?.at_home(bag, head) else replaced?.with_head(head) else built_to_match(bag, head)
}

// Gives a head the shaft, length and weight of its nearest relative in the bag.
pub fn built_to_match(bag: Bag, head: Head) -> Club {
  family = bag.clubs.filter(club => club.family() == head.stamp.family)
  nearest = family.min_by(club => (club.head.loft - head.loft).abs()) else return Club.stock(head)
  nearest.with_head(head)
}
