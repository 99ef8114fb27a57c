// Two rules against buying a head where a bend would do.
//
// `repeats_a_bend` looks at the bag's club, whoever owns it, and at just the new head's loft. The
// search passes over such a swap, with or without prices.
//
// `is_needless_sale` looks at the member's own head, in the bag or at home, and at every loft. The
// own head takes over such a card, and one that has gone out of date is refused.
import ./bag { Bag }
import ./builds
import ./club { Club }
import ./gaps { Gap }
import ./narrowing
import ./pricing { Pricing }
import ./situation { Situation }
import ./swaps { Suggestion, Swap, check }

// Whether the swap brings in an untried head at a loft that the outgoing club of that name can be
// bent to, and that bend narrows the gap too.
pub fn repeats_a_bend(situation: Situation, gap: Gap, swap: Swap) -> Bool {
  // A head that was left at home doesn't have to be bought.
  claim if situation.pricing is some(terms)
      and terms.own.has_head(swap.incoming.head)
      and not situation.bag.has_head(swap.incoming.head) {
    not result
  }

  Situation { player, bag, pricing, .. } = situation
  (outgoing, incoming) = (swap.outgoing else return false, swap.incoming)
  bent = outgoing.with_bend(incoming.loft() - outgoing.head.loft)

  // Only the gap is asked about. A lock on the club rules out the bend and the swap alike, and the
  // bend never costs more than the new head.
  outgoing.stamp() == incoming.stamp()
    and outgoing.head != incoming.head
    and bent.loft() == incoming.loft()
    and not player.measured.yards.has(incoming)
    and pricing?.at_home(bag, incoming.head) is none
    and Swap { outgoing, incoming: bent }.made_in(bag) is some(after)
    and narrowing.remainder(gap, player.carries(bag), player.carries(after)) is not none
}

// It's the member's own head at some loft, and otherwise just as it is in the bag, or else at home.
spec fn is_own_bend(club: Club, pricing: Pricing, bag: Bag) -> Bool {
  pricing.own.has_head(club.head)
    and if bag.has_head(club.head) {
      any held in bag.clubs { held.with_bend(club.bend) == club }
    } else {
      any own in pricing.own.clubs { own.with_bend(club.bend) == club }
    }
}

// The other card leaves the gap no wider by bending the member's own head of this name, with the
// same club making way.
spec fn is_matched_by(card: Suggestion, other: Suggestion, pricing: Pricing, bag: Bag) -> Bool {
  other.gap == card.gap
    and other.swap.outgoing == card.swap.outgoing
    and other.swap.incoming.stamp() == card.swap.incoming.stamp()
    and is_own_bend(other.swap.incoming, pricing, bag)
    and other.left.far - other.left.near <= card.left.far - card.left.near
}

// It brings in a head that has to be bought, in a build that hasn't been hit, though a bend that
// could itself be suggested does as well.
pub spec fn is_needless_sale(card: Suggestion, situation: Situation) -> Bool {
  situation.pricing is some(terms)
    and not terms.own.has_head(card.swap.incoming.head)
    and not situation.bag.has_head(card.swap.incoming.head)
    and not situation.player.measured.yards.has(card.swap.incoming)
    and any bend: Suggestion {
      is_matched_by(card, bend, terms, situation.bag) and bend.is_sound(situation)
    }
}

// Every card is like this when it's drawn, and one that still is can always be applied.
pub spec fn is_fit_to_offer(card: Suggestion, situation: Situation) -> Bool {
  card.is_sound(situation) and not is_needless_sale(card, situation)
}

// If the card is a needless sale, returns the best bend of the member's own head.
pub fn own_bend_instead(card: Suggestion, situation: Situation) -> Suggestion? {
  claim (result is not none) == is_needless_sale(card, situation)
  claim if result is some(bend) {
    situation.pricing is some(terms)
      and is_matched_by(card, bend, terms, situation.bag)
      and bend.is_sound(situation)
  }

  Situation { player, bag, pricing, .. } = situation
  (sold, terms) = (card.swap.incoming, try pricing)
  own = try terms.own.find(sold.stamp())
  if own.head == sold.head or bag.has_head(sold.head) or player.measured.yards.has(sold) {
    return none
  }

  unbent = builds.for_head(bag, own.head, pricing)
  lofts = unbent.at_every_loft()
  prove every bend: Suggestion {
    not is_matched_by(card, bend, terms, bag) or lofts.has(bend.swap.incoming)
  }

  var bends = List<Suggestion>()
  for at, incoming in lofts {
    invariant every found in bends {
      found.gap == card.gap
        and found.swap.outgoing == card.swap.outgoing
        and lofts.has(found.swap.incoming)
        and found.is_sound(situation)
    }

    invariant every bend: Suggestion {
      if is_matched_by(card, bend, terms, bag)
          and lofts[..at].has(bend.swap.incoming)
          and bend.is_sound(situation) {
        any found in bends { found.left.width() <= card.left.width() }
      }
    }

    swap = Swap { ..card.swap, incoming }
    if check(situation, card.gap, swap) is some(found) { bends.push(found) }
  }

  // Of two that leave the same gap, the one that's bent less may be no job at all.
  best = try bends.min_by(it => (it.left.width(), (it.swap.incoming.bend - unbent.bend).abs()))
  if best.left.width() <= card.left.width() { best } else { none }
}
