// The search for good swaps. It only proposes them, and `swaps.check` decides.
import ./builds
import ./catalog { Head }
import ./club { Club }
import ./gaps { Gap }
import ./player { Player }
import ./pricing { Pricing }
import ./situation { Situation }
import ./spacing { carries_without, unevenness }
import ./swaps { Suggestion, Swap }

const most_new_clubs = 2

// Returns the best few swaps for a gap, which are new clubs to build, and a bend if one would help.
// The member's own head stands in for a new one wherever it does as well.
pub fn suggest(situation: Situation, gap: Gap) -> List<Suggestion> {
  claim every found in result { found.gap == gap and found.is_sound(situation) }

  claim every found in result { not found.is_needless_sale(situation) }

  var chosen = List<Suggestion>()
  for swap in ranked_swaps(situation, gap) {
    if not adds_variety(swap, chosen) or is_needless(situation, gap, swap) { continue }
    if swaps.check(situation, gap, swap) is some(found) { chosen.push(found) }
  }

  one_bend_each(chosen.map(found => found.own_bend_instead(situation) else found))
}

// A bend that has taken a sale's place may be of a club that already has a card. The better of the
// two is kept, in the earlier place.
fn one_bend_each(cards: [Suggestion]) -> List<Suggestion> {
  claim every card in result { cards.has(card) }

  var kept = List<Suggestion>()
  for card in cards {
    twin = kept.find_where(
      it => it.swap.is_bend() and card.swap.is_bend() and it.swap.outgoing == card.swap.outgoing
    )
    match twin {
      some(at) => if card.left.width() < kept[at].left.width() { kept[at] = card }
      none => kept.push(card)
    }
  }

  kept
}

// Whether the gap would have a suggestion if the member had no budget.
pub fn would_help_without_budget(situation: Situation, gap: Gap) -> Bool {
  terms = situation.pricing else return false
  if terms.budget is none { return false }
  not suggest(Situation { ..situation, pricing: Pricing { ..terms, budget: none } }, gap).is_empty()
}

fn adds_variety(swap: Swap, chosen: [Suggestion]) -> Bool {
  alike = chosen.filter(other => other.swap.is_bend() == swap.is_bend())
  if swap.is_bend() { return alike.is_empty() }
  alike.size < most_new_clubs and alike.all(other => {
    other.swap.outgoing != swap.outgoing or other.swap.incoming.stamp() != swap.incoming.stamp()
  })
}

// Pairs each build that lands inside the gap with each club that could make way, best first.
fn ranked_swaps(situation: Situation, gap: Gap) -> List<Swap> {
  (player, bag) = (situation.player, situation.bag)
  var ways: List<(Club?, List<Int>)> = []
  if bag.has_room() { ways.push((none, player.carries(bag))) }
  for club in bag.clubs { ways.push((club, carries_without(player, bag, club))) }

  var scored = List<(Int, Swap)>()
  for incoming in builds_to_try(situation) {
    yards: Int = player.carry(incoming).yards
    if not (gap.near < yards < gap.far) { continue }
    for way in ways {
      (outgoing, others) = way
      swap = Swap { outgoing, incoming }
      scored.push((unevenness(others + [yards]) + bother(player, swap), swap))
    }
  }

  scored.sorted_by(entry => entry.0).map(entry => entry.1)
}

// There's no call to buy an untried head when bending the old one to the same loft narrows the gap.
// A head that was left at home doesn't have to be bought.
fn is_needless(situation: Situation, gap: Gap, swap: Swap) -> Bool {
  claim if situation.pricing is some(terms)
      and terms.own.has_head(swap.incoming.head)
      and not situation.bag.has_head(swap.incoming.head) {
    not result
  }

  Situation { player, bag, pricing, .. } = situation
  (outgoing, incoming) = (swap.outgoing else return false, swap.incoming)
  bent = outgoing.with_bend(incoming.loft() - outgoing.head.loft)
  outgoing.stamp() == incoming.stamp()
    and outgoing.head != incoming.head
    and bent.loft() == incoming.loft()
    and not player.measured.yards.has(incoming)
    and pricing?.at_home(bag, incoming.head) is none
    and swaps.check(Situation { player, bag, pricing: none, locked: Set() }, gap, Swap {
      outgoing,
      incoming: bent,
    }) is not none
}

fn builds_to_try(situation: Situation) -> List<Club> {
  heads = Head.all.filter(head => head != :putter)
  clubs = heads.map(head => builds.for_head(situation.bag, head, situation.pricing))
  situation.player.measured.yards.keys() + clubs.flat_map(club => club.at_every_loft())
}

// Settles a near tie in favor of a stock loft, and of keeping the clubs that the member knows.
fn bother(player: Player, swap: Swap) -> Int {
  loses_measured = swap.outgoing is some(club) and player.measured.yards.has(club)
  6 * swap.incoming.bend.abs() + (if loses_measured { 40 } else { 0 })
}
