// The search for good swaps. It only proposes them, and `swaps.check` decides.
import ./builds
import ./catalog { Head }
import ./club { Club }
import ./gaps { Gap }
import ./player { Player }
import ./pricing { Pricing }
import ./purchases { is_fit_to_offer, own_bend_instead, repeats_a_bend }
import ./situation { Situation }
import ./spacing { carries_without, unevenness }
import ./swaps { Suggestion, Swap }

const most_new_clubs = 2

// Returns the best few swaps for a gap, which are new clubs to build, and a bend if one would help.
pub fn suggest(situation: Situation, gap: Gap) -> List<Suggestion> {
  claim every card in result { card.gap == gap and is_fit_to_offer(card, situation) }

  ranked = ranked_swaps(situation, gap)
  cards = shortlist(situation, gap, ranked)
  with_own_heads(situation, cards)
}

// Whether the gap would have a suggestion if the member had no budget.
pub fn would_help_without_budget(situation: Situation, gap: Gap) -> Bool {
  terms = situation.pricing else return false
  if terms.budget is none { return false }
  not suggest(Situation { ..situation, pricing: Pricing { ..terms, budget: none } }, gap).is_empty()
}

// Pairs each build that lands inside the gap with each club that could make way, best first.
fn ranked_swaps(situation: Situation, gap: Gap) -> List<Swap> {
  (player, bag) = (situation.player, situation.bag)
  var ways: List<(Club?, List<Int>)> = []
  if bag.has_room() { ways.push((none, player.carries(bag))) }
  for club in bag.clubs { ways.push((club, carries_without(player, bag, club))) }

  var scored = List<(Int, Swap)>()
  for incoming in builds_to_try(situation) {
    yards: Int = player.carry(incoming).yards
    if not (gap.near < yards < gap.far) { continue }
    for way in ways {
      (outgoing, others) = way
      swap = Swap { outgoing, incoming }
      scored.push((unevenness(others + [yards]) + bother(player, swap), swap))
    }
  }

  scored.sorted_by(entry => entry.0).map(entry => entry.1)
}

fn builds_to_try(situation: Situation) -> List<Club> {
  heads = Head.all.filter(head => head != :putter)
  clubs = heads.map(head => builds.for_head(situation.bag, head, situation.pricing))
  situation.player.measured.yards.keys() + clubs.flat_map(club => club.at_every_loft())
}

// Settles a near tie in favor of a stock loft, and of keeping the clubs that the member knows.
fn bother(player: Player, swap: Swap) -> Int {
  loses_measured = swap.outgoing is some(club) and player.measured.yards.has(club)
  6 * swap.incoming.bend.abs() + (if loses_measured { 40 } else { 0 })
}

// Takes the first few swaps that pass the check, and aren't too like each other.
fn shortlist(situation: Situation, gap: Gap, ranked: [Swap]) -> List<Suggestion> {
  claim every card in result { card.gap == gap and card.is_sound(situation) }

  var chosen = List<Suggestion>()
  for swap in ranked {
    if not adds_variety(swap, chosen) or repeats_a_bend(situation, gap, swap) { continue }
    if swaps.check(situation, gap, swap) is some(found) { chosen.push(found) }
  }

  chosen
}

fn adds_variety(swap: Swap, chosen: [Suggestion]) -> Bool {
  alike = chosen.filter(other => other.swap.is_bend() == swap.is_bend())
  if swap.is_bend() { return alike.is_empty() }
  alike.size < most_new_clubs and alike.all(other => {
    other.swap.outgoing != swap.outgoing or other.swap.incoming.stamp() != swap.incoming.stamp()
  })
}

// Gives each needless sale's place to a bend of the member's own head. If another card bends that
// club too, the two become one: the better, in the earlier place.
fn with_own_heads(situation: Situation, cards: [Suggestion]) -> List<Suggestion> {
  proved require every card in cards { card.is_sound(situation) }
  claim every card in result {
    is_fit_to_offer(card, situation) and any first in cards { first.gap == card.gap }
  }

  var kept = List<Suggestion>()
  for first in cards {
    card = own_bend_instead(first, situation) else first
    match kept.find_where(other => bend_one_club(other.swap, card.swap)) {
      some(at) => if card.left.width() < kept[at].left.width() { kept[at] = card }
      none => kept.push(card)
    }
  }

  kept
}

fn bend_one_club(a: Swap, b: Swap) -> Bool {
  a.is_bend() and b.is_bend() and a.outgoing == b.outgoing
}
