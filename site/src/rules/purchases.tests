import random
import ./advice { suggest }
import ./catalog { Head }
import ./fitting { Fitting }
import ./helpers { gaps_in, left_by_bending, unrestricted }
import ./measurements { Shot }
import ./player { Player }
import ./sample

test "a head at a loft that the bag's club bends to is passed over, though nothing is owned" {
  situation = sample.member().situation()
  (gap, outgoing) = (Gap { near: 85, far: 118 }, Club.stock(:wedge_56))
  for (bend, is_passed_over) in [(0, true), (-1, false)] {
    swap = Swap { outgoing, incoming: Club.stock(:wedge_54).with_bend(bend) }
    sale = check(situation, gap, swap) else panic("it doesn't narrow the gap")
    expect repeats_a_bend(situation, gap, swap) == is_passed_over
    expect own_bend_instead(sale, situation) is none
  }
}

test "a head that was measured in the gap is offered, though the old one bends to its loft" {
  (kept, tried) = (Club.stock(:wedge_56), Club.stock(:wedge_54))
  var measured = sample.measured()
  measured.record(Shot { club: kept, yards: 85 })
  measured.record(Shot { club: tried, yards: 96 })
  var bag = Bag.putter_only(4)
  for head in [Head.cavity_pitching, :wedge_56, :wedge_60] { expect bag.add(Club.stock(head)) }

  // The bend would carry only 90, and leave 28 yards.
  found = suggest(unrestricted(Player(measured), bag), Gap { near: 85, far: 118 })
  expect found.first_where(it => it.swap.incoming == tried)?.left.width() == 22
}

// The member owns heads that have rivals in the catalog. Some are bent, and some are left at home.
fn draw_owner(edit rng: random.Rng) -> Fitting {
  var fitting = sample.member()
  heads = Head.all.filter(head => Head.all.count(other => other.stamp == head.stamp) > 1)
  fitting.apply(:remove(:hybrid_4))
  for _ in 0..12 {
    club = Club.stock(heads[rng.below(heads.size)]).with_bend(rng.below(5) - 2)
    fitting.apply(:add(club.head))
    fitting.apply(:rebuild(club.stamp(), club))
  }

  fitting.apply(:mark_as_own)
  for _ in 0..rng.below(4) { fitting.apply(:remove(heads[rng.below(heads.size)].stamp)) }
  for _ in 0..rng.below(4) { fitting.apply(:lock(heads[rng.below(heads.size)].stamp)) }

  fitting
}

test "whatever the member owns, a bend that does as well takes the place of a sale" (seed: u64) {
  set_time_limit(120s)
  var rng = random.new(seed)
  fitting = draw_owner(edit rng)
  situation = fitting.situation()
  gap = gaps_in(situation.player, fitting.bag)[rng.below(2)]
  cards = suggest(situation, gap)
  for card in cards {
    expect not (left_by_bending(fitting, card) is some(left) and left <= card.left.width())
    expect cards.count(it => it.swap == card.swap) == 1
  }

  // These own clubs are stock but for their lofts, so the search ranks the swaps just as it does
  // without prices. Those cards show which sales it would have made.
  for unpriced in suggest(Situation { ..situation, pricing: none }, gap) {
    sale = check(situation, gap, unpriced.swap) else continue
    if left_by_bending(fitting, sale) is some(left) and left <= sale.left.width() {
      expect cards.any(card => {
        card.swap.outgoing == sale.swap.outgoing
          and card.swap.incoming.head == fitting.pricing?.own.find(sale.swap.incoming.stamp())?.head
          and card.left.width() <= sale.left.width()
      })

      var after = copy fitting
      after.apply(:accept(sale))
      expect after == fitting
    }
  }
}
