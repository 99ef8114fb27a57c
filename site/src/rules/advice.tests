import random
import ./bag { Bag, ClubCount }
import ./helpers { gaps_in, unrestricted }
import ./measurements { Shot, Yards }
import ./sample

test "the hole below the pitching wedge gets two gap wedges and a bend" {
  (player, bag) = (Player(sample.measured()), Bag.standard())
  found =
    suggest(unrestricted(player, bag), gaps_in(player, bag)[0]).map(suggestion => suggestion.swap)
  expect found.map(swap => swap.incoming.stamp()) == [:gap, :gap, :sand]
  expect found[0].incoming == Club.stock(:wedge_50)
  expect found[0].outgoing != found[1].outgoing
  expect found[2].is_bend() and found[2].incoming.bend == -4
}

test "a free place is filled before any club is given up" {
  player = Player(sample.measured())
  var bag = Bag.standard()
  bag.remove(:iron_4)
  expect suggest(unrestricted(player, bag), gaps_in(player, bag)[0])[0].swap.outgoing is none
}

test "taking the best swap again and again narrows the widest gap, and comes to an end" {
  player = Player(
    each(
      sample.measured(),
      sample.measured(driver: 140, iron: 95, wedge: 70),
      sample.measured(driver: 280, iron: 180, wedge: 140),
    )
  )
  var bag = Bag.standard(), turns = 0
  first = gaps_in(player, bag)[0]
  while suggest(unrestricted(player, bag), gaps_in(player, bag)[0]).first() is some(best) {
    bag = best.swap.made_in(bag) else panic("the swap couldn't be made")
    turns += 1
    expect gaps_in(player, bag)[0].width() <= best.gap.width() and turns < 40
  }

  expect gaps_in(player, bag)[0].width() < first.width()
}

// A plain model, which looks from one yard to the nearest carry on each side.
fn span_at(carries: [Int], yard: Int) -> Int? {
  (try carries.filter(carry => carry > yard).min())
    - (try carries.filter(carry => carry <= yard).max())
}

test "in any bag, a suggestion leaves just the gap that it promises" (
  heads: List<Head>,
  limit: ClubCount,
  driver: Yards,
  iron: Yards,
  wedge: Yards,
) {
  set_time_limit(120s)
  player = Player(sample.measured(driver: driver, iron: iron, wedge: wedge))
  var bag = Bag.putter_only(limit)
  for head in heads { _ = bag.add(Club.stock(head)) }
  gap = gaps_in(player, bag).first() else return
  for found in suggest(unrestricted(player, bag), gap) {
    kept = bag.clubs.filter(club => club != found.swap.outgoing and not club.is_putter())
    after = (kept + [found.swap.incoming]).map(club => Int(player.carry(club).yards))
    spans =
      List.filled_by(gap.width(), i => span_at(after, gap.near + i) else panic("an end was lost"))
    expect spans.max() == found.left.width() and found.left.width() < gap.width()
    expect after.size + 1 <= limit
  }
}

// This tries every stock head at every loft in every place, as the search doesn't.
fn can_be_narrowed(player: Player, bag: Bag, gap: Gap) -> Bool {
  places = bag.clubs.map(club => some(club)) + [none]
  clubs = Head.all.flat_map(head => Club.stock(head).at_every_loft())
  clubs.any(incoming => {
    gap.near < player.carry(incoming).yards < gap.far
      and places.any(
        outgoing => swaps.check(unrestricted(player, bag), gap, Swap { outgoing, incoming })
          is not none
      )
  })
}

test "a bag of stock clubs gets a suggestion whenever any swap would help" (seed: u64) {
  set_time_limit(120s)
  var rng = random.new(seed)
  player = Player(sample.measured())
  var bag = Bag.putter_only(ClubCount(3 + rng.below(12)))
  for _ in 0..4 + rng.below(30) { _ = bag.add(Club.stock(Head.all[rng.below(Head.all.size)])) }

  found = gaps_in(player, bag)
  for gap in found[..min(4, found.size)] {
    expect suggest(unrestricted(player, bag), gap).is_empty() != can_be_narrowed(player, bag, gap)
  }
}

// Returns a bag, and a member who has also tried other heads of its clubs' names.
fn draw_trials(seed: u64) -> (Player, Bag) {
  var rng = random.new(seed), measured = sample.measured()
  usual = Player(sample.measured())
  var bag = Bag.putter_only(ClubCount(4 + rng.below(5)))
  heads = Head.all.filter(head => Head.all.count(other => other.stamp == head.stamp) > 1)
  for _ in 0..30 {
    _ = bag.add(Club.stock(heads[rng.below(heads.size)]).with_bend(2 * rng.below(3) - 2))
  }

  for head in heads {
    if not bag.has(head.stamp) or rng.below(4) == 0 { continue }
    club = Club.stock(head)
    yards = Yards(usual.carry(club).yards + rng.below(25) - 12)
    measured.record(Shot { club, yards })
  }

  (Player(measured), bag)
}

fn squared_gaps_after(player: Player, bag: Bag, swap: Swap) -> Int {
  carries = player.carries(swap.made_in(bag) else panic("the swap couldn't be made")).sorted()
  List.filled_by(carries.size - 1, i => (carries[i + 1] - carries[i]).pow(2)).sum()
}

test "after any trials, the search misses no gap, and passes over no measured build" (seed: u64) {
  set_time_limit(120s)
  (player, bag) = draw_trials(seed)
  for gap in gaps.between(player.carries(bag)) {
    found = suggest(unrestricted(player, bag), gap)
    expect found.is_empty() != can_be_narrowed(player, bag, gap)
    best = found.first()?.swap else continue

    // No measured build would space the clubs more evenly, in the same club's place.
    for incoming, _ in player.measured.yards {
      rival = Swap { outgoing: best.outgoing, incoming }
      if swaps.check(unrestricted(player, bag), gap, rival) is not none {
        expect squared_gaps_after(player, bag, best) <= squared_gaps_after(player, bag, rival)
      }
    }
  }
}
