import random
import ./advice
import ./bag { ClubCount }
import ./builds
import ./catalog { Head, Shaft }
import ./club { AddedGrams, Extension }
import ./fitting { Change, Fitting }
import ./gaps { Gap }
import ./helpers { gaps_in, left_by_bending, unrestricted }
import ./measurements { Shot, Yards }
import ./player { Player }
import ./pricing { Budget }
import ./sample
import ./swaps { Swap }

test "a new head is offered for three yards and not for two, but an own head is for one" {
  (owns_it, gain, is_offered) = each((false, 2, false), (false, 3, true), (true, 1, true))
  wedge = Club.stock(:wedge_50)
  var fitting = sample.member()
  fitting.apply(:remove(:iron_5))
  if owns_it { fitting.apply(:add(:wedge_50)) }
  fitting.apply(:mark_as_own)
  fitting.apply(:remove(:gap))
  fitting.apply(:record(Shot { club: Club.stock(:wedge_56), yards: 85 }))
  fitting.apply(:record(Shot { club: wedge, yards: Yards(85 + gain) }))

  swap = Swap { outgoing: none, incoming: wedge }
  found = swaps.check(fitting.situation(), Gap { near: 85, far: 118 }, swap)
  expect (found is not none) == is_offered
}

test "a head at home isn't offered in another build, even one that was measured in the gap" {
  (own, trial) = (Club.stock(:cavity_7).with_shaft(:steel_95), Club.stock(:cavity_7))
  var fitting = sample.member()
  fitting.apply(:rebuild(:iron_7, own))
  fitting.apply(:mark_as_own)
  fitting.apply(:remove(:iron_7))
  (player, gap) = (Player(fitting.measured), Gap { near: 140, far: 160 })
  expect advice.suggest(unrestricted(player, fitting.bag), gap)[0].swap.incoming == trial
  cards = advice.suggest(fitting.situation(), gap)
  expect cards[0].swap.incoming == own and cards.all(card => card.swap.incoming != trial)
}

// A plain model of README.md's price list.
fn model_total(owned: [Club], clubs: [Club]) -> Int {
  clubs.sum(club => {
    own = owned.first_where(it => it.head == club.head) else return match club.stamp().mark {
      "Dr" => 450
      "GW" | "SW" | "LW" => 160
      "PW" => 140
      else => if club.stamp().mark.ends_with("W") {
        280
      } else if club.stamp().mark.ends_with("H") {
        220
      } else {
        140
      }
    }

    var price = if own.shaft != club.shaft {
      60
    } else if own.length() != club.length() {
      15
    } else {
      0
    }

    if own.loft() != club.loft() and club.head.model.title != "Adjustable" { price += 8 }
    price + if own.added_grams != club.added_grams { 5 } else { 0 }
  })
}

// Returns the least total that any swap which narrows the gap would leave, of those that README.md
// allows whatever the budget. It tries every build in every place, and doesn't rank them.
fn cheapest_swap(fitting: Fitting, owned: [Club], gap: Gap) -> Int? {
  (player, bag) = (Player(fitting.measured), fitting.bag)
  var totals = List<Int>()
  for head in Head.all {
    (held, own) =
      (bag.clubs.first_where(it => it.head == head), owned.first_where(it => it.head == head))
    var tried = (held else own else builds.built_to_match(bag, head)).at_every_loft()
    if held is not none or own is none {
      tried.extend(fitting.measured.yards.keys().filter(it => it.head == head))
    }

    for incoming in tried.filter(it => gap.near < player.carry(it).yards < gap.far) {
      for outgoing in bag.clubs.map(club => some(club)) + [none] {
        if outgoing is some(club) and fitting.locked.has(club.stamp()) { continue }
        found =
          swaps.check(unrestricted(player, bag), gap, Swap { outgoing, incoming }) else continue
        if held is none and own is none and found.left.width() > gap.width() - 3 { continue }
        totals.push(model_total(owned, bag.clubs.filter(it => it != outgoing) + [incoming]))
      }
    }
  }

  totals.min()
}

fn draw_change(edit rng: random.Rng, fitting: Fitting) -> Change {
  club = fitting.bag.clubs[rng.below(fitting.bag.clubs.size)]
  head = Head.all[rng.below(Head.all.size)]
  yards = Player(fitting.measured).carry(club).yards + rng.below(15) - 7
  match rng.below(15) {
    0 => :mark_as_own
    1 => :set_budget(Budget.of([0, 7, 8, 60, 159, 160, 300, -1][rng.below(8)]))
    2 => :add(head)
    3 | 4 => :remove(club.stamp())
    5 => :rebuild(club.stamp(), club.with_head(head))
    6 => :rebuild(club.stamp(), club.with_bend(rng.below(9) - 4))
    7 => :rebuild(club.stamp(), club.with_shaft(Shaft.all[rng.below(Shaft.all.size)]))
    8 => :rebuild(club.stamp(), club.with_added_grams(AddedGrams.of(rng.below(3)) else 0))
    9 => :match_family(club.with_extension(Extension.of(rng.below(3) - 1) else 0))
    10 => :set_limit(ClubCount.of(6 + rng.below(9)) else 14)
    11 | 12 => :lock(club.stamp())
    13 => :unlock(club.stamp())
    else => :record(Shot { club, yards: Yards.of(yards) else 15 })
  }
}

test "in any session, the total and the cards keep to a plain model" (seed: u64) {
  set_time_limit(120s)
  var rng = random.new(seed), fitting = sample.member(), budget: Int? = none
  var owned = copy fitting.bag.clubs
  fitting.apply(:mark_as_own)
  for _ in 0..rng.below(30) {
    change = draw_change(edit rng, fitting)
    if change == :mark_as_own { owned = copy fitting.bag.clubs }
    if change is :set_budget(dollars) { budget = dollars.map(it => Int(it)) }
    fitting.apply(change)
    expect fitting.pricing?.total(fitting.bag) == model_total(owned, fitting.bag.clubs)
  }

  (player, bag) = (Player(fitting.measured), fitting.bag)
  found = gaps_in(player, bag)
  gap = found.get(rng.below(4)) else return
  total = model_total(owned, bag.clubs)
  most = max(total, budget else Int.max_value())
  cards = advice.suggest(fitting.situation(), gap)
  cheapest = cheapest_swap(fitting, owned, gap)
  expect cards.is_empty() != (cheapest is some(least) and least <= most)
  if cards.is_empty() {
    expect advice.would_help_without_budget(fitting.situation(), gap) == (cheapest is not none)
  }

  for card in cards {
    var after = copy fitting
    after.apply(:accept(card))
    expect after.bag != bag and after.pricing == fitting.pricing and after.locked == fitting.locked
    expect card.charge == model_total(owned, after.bag.clubs) - total
    expect model_total(owned, after.bag.clubs) <= most
    expect not (left_by_bending(fitting, card) is some(left) and left <= card.left.width())
  }
}
