import json
import random
import ./advice
import ./helpers { gaps_in }
import ./sample

fn marks(fitting: Fitting) -> Text {
  fitting.bag.in_order().map(club => club.stamp().mark).join(" ")
}

test "a new fitting's bag has the familiar clubs in it" {
  measured = Measurements.of(
    Shot { club: Club.stock(:wood_7), yards: 180 },
    Shot { club: Club.stock(:forged_8), yards: 130 },
    Shot { club: Club.stock(:wedge_52), yards: 90 },
  ) else panic("refused")

  fitting = Fitting("Ada", measured)

  // Each takes the place of the nearest loft, which for the 7-wood is the 4-iron.
  expect marks(fitting) == "Dr 3W 5W 7W 4H 5i 6i 7i 8i 9i PW GW LW Pt"
  expect fitting.bag.find(:iron_8) == Club.stock(:forged_8)
}

fn started_from(heads: [Head]) -> Fitting {
  shots = heads.map(head => Shot { club: Club.stock(head), yards: 150 })
  Fitting("Ada", Measurements.of(shots[0], shots[1], shots[2]) else panic("refused"))
}

test "three familiar woods don't push the driver out of a new bag" {
  expect marks(started_from([:wood_4, :wood_3_adjustable, :wood_5]))
    == "Dr 3W 4W 5W 4H 5i 6i 7i 8i 9i PW SW LW Pt"
}

test "any three names start the same bag in any order, and it has a driver" {
  set_time_limit(120s)
  heads = Head.all.filter(head => head != :putter)
  for i, a in heads {
    for j, b in heads[..i] {
      for c in heads[..j] {
        if a.stamp == b.stamp or b.stamp == c.stamp or a.stamp == c.stamp { continue }
        bag = started_from([a, b, c]).bag
        expect bag.has(:driver)
        for order in [[a, c, b], [b, a, c], [b, c, a], [c, a, b], [c, b, a]] {
          expect started_from(order).bag.in_order() == bag.in_order()
        }
      }
    }
  }
}

test "of two familiar clubs with one name, the bag holds the later, and both stay measured" {
  measured = Measurements.of(
    Shot { club: Club.stock(:wedge_56), yards: 80 },
    Shot { club: Club.stock(:wedge_54), yards: 86 },
    Shot { club: Club.stock(:driver_12), yards: 210 },
  ) else panic("refused")

  fitting = Fitting("Ada", measured)
  expect fitting.bag.find(:sand) == Club.stock(:wedge_54) and fitting.measured.yards.size == 3
}

test "a lower count takes clubs out, and keeps the putter and every measurement" {
  limit = ClubCount(each(2..=14))
  var fitting = sample.member()
  fitting.apply(:set_limit(limit))
  fitting.apply(:add(:wood_9))
  expect fitting.bag.limit == limit and fitting.bag.clubs.size == limit and fitting.bag.has(:putter)
  expect fitting.measured == sample.measured()
}

test "matching the irons leaves the other families alone" {
  var fitting = sample.member()
  fitting.apply(:match_family(Club.stock(:cavity_7).with_shaft(:steel_95).with_extension(2)))
  matched = fitting.bag.in_order().filter(club => club.shaft == :steel_95 and club.extension == 2)
  expect matched.map(club => club.stamp().mark).join(" ") == "4i 5i 6i 7i 8i 9i PW"
}

test "a fitting reads back as it was saved" {
  var fitting = sample.member()
  fitting.apply(:record(Shot { club: Club.stock(:wedge_56).with_bend(-3), yards: 91 }))
  expect json.try_decode<Fitting>(json.encode(fitting)) == fitting
}

test "a suggestion does nothing once a new measurement has moved its gap" {
  var fitting = sample.member()
  best = advice.suggest(fitting.situation(), gaps.Gap { near: 85, far: 118 })[0]
  fitting.apply(:record(Shot { club: Club.stock(:wedge_56), yards: 105 }))
  fitting.apply(:accept(best))
  expect fitting.bag == sample.member().bag
}

test "a suggestion does nothing once it would miss the width that it promised" {
  var fitting = sample.member()
  best = advice.suggest(fitting.situation(), gaps.Gap { near: 85, far: 118 })[0]
  expect best.left.width() == 17

  // The gap's ends stay where they were, but the new wedge would now leave 30 yards of it.
  fitting.apply(:record(Shot { club: Club.stock(:wedge_56), yards: 85 }))
  fitting.apply(:record(Shot { club: best.swap.incoming, yards: 88 }))
  fitting.apply(:accept(best))
  expect fitting.bag == sample.member().bag
}

test "own clubs are saved, and take no room in a fitting without them" {
  var fitting = sample.member()
  expect json.encode(fitting).ends_with(`"limit":14},"ease":18,"locked":[],"notes":""}`)
  fitting.apply(:mark_as_own)
  fitting.apply(:set_budget(0))
  fitting.apply(:remove(:driver))
  expect json.decode<Fitting>(json.encode(fitting)).pricing
    == Pricing { own: Bag.standard(), budget: 0 }
}

test "a fitting that was saved before there were locks has none" {
  saved = json.encode(sample.member()).replace(`"locked":[],`, "")
  expect not saved.contains("locked") and json.try_decode<Fitting>(saved) == sample.member()
}

test "neither a change nor a saved text can lock the putter, or a club that isn't in the bag" {
  (stamp, can_lock) = each((Stamp.iron_5, true), (Stamp.putter, false), (Stamp.gap, false))
  var fitting = sample.member()
  saved = json.encode(fitting).replace(`"locked":[]`, `"locked":["` + stamp.name + `"]`)
  fitting.apply(:lock(stamp))
  expect fitting.locked.has(stamp) == can_lock
  expect json.try_decode<Fitting>(saved) == if can_lock { some(fitting) } else { none }
}

// A plain model of a lower count, which tries the bag without each club that may go.
fn thinned(player: Player, clubs: [Club], loved: [Club], limit: Int) -> List<Club> {
  if clubs.size <= limit or loved.size >= limit { return clubs }
  hit = clubs.filter(club => not club.is_putter())
  all = hit.map(club => Int(player.carry(club).yards)).sorted()
  spare = hit.filter(club => not loved.has(club)).min_by(club => {
    rest = hit.filter(other => other != club).map(other => Int(player.carry(other).yards))
    yards = (rest + [0, all[0] + all[all.size - 1]]).sorted()
    List.filled_by(yards.size - 1, i => (yards[i + 1] - yards[i]).pow(2)).sum()
  })

  thinned(player, clubs.filter(club => club != spare), loved, limit)
}

test "whichever clubs are locked, a count keeps to a plain model and an old card spares them" (
  seed: u64,
) {
  set_time_limit(120s)
  var rng = random.new(seed), fitting = sample.member()
  (player, clubs) = (Player(fitting.measured), copy fitting.bag.clubs)
  found = gaps_in(player, fitting.bag)
  cards = advice.suggest(fitting.situation(), found[rng.below(4)])
  tenths = rng.below(11)
  loved = clubs.filter(club => not club.is_putter() and rng.below(10) < tenths)
  for club in loved { fitting.apply(:lock(club.stamp())) }
  for card in cards {
    var after = copy fitting
    after.apply(:accept(card))
    expect (after == fitting) == loved.any(club => club == card.swap.outgoing)
  }

  limit = ClubCount(2 + rng.below(13))
  fitting.apply(:set_limit(limit))
  expect fitting.bag.clubs == thinned(player, clubs, loved, limit)
  expect fitting.bag.limit == if loved.size < limit { limit } else { 14 }
  expect fitting.locked == Set.of(loved.map(club => club.stamp()))
}
