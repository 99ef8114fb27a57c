import random
import ./catalog { Family, Head, Shaft, Stamp }
import ./club { AddedGrams, Extension }
import ./measurements { Shot, Yards }
import ./sample

const iron = Club.stock(:cavity_7)

test "a measured club keeps its distance, even one that no flight could match" {
  player = Player(sample.measured(wedge: 350))
  expect player.carry(Club.stock(:cavity_pitching)) == Carry { yards: 350, is_measured: true }
  expect player.carry(iron) == Carry { yards: 150, is_measured: true }
}

test "a degree of loft moves a measured iron by two or three yards, as an estimate" {
  player = Player(sample.measured())
  expect player.flight(iron).carry.is_near(150.0, 0.05)
  expect player.carry(iron.with_bend(-2)) == Carry { yards: 152, is_measured: false }
  expect player.carry(iron.with_bend(2)) == Carry { yards: 148, is_measured: false }
}

test "a measurement moves the clubs around it, as far as the next measured club" {
  (usual, longer) = (Player(sample.measured()), Player(sample.measured(driver: 250)))
  gains = [Head.wood_3, :cavity_5, :cavity_9]
    .map(Club.stock)
    .map(club => longer.carry(club).yards - usual.carry(club).yards)
  expect 25 > gains[0] > gains[1] > 0 and gains[2] == 0
}

test "an estimate follows the most similar build that was measured" {
  var measured = sample.measured()
  light = iron.with_shaft(:graphite_60)
  measured.record(Shot { club: light, yards: 170 })
  expect Player(measured).carry(light.with_bend(2)).yards == 167
  expect Player(measured).carry(iron.with_bend(2)).yards == 148
}

test "measurements that don't fit together are doubted" {
  expect not Player(sample.measured()).is_doubtful()
  expect not Player(sample.measured(driver: 140, iron: 95, wedge: 65)).is_doubtful()
  expect Player(sample.measured(iron: 50)).is_doubtful()
  expect Player(sample.measured(driver: 350, iron: 350, wedge: 350)).is_doubtful()
}

test "a wood and a hybrid are doubted together, though no estimate draws on both" {
  wood = Shot { club: Club.stock(:wood_7), yards: 165 }
  hybrid = Shot { club: Club.stock(:hybrid_4), yards: 215 }
  expect not Player(sample_after([wood])).is_doubtful()
  expect not Player(sample_after([hybrid])).is_doubtful()
  expect Player(sample_after([wood, hybrid])).is_doubtful()
}

test "three measurements are always kept" {
  var measured = sample.measured()
  measured.forget(iron)
  expect measured == sample.measured()
}

test "any measurements give any club a distance" (
  driver: Yards,
  seven: Yards,
  wedge: Yards,
  head: Head,
) {
  player = Player(sample.measured(driver: driver, iron: seven, wedge: wedge))
  expect 0 < player.carry(Club.stock(head)).yards < 400
}

// The parts are few, so that builds of one name, and ties between them, come up often.
const trial_heads: List<Head> = [
  :driver_9, :driver_10, :driver_12, :wood_3, :wood_3_adjustable, :cavity_5, :forged_4, :cavity_7,
  :forged_7, :wedge_54, :wedge_56,
]

const trial_shafts: List<Shaft> = [:graphite_50, :graphite_60, :graphite_85, :steel_95, :steel_105]
const trial_extensions: List<Extension> = [-1, 0, 0, 1]
const trial_grams: List<AddedGrams> = [0, 0, 1, 2]

fn draw_build(edit rng: random.Rng, head: Head) -> Club {
  Club.stock(head)
    .with_shaft(trial_shafts[rng.below(trial_shafts.size)])
    .with_bend(rng.below(3) - 1)
    .with_extension(trial_extensions[rng.below(trial_extensions.size)])
    .with_added_grams(trial_grams[rng.below(trial_grams.size)])
}

// Returns shots with different builds.
fn draw_trials(edit rng: random.Rng) -> List<Shot> {
  var trials = Map<Club, Yards>()
  for _ in 0..rng.below(40) {
    head = trial_heads[rng.below(trial_heads.size)]
    club = draw_build(edit rng, head)
    trials[club] = Yards(200 - head.loft + rng.below(40))
  }

  trials.map((club, yards) => Shot { club, yards })
}

fn sample_after(trials: [Shot]) -> Measurements {
  var measured = sample.measured()
  for shot in trials { measured.record(shot) }

  measured
}

test "the same measurements give the same flights in any order" (seed: u64) {
  var rng = random.new(seed)
  var trials = draw_trials(edit rng)
  first = Player(sample_after(trials))
  rng.shuffle(edit trials)
  second = Player(sample_after(trials))
  for head in Head.all {
    club = draw_build(edit rng, head)
    expect first.flight(club).carry == second.flight(club).carry
  }
}

test "each measured build's flight lands where it was measured to" (seed: u64) {
  var rng = random.new(seed)
  player = Player(sample_after(draw_trials(edit rng)))
  for club, yards in player.measured.yards {
    // Some of these wedges were measured farther than the fastest swing would fly them.
    reachable = min(F64(yards), fly(club, fastest).carry)
    expect player.flight(club).carry.is_near(reachable, 0.05)
  }
}

fn keep_least(edit builds: List<Club>, measure: fn(Club) -> Int) {
  least = builds.map(build => measure(build)).min()
  builds.retain(build => measure(build) == least)
}

// README.md's rule, a sentence at a time. It returns every build that's still tied at the end.
fn allowed_builds(club: Club, of_one_name: [Club]) -> List<Club> {
  var builds = of_one_name.map(build => build)
  if builds[0].stamp() == club.stamp() {
    keep_least(edit builds, it => Int(it.head != club.head))
    keep_least(edit builds, it => Int(it.shaft != club.shaft))
    keep_least(
      edit builds,
      it => (it.loft() - club.loft()).abs() + (it.length() - club.length()).abs(),
    )
  } else if builds[0].family() == club.family() {
    keep_least(edit builds, it => Int(it.head.model != club.head.model))
    keep_least(edit builds, it => Int(it.shaft != club.shaft))
    keep_least(edit builds, it => {
      [it.bend - club.bend, it.extension - club.extension, it.added_grams - club.added_grams].sum(
        steps => steps.abs()
      )
    })
  } else {
    keep_least(edit builds, it => Int(it.shaft != it.family().stock_shaft))
    keep_least(edit builds, it => it.bend.abs() + it.extension.abs() + it.added_grams)
    keep_least(edit builds, it => it.loft())
  }

  builds
}

test "a club flies as if only the right build of each name had been hit" (seed: u64) {
  var rng = random.new(seed)
  measured = sample_after(draw_trials(edit rng))
  for _ in 0..4 {
    head = Head.all[rng.below(Head.all.size)]
    club = draw_build(edit rng, head)
    carry = Player(measured).flight(club).carry
    for stamp in Stamp.all {
      builds = measured.yards.keys().filter(build => build.stamp() == stamp)
      if builds.size < 2 { continue }
      expect allowed_builds(club, builds).any(kept => {
        var fewer = copy measured
        for build in builds {
          if build != kept { fewer.forget(build) }
        }

        Player(fewer).flight(club).carry == carry
      })
    }
  }
}

test "a name that was measured in one build speaks for all its builds" {
  var measured = sample.measured()
  measured.record(Shot { club: Club.stock(:forged_5).with_shaft(:graphite_60), yards: 180 })
  measured.record(Shot { club: Club.stock(:cavity_6), yards: 155 })

  // Those two heads have the same loft, so each guides the clubs on its own side.
  carries = [Head.wood_5, :cavity_4, :cavity_5, :hybrid_6, :forged_6].map(
    head => Int(Player(measured).carry(Club.stock(head)).yards)
  )
  expect carries == [210, 185, 185, 164, 148]
}

test "a tie goes to the nearest shaft weight, then the nearest loft, then the catalog's order" {
  (club, chosen, other) = each(
    (iron.with_shaft(:steel_95), iron, iron.with_shaft(:graphite_60)),
    (Club.stock(:cavity_8).with_shaft(:graphite_75), iron.with_shaft(:graphite_60), iron),
    (Club.stock(:wedge_60), Club.stock(:wedge_56), Club.stock(:wedge_54)),
    (iron, iron.with_extension(-1), iron.with_extension(1)),
  )

  expect likeness.rank(chosen, club) < likeness.rank(other, club)
}

test "three builds of one name are enough to estimate from" {
  measured = Measurements.of(
    Shot { club: iron.with_shaft(:graphite_60), yards: 165 },
    Shot { club: iron, yards: 150 },
    Shot { club: iron.with_shaft(:steel_120), yards: 142 },
  ) else panic("refused")

  club = Club.stock(each(Head.driver_10, :cavity_8, :wedge_60))
  expect Player(measured).flight(club).carry == fly(club, speed_to_carry(iron, 150)).carry
}

// Whole bags that didn't come from the flight model. The first two are commonly quoted averages for
// the men's and women's tours, and the others are made up, for a club player and a slow swing.
const yardage_cards: List<List<(Head, Yards)>> = [
  [
    (:driver_9, 275), (:wood_3, 243), (:wood_5, 230), (:hybrid_3, 225), (:forged_3, 212),
    (:forged_4, 203), (:forged_5, 194), (:forged_6, 183), (:forged_7, 172), (:forged_8, 160),
    (:forged_9, 148), (:forged_pitching, 136),
  ],
  [
    (:driver_10, 218), (:wood_3, 195), (:wood_5, 185), (:wood_7, 174), (:cavity_4, 169),
    (:cavity_5, 161), (:cavity_6, 152), (:cavity_7, 141), (:cavity_8, 130), (:cavity_9, 119),
    (:cavity_pitching, 107),
  ],
  [
    (:driver_10, 200), (:wood_3, 182), (:wood_5, 172), (:hybrid_4, 162), (:cavity_5, 150),
    (:cavity_6, 142), (:cavity_7, 133), (:cavity_8, 123), (:cavity_9, 113), (:cavity_pitching, 102),
    (:wedge_50, 88), (:wedge_56, 73), (:wedge_60, 62),
  ],
  [
    (:driver_12, 140), (:wood_3, 128), (:wood_5, 122), (:wood_7, 116), (:hybrid_5, 108),
    (:cavity_6, 99), (:cavity_7, 93), (:cavity_8, 85), (:cavity_9, 77), (:cavity_pitching, 68),
    (:wedge_50, 59), (:wedge_56, 49),
  ],
]

const hitting_heads: List<Head> = Head.all.filter(head => head != :putter)

fn stock_shots(card: [(Head, Yards)]) -> List<Shot> {
  card.map(((head, yards)) => Shot { club: Club.stock(head), yards })
}

fn player_from(three: [Shot]) -> Player {
  Player(Measurements.of(three[0], three[1], three[2]) else panic("refused"))
}

fn every_three(shots: [Shot]) -> List<List<Shot>> {
  var choices = List<List<Shot>>()
  for c in 0..shots.size {
    for b in 0..c {
      for a in 0..b { choices.push([shots[a], shots[b], shots[c]]) }
    }
  }

  choices
}

test "any three clubs of a whole bag give the rest to within a tenth, with no warning" {
  card = stock_shots(yardage_cards[each(0..yardage_cards.size)])
  for three in every_three(card) {
    player = player_from(three)
    expect not player.is_doubtful()
    for shot in card {
      expect 10 * (player.carry(shot.club).yards - shot.yards).abs() <= shot.yards
    }
  }
}

test "whichever three clubs are measured, a carry that's halved is doubted" {
  for three in every_three(stock_shots(yardage_cards[each(0..yardage_cards.size)])) {
    for slip in 0..3 {
      var typed = copy three
      typed[slip].yards = Yards(three[slip].yards / 2)
      expect player_from(typed).is_doubtful()
    }
  }
}

// Returns the most yards by which a stock club outcarries one of its own kind with less loft.
// Drivers are left out, since a slow swing does gain from their loft.
fn worst_reversal(player: Player) -> Int {
  heads = hitting_heads.filter(head => head.stamp != :driver)
  carries = heads.map(head => Int(player.carry(Club.stock(head)).yards))
  var worst = 0
  for i, strong in heads {
    for j, weak in heads {
      is_same_kind = strong.model == weak.model and strong.stamp.family == weak.stamp.family
      if is_same_kind and strong.loft < weak.loft { worst = max(worst, carries[j] - carries[i]) }
    }
  }

  worst
}

test "whichever three clubs of a whole bag are measured, more loft carries no farther" {
  for three in every_three(stock_shots(yardage_cards[each(0..yardage_cards.size)])) {
    expect worst_reversal(player_from(three)) == 0
  }
}

// Any build that the workbench can make.
fn draw_any_build(edit rng: random.Rng, head: Head) -> Club {
  Club.stock(head)
    .with_shaft(Shaft.all[rng.below(Shaft.all.size)])
    .with_bend(rng.below(9) - 4)
    .with_extension(Extension(rng.below(13) - 6))
    .with_added_grams(AddedGrams(rng.below(13)))
}

fn draw_three_builds(edit rng: random.Rng) -> List<Club> {
  var heads = copy hitting_heads
  rng.shuffle(edit heads)
  heads[..3].map(head => draw_any_build(edit rng, head))
}

test "a steady swing is found again from any three builds" (seed: u64) {
  var rng = random.new(seed)
  speed = 55.0 + 70.0 * rng.float()
  three = draw_three_builds(edit rng).map(club => {
    yards = fly(club, speed).carry.round().to_int() else panic("no distance")
    Shot { club, yards: Yards(yards) }
  })

  // All that's lost is what rounding a measurement, and then an estimate, can account for.
  error = 1.0 / F64(three.map(shot => Int(shot.yards)).min() else panic("no shots"))
  player = player_from(three)
  expect not player.is_doubtful()
  for head in hitting_heads {
    club = draw_any_build(edit rng, head)
    truth = fly(club, speed).carry
    expect F64(player.carry(club).yards).is_near(truth, truth * error + 0.5)
  }
}

test "any three carries give every build a distance, and a longer one never shortens it" (
  seed: u64,
  first: Yards,
  second: Yards,
  third: Yards,
  again: Yards,
) {
  var rng = random.new(seed)
  clubs = draw_three_builds(edit rng)
  others = [Shot { club: clubs[0], yards: first }, Shot { club: clubs[1], yards: second }]
  shorter = player_from(others + [Shot { club: clubs[2], yards: min(third, again) }])
  longer = player_from(others + [Shot { club: clubs[2], yards: max(third, again) }])
  for head in hitting_heads {
    club = draw_any_build(edit rng, head)
    expect 0 < shorter.carry(club).yards <= longer.carry(club).yards < 400
  }
}

// Returns shots with at least three names, in no order. Each of the woods, hybrids and irons is
// left out half the time, so that every mix of families comes up.
fn draw_one_build_a_name(edit rng: random.Rng) -> List<Shot> {
  unhit = [Family.wood, :hybrid, :iron].filter(_ => rng.below(2) == 0)
  var heads = hitting_heads.filter(head => not unhit.has(head.stamp.family))
  rng.shuffle(edit heads)
  var shots = List<Shot>()
  for head in heads {
    if shots.any(shot => shot.club.stamp() == head.stamp) { continue }
    yards = Yards(220 - 3 * head.loft / 2 + rng.below(50))
    shots.push(Shot { club: draw_any_build(edit rng, head), yards })
  }

  shots.truncate(3 + rng.below(8))
  shots
}

// README.md's rule for families, a sentence at a time.
fn shots_that_count(shots: [Shot], club: Club) -> List<Shot> {
  var ignored: List<Family> = [:iron, :hybrid, :wood]
  if club.family() is :driver | :wood { ignored = [:wood, :hybrid, :iron] }
  if club.family() == :hybrid { ignored = [:hybrid, :iron, :wood] }
  if ignored.find_where(family => shots.any(shot => shot.club.family() == family)) is some(first) {
    _ = ignored.remove(first)
  }

  shots.filter(shot => not ignored.has(shot.club.family()))
}

// A plain model, which takes a club's own name, or else the nearest loft on each side.
fn blended_speed(shots: [Shot], club: Club) -> F64 {
  if shots.first_where(shot => shot.club.stamp() == club.stamp()) is some(own) {
    return speed_to_carry(own.club, own.yards)
  }

  loft = club.head.loft
  places = shots.map(shot => {
    (shot.club.head.loft, Int(shot.club.stamp()), speed_to_carry(shot.club, shot.yards))
  })

  match (places.filter(it => it.0 <= loft).max(), places.filter(it => it.0 > loft).min()) {
    (some((low, _, below)), some((high, _, above))) =>
      (below * F64(high - loft) + above * F64(loft - low)) / F64(high - low)
    (some((_, _, speed)), none) | (none, some((_, _, speed))) => speed
    (none, none) => panic("no measurement counts")
  }
}

test "every club draws on the drivers, the wedges and just the right one of the other families" (
  seed: u64,
) {
  var rng = random.new(seed)
  shots = draw_one_build_a_name(edit rng)
  var measured = Measurements.of(shots[0], shots[1], shots[2]) else panic("refused")
  for shot in shots[3..] { measured.record(shot) }

  player = Player(measured)
  for head in hitting_heads {
    club = draw_any_build(edit rng, head)
    speed = blended_speed(shots_that_count(shots, club), club)
    expect player.flight(club).carry.is_near(fly(club, speed).carry, 0.001)
  }
}
