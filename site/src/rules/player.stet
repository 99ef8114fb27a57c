// What a few measured carries say about how far a member would hit any other club.
import ./bag { Bag }
import ./catalog { Family, HalfDegrees, Stamp }
import ./club { Club }
import ./flight { Flight, fly }
import ./likeness
import ./measurements { Measurements }

// No swing is taken to be outside these speeds, in miles an hour with a driver.
const slowest = 30.0
const fastest = 160.0

// One player's clubs seldom point to speeds that differ by more than this factor.
const usual_spread = 1.3

// The swing speed at which a measured club flies just as far as it was measured to.
data Anchor { club: Club, speed: F64 }

// `anchors` has the measured builds of each name, from the driver down.
pub type Player { pub readonly measured: Measurements, anchors: Map<Stamp, List<Anchor>> }
  claim @anchors.size > 0 and every _, builds in @anchors { builds.size > 0 }
  // Each anchor comes from a measurement, and each measurement has its anchor.
  claim every stamp, builds in @anchors {
    every anchor in builds {
      anchor.club.stamp() == stamp
        and @measured.yards.get(anchor.club) is some(yards)
        and identical(anchor.speed, speed_to_carry(anchor.club, yards))
    }
  }
  claim every club, _ in @measured.yards {
    @anchors.get(club.stamp()) is some(builds) and any anchor in builds { anchor.club == club }
  }

pub data Carry { yards: Size, is_measured: Bool }

pub fn Player.new(measured: Measurements) -> Player {
  claim identical(result.measured, measured)

  var anchors = Map<Stamp, List<Anchor>>()
  for shot in measured.in_order() {
    anchor = Anchor { club: shot.club, speed: speed_to_carry(shot.club, shot.yards) }
    anchors.get_or_insert(shot.club.stamp(), []).push(anchor)
  }

  Player { measured, anchors }
}

fn speed_to_carry(club: Club, yards: Int) -> F64 {
  var slow = slowest, fast = fastest
  for _ in 0..14 {
    middle = (slow + fast) / 2.0
    if fly(club, middle).carry < F64(yards) { slow = middle } else { fast = middle }
  }

  (slow + fast) / 2.0
}

// Every distance on the page comes from here.
pub fn Player.carry(self, club: Club) -> Carry {
  claim result.is_measured == @measured.yards.has(club)
  claim if @measured.yards.get(club) is some(yards) { result.yards == yards }

  if @measured.yards.get(club) is some(yards) { return Carry { yards, is_measured: true } }
  estimate = @flight(club).carry.round().to_int(0, 1000) else panic("a flight has no distance")
  Carry { yards: estimate, is_measured: false }
}

// Returns how far each club in the bag carries, apart from the putter.
pub fn Player.carries(self, bag: Bag) -> List<Int> {
  claim every yards in result { yards >= 0 }
  claim every club in bag.clubs { club.is_putter() or result.has(@carry(club).yards) }
  claim every yards in result {
    any club in bag.clubs { not club.is_putter() and @carry(club).yards == yards }
  }

  bag.clubs.filter(club => not club.is_putter()).map(club => Int(@carry(club).yards))
}

// Once a club's own family has been measured, no measurement of the other two changes its carry.
// A driver goes with the woods, and a wedge with the irons.
pub proof fn other_families_are_ignored(a: Player, b: Player, club: Club, own: Family) {
  require (club.family(), own) is (:driver | :wood, :wood)
    | (:hybrid, :hybrid)
    | (:iron | :wedge, :iron)
  require any hit, _ in a.measured.yards { hit.family() == own }
  require every other: Club {
    (other.family() is :wood | :hybrid | :iron and other.family() != own)
      or a.measured.yards.get(other) == b.measured.yards.get(other)
  }

  claim if a.carry(club) returns first {
    if b.carry(club) returns second { first == second }
  }

  prove a.has_measured(own) and b.has_measured(own)

  same_guides(a, b, club)
}

// Two Maps are `==` if they have the same entries, in whatever order those were made.
pub proof fn order_of_entry_is_ignored(a: Player, b: Player, club: Club) {
  require a.measured.yards == b.measured.yards
  claim if a.carry(club) returns first {
    if b.carry(club) returns second { first == second }
  }

  prove every family: Family { a.has_measured(family) == b.has_measured(family) }

  same_guides(a, b, club)
}

pub fn Player.flight(self, club: Club) -> Flight { fly(club, @speed_with(club)) }

// A club that's a variation on a measured one is swung as that was, so a small change to it makes
// a small change to its carry.
fn Player.speed_with(self, club: Club) -> F64 {
  if @guide(club, club.stamp()) is some(relative) { return relative.speed }
  speed_at(club.head.loft, @guides(club))
}

// Returns a build of each measured name that counts for this club, from the least loft up.
fn Player.guides(self, club: Club) -> List<Anchor> {
  // Leaving families out never leaves a club with nothing to draw on.
  claim result.size > 0

  proof some_name_counts(self, club)
  guides = @names_for(club).filter_map(stamp => @guide(club, stamp))
  guides.sorted_by(anchor => anchor.club.head.loft)
}

// Of the measured builds of one name, a club draws on just this one.
fn Player.guide(self, club: Club, stamp: Stamp) -> Anchor? {
  (try @anchors.get(stamp)).min_by(anchor => likeness.rank(anchor.club, club))
}

// Woods, hybrids and irons share lofts, but a member can hit one family far better than another.
// So an estimate draws on just one of the three, which is the first here that has a measurement.
table sources(family: Family) -> [Family; 3] {
  :driver or :wood           => [:wood, :hybrid, :iron]
  :hybrid                    => [:hybrid, :iron, :wood]
  :iron or :wedge or :putter => [:iron, :hybrid, :wood]
}

// Returns the names whose measurements count for this club, from the driver down.
fn Player.names_for(self, club: Club) -> List<Stamp> {
  source = sources(club.family()).first_where(family => @has_measured(family))
  Stamp.all.filter(stamp => stamp.family == source or stamp.family is :driver | :wedge)
}

fn Player.has_measured(self, family: Family) -> Bool {
  claim result == any club, _ in @measured.yards { club.family() == family }

  @anchors.any((stamp, _) => stamp.family == family)
}

// People hit some clubs better than others, so this blends the measured clubs on either side.
fn speed_at(loft: HalfDegrees, anchors: [Anchor]) -> F64 {
  next = anchors.find_where(anchor => anchor.club.head.loft > loft)
    else return anchors[anchors.size - 1].speed
  if next == 0 { return anchors[0].speed }
  (below, above) = (anchors[next - 1], anchors[next])
  share = F64(loft - below.club.head.loft) / F64(above.club.head.loft - below.club.head.loft)
  below.speed + (above.speed - below.speed) * share
}

// Whether the measurements are so unlike one player's that one of them may have been mistyped.
pub fn Player.is_doubtful(self) -> Bool {
  speeds = @anchors.values().flat_map(builds => builds.map(anchor => anchor.speed))
  speeds.any(speed => {
    is_extreme = speed < slowest + 1.0 or speed > fastest - 1.0
    is_extreme or speeds.any(other => speed > other * usual_spread)
  })
}

spec fn agree_on(a: Player, b: Player, stamp: Stamp) -> Bool {
  every club: Club {
    club.stamp() != stamp or a.measured.yards.get(club) == b.measured.yards.get(club)
  }
}

// A club is guided alike for two players who agree on the names that count for it.
proof fn same_guides(a: Player, b: Player, club: Club) {
  require a.names_for(club) == b.names_for(club)
  require agree_on(a, b, club.stamp())
  require every stamp in a.names_for(club) { agree_on(a, b, stamp) }
  claim identical(a.guide(club, club.stamp()), b.guide(club, club.stamp()))
  claim identical(a.guides(club), b.guides(club))

  names = a.names_for(club)
  same_guide(a, b, club, club.stamp())
  prove every stamp in names { identical(a.guide(club, stamp), b.guide(club, stamp)) }

  prove identical(
    names.filter_map(stamp => a.guide(club, stamp)),
    names.filter_map(stamp => b.guide(club, stamp)),
  )
}

proof fn same_guide(a: Player, b: Player, club: Club, stamp: Stamp) {
  require agree_on(a, b, stamp)
  claim identical(a.guide(club, stamp), b.guide(club, stamp))
}

proof fn some_name_counts(player: Player, club: Club) {
  claim any stamp in player.names_for(club) { player.guide(club, stamp) is not none }

  first = player.anchors.keys()[0]
  prove first.family != :putter
  if sources(club.family()).first_where(family => player.has_measured(family)) is some(source) {
    prove any stamp, _ in player.anchors { player.names_for(club).has(stamp) }
  } else {
    prove player.has_measured(first.family)
    prove player.names_for(club).has(first)
  }
}
