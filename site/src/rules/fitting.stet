// One member's fitting, and every change that the page can make to it.
import json { Json }
import ./bag { Bag, ClubCount }
import ./builds
import ./catalog { Head, Stamp }
import ./club { Club }
import ./gaps { Ease }
import ./measurements { Measurements, Shot }
import ./player { Player }
import ./pricing { Budget, Pricing }
import ./purchases { is_fit_to_offer, is_needless_sale, own_bend_instead }
import ./situation { Situation }
import ./spacing
import ./swaps { Suggestion, Swap }

// loading.stet finds a fitting in damaged text by `member` coming first, and `notes` last.
pub type Fitting {
  pub readonly member: Text,
  pub readonly measured: Measurements,
  pub readonly bag: Bag,
  pub readonly ease: Ease = 18,
  // This is none until the member's own clubs have been recorded.
  pub readonly pricing: Pricing? = none,
  // The names of the clubs that the member won't part with.
  pub readonly locked: Set<Stamp> = Set(),
  pub readonly notes: Text = "",
}
  claim every stamp in @locked { stamp != :putter and @bag.has(stamp) }

pub Fitting is Json

pub type Change =
  | add(Head)
  | remove(Stamp)
  | rebuild(Stamp, Club)
  | match_family(Club)
  | accept(Suggestion)
  | set_limit(ClubCount)
  | set_ease(Ease)
  | set_notes(Text)
  | rename(Text)
  | record(Shot)
  | forget(Club)
  | mark_as_own
  | set_budget(Budget?)
  | lock(Stamp)
  | unlock(Stamp)

// The bag has this club, or another of its name that was measured too.
spec fn holds_name(bag: Bag, measured: Measurements, familiar: Club) -> Bool {
  any club in bag.clubs {
    club.stamp() == familiar.stamp() and measured.yards.has(club)
  }
}

proof fn a_full_bag_has_a_spare(bag: Bag, measured: Measurements) {
  claim if bag.clubs.size == 14 and measured.yards.size == 3 {
    any club in bag.clubs { not club.is_putter() and not measured.yards.has(club) }
  }

  if every club in bag.clubs { club.is_putter() or measured.yards.has(club) } {
    pigeonhole(
      bag.clubs,
      club => club.stamp(),
      measured.yards.keys().map(club => club.stamp()) + [:putter],
    )
  }
}

// Starts from the standard set, with the measured clubs put into it.
pub fn Fitting.new(member: Str, measured: Measurements) -> Fitting {
  claim identical(result.measured, measured) and result.member == member
  claim result.bag.clubs.size == 14 and result.bag.limit == 14
  claim result.pricing is none and result.locked.is_empty()

  // The three familiar clubs are in the bag. It has one club of each name, so where two of them
  // share a name, it holds one of those.
  claim if measured.yards.size == 3 {
    every familiar, _ in measured.yards { holds_name(result.bag, measured, familiar) }
  }

  var bag = Bag.standard()

  // Clubs whose names are in the standard set go first, so that no other takes their places.
  clubs = measured.yards.keys().sorted_by(club => (not bag.has(club.stamp()), Int(club.stamp())))
  for at, club in clubs {
    invariant every i in 0..at { holds_name(bag, measured, clubs[i]) }

    spares = bag.clubs.filter(other => not other.is_putter() and not measured.yards.has(other))
    proof a_full_bag_has_a_spare(bag, measured)
    nearest = spares.min_by(other => (other.loft() - club.loft()).abs()) else break
    _ = bag.exchange(if bag.has(club.stamp()) { club.stamp() } else { nearest.stamp() }, club)
  }

  Fitting { member, measured, bag }
}

pub fn Fitting.situation(self) -> Situation {
  // `apply` and its claims both call this, so they wouldn't notice a slip here.
  claim identical(result.player.measured, @measured) and identical(result.bag, @bag)
  claim identical(result.pricing, @pricing) and identical(result.locked, @locked)

  Situation { player: Player(@measured), bag: @bag, pricing: @pricing, locked: @locked }
}

// A count has to leave room for the locked clubs and the putter.
pub fn Fitting.lowest_limit(self) -> Int { @locked.size + 1 }

// A change that the bag can't take, such as a club too many, does nothing.
pub fn Fitting.apply(edit self, change: Change) {
  // A measured distance changes only when the fitter enters or forgets that very club's.
  claim every club: Club {
    @measured.yards.get(club) == (old @measured).yards.get(club)
      or (change == :forget(club) and not @measured.yards.has(club))
      or (change is :record(shot) and shot.club == club and @measured.yards.get(club) == shot.yards)
  }

  // What the fitter enters is always taken, but for a putter, which is never measured.
  claim if change is :record(shot) and not shot.club.is_putter() {
    @measured.yards.get(shot.club) == shot.yards
  }

  claim if change is :forget(club) and old @measured.yards.size > 3 {
    not @measured.yards.has(club)
  }

  // Nothing makes room for a club by raising the count.
  claim @bag.limit == old @bag.limit or change == :set_limit(@bag.limit)

  // A count takes out no more clubs than it must, and leaves the rest as they were. It's refused
  // only if it has no room for the locked clubs and the putter.
  claim if change is :set_limit(limit) {
    if old @locked.size + 1 <= limit {
      @bag.limit == limit
        and @bag.clubs.size == min(limit, old @bag.clubs.size)
        and every club in @bag.clubs { (old @bag).clubs.has(club) }
    } else {
      identical(@bag, old @bag)
    }
  }

  // Adding, taking out or rebuilding a club is done whenever the bag can take it, and no other club
  // is touched.
  claim if change is :add(head) {
    if old @bag.clubs.size < @bag.limit and not (old @bag).has(head.stamp) {
      @bag.clubs.last() is some(added)
        and added.head == head
        and @bag.clubs == old @bag.clubs + [added]
    } else {
      @bag == old @bag
    }
  }

  // A head that the member owns is added just as they have it.
  claim if change is :add(head) and @bag != old @bag and @pricing is some(pricing) {
    every own in pricing.own.clubs { own.head != head or @bag.clubs.has(own) }
  }

  claim if change is :remove(stamp) {
    every club: Club {
      @bag.clubs.has(club)
        == ((old @bag).clubs.has(club) and (club.stamp() != stamp or club.is_putter()))
    }
  }

  claim if change is :rebuild(stamp, incoming) {
    if (old @bag).find(stamp) is some(outgoing)
        and (old @bag).can_exchange(stamp, incoming.stamp()) {
      Swap { outgoing, incoming }.was_made(old @bag, @bag)
    } else {
      @bag == old @bag
    }
  }

  claim if change is :match_family(pattern) {
    @bag.clubs.size == old @bag.clubs.size
      and every club in old @bag.clubs { @bag.clubs.has(matched(club, pattern)) }
  }

  // A fresh suggestion is always carried out. One that's out of date does nothing, unless it still
  // does all that it promised.
  claim if change is :accept(suggestion) {
    (suggestion.was_kept(Player(@measured), old @bag, @bag)
        and suggestion.is_priced_right(@pricing, old @bag, @bag))
      or (identical(@bag, old @bag) and not is_fit_to_offer(suggestion, old @situation()))
  }

  // No suggestion, however stale its card is, and no count takes out or alters a locked club.
  claim if change is :accept(_) | :set_limit(_) {
    every club in old @bag.clubs { not (old @locked).has(club.stamp()) or @bag.clubs.has(club) }
  }

  // However stale its card is, no suggestion costs the member anything but what the card said, or
  // takes them further over their budget.
  claim if change is :accept(suggestion) and @pricing is some(pricing) and @bag != old @bag {
    suggestion.charge == pricing.total(@bag) - pricing.total(old @bag)
      and if pricing.budget is some(budget) {
        pricing.total(@bag) <= max(budget, pricing.total(old @bag))
      }
  }

  // Nor does one sell them a build that they haven't hit, where a bend of their own does as well.
  claim if change is :accept(suggestion) and @bag != old @bag {
    not is_needless_sale(suggestion, old @situation())
  }

  // The own clubs change only when the bag is marked as them, which leaves nothing to pay.
  claim @pricing?.own == if change == :mark_as_own { some(@bag) } else { (old @pricing)?.own }
  claim if change == :mark_as_own { @pricing?.total(@bag) == 0 }

  // The budget changes just when it's set, which needs own clubs to price the bag against.
  claim @pricing?.budget
    == if change is :set_budget(budget) and @pricing is not none {
      budget
    } else {
      (old @pricing)?.budget
    }

  // A club is locked just when the fitter locks it, and until it's unlocked or its name leaves the
  // bag. The putter never is.
  claim every stamp: Stamp {
    @locked.has(stamp)
      == (((old @locked).has(stamp) or (change == :lock(stamp) and stamp != :putter))
        and change != :unlock(stamp)
        and @bag.has(stamp))
  }

  claim if change is :mark_as_own | :set_budget(_) | :lock(_) | :unlock(_) {
    identical(@bag, old @bag)
  }

  // The member's name, ease and notes change just when they're set.
  claim @member == if change is :rename(member) { member } else { old @member }
  claim @ease == if change is :set_ease(ease) { ease } else { old @ease }
  claim @notes == if change is :set_notes(notes) { notes } else { old @notes }
  claim if change is :rename(_) | :set_ease(_) | :set_notes(_) | :record(_) | :forget(_) {
    identical(@bag, old @bag)
  }

  match change {
    :add(head) => _ = @bag.add(builds.for_head(@bag, head, @pricing))
    :remove(stamp) => @bag.remove(stamp)
    :rebuild(stamp, club) => _ = @bag.exchange(stamp, club)
    :match_family(pattern) => match_family(edit @bag, pattern)
    :accept(suggestion) => if accept(@situation(), suggestion) is some(after) { @bag = after }
    :set_limit(limit) => if limit >= @lowest_limit() {
      set_limit(edit @bag, Player(@measured), @locked, limit)
    }
    :set_ease(ease) => @ease = ease
    :set_notes(notes) => @notes = notes
    :rename(member) => @member = member
    :record(shot) => @measured.record(shot)
    :forget(club) => @measured.forget(club)
    :mark_as_own => @pricing = Pricing { own: @bag, budget: @pricing?.budget }
    :set_budget(budget) => if edit @pricing is some(pricing) { pricing.budget = budget }
    :lock(stamp) => if stamp != :putter { @locked.add(stamp) }
    :unlock(stamp) => @locked.swap_remove(stamp)
  }

  @locked.retain(stamp => @bag.has(stamp))
}

spec fn matched(club: Club, pattern: Club) -> Club {
  if club.family() == pattern.family() { club.shafted_like(pattern) } else { club }
}

// Gives the rest of a family the pattern's shaft, and makes them as much longer or shorter.
fn match_family(edit bag: Bag, pattern: Club) {
  claim bag.limit == old bag.limit and bag.clubs.size == old bag.clubs.size
  claim every club in old bag.clubs { bag.clubs.has(matched(club, pattern)) }

  clubs = bag.in_order()
  for at, club in clubs {
    invariant every i in 0..at { bag.clubs.has(matched(clubs[i], pattern)) }
    invariant every i in at..clubs.size { bag.clubs.has(clubs[i]) }

    if club.family() == pattern.family() {
      _ = bag.exchange(club.stamp(), club.shafted_like(pattern))
    }
  }
}

// Returns the bag as the suggestion leaves it, or none if it's refused. Another tab may have
// changed the fitting since the suggestion was drawn, so it's checked again.
fn accept(situation: Situation, suggestion: Suggestion) -> Bag? {
  claim if result is some(after) {
    swaps.spares(situation.locked, situation.bag, after)
      and suggestion.was_kept(situation.player, situation.bag, after)
      and suggestion.is_priced_right(situation.pricing, situation.bag, after)
      and not is_needless_sale(suggestion, situation)
  } else {
    not is_fit_to_offer(suggestion, situation)
  }

  checked = try swaps.check(situation, suggestion.gap, suggestion.swap)
  if checked.left.width() != suggestion.left.width() or checked.charge != suggestion.charge {
    return none
  }

  if own_bend_instead(suggestion, situation) is not none { return none }
  suggestion.swap.made_in(situation.bag)
}

// Takes out the unlocked clubs that will be missed least, until the rest fit.
fn set_limit(edit bag: Bag, player: Player, locked: Set<Stamp>, limit: ClubCount) {
  require locked.size < limit
  claim swaps.spares(locked, old bag, bag)
  claim bag.limit == limit and bag.clubs.size == min(limit, old bag.clubs.size)
  claim every club in bag.clubs { (old bag).clubs.has(club) }

  while not bag.set_limit(limit) {
    invariant min(limit, old bag.clubs.size) <= bag.clubs.size <= old bag.clubs.size
    decreases bag.clubs.size

    spare = spacing.least_missed(player, bag, locked)
      else panic("the locked clubs and the putter fit the limit")
    bag.remove(spare.stamp())
  }
}
