// The stretches of fairway between one club's carry and the next.

pub data Gap { near: Int, far: Int } where 0 <= near < far

pub fn Gap.width(self) -> Int { @far - @near }

// A club lands at each end of a gap, and none lands inside it.
pub spec fn is_gap(carries: [Int], near: Int, far: Int) -> Bool {
  near < far
    and carries.has(near)
    and carries.has(far)
    and every carry in carries { carry <= near or far <= carry }
}

// They run from the tee outward, and no yard is in two of them.
pub spec fn are_in_order(stretches: [Gap]) -> Bool {
  every later in 0..stretches.size {
    every earlier in 0..later { stretches[earlier].far <= stretches[later].near }
  }
}

// Returns every gap, from the tee outward.
pub fn between(carries: [Int]) -> List<Gap> {
  require every carry in carries { carry >= 0 }
  claim every gap in result { is_gap(carries, gap.near, gap.far) }
  claim every gap: Gap {
    if is_gap(carries, gap.near, gap.far) { result.has(gap) }
  }

  claim are_in_order(result)
  claim every yard: Int {
    if (any carry in carries { carry <= yard }) and (any carry in carries { yard < carry }) {
      any gap in result { gap.near <= yard < gap.far }
    }
  }

  sorted = carries.sorted()
  var gaps = List<Gap>()
  for i in 1..sorted.size {
    invariant are_in_order(gaps) and every gap in gaps { gap.far <= sorted[i - 1] }
    invariant sorted.is_empty() or every yard in sorted[0]..sorted[i - 1] {
      any gap in gaps { gap.near <= yard < gap.far }
    }

    invariant every gap: Gap {
      if is_gap(carries, gap.near, gap.far) and gap.far <= sorted[i - 1] { gaps.has(gap) }
    }

    if sorted[i - 1] < sorted[i] { gaps.push(Gap { near: sorted[i - 1], far: sorted[i] }) }
  }

  gaps
}

// Of two that are as wide, the nearer comes first, since it's where more shots are scored.
pub fn widest_first(gaps: [Gap]) -> List<Gap> {
  claim is_permutation(result, gaps)
  claim every gap in result { gap.width() <= result[0].width() }

  gaps.sorted_by(gap => -gap.width())
}

pub const least_ease = 8
pub const most_ease = 25

// How many yards the member can take off a full swing. A club covers that far short of its carry.
pub type Ease = Int where least_ease <= it <= most_ease

// Returns the part of the gap that the longer club can't be eased down to.
pub fn Gap.uncovered(self, ease: Ease) -> Gap? {
  claim every yard in @near..@far {
    (result is some(part) and part.near <= yard < part.far) == (yard < @far - ease)
  }

  if @width() > ease { Gap { near: @near, far: @far - ease } } else { none }
}

// Neighbors nearly always overlap a little. Two clubs are doubling up when they share at least two
// thirds of what each covers, and this returns the stretch that they share.
pub fn doubled(shorter: Int, longer: Int, ease: Ease) -> Gap? {
  near = max(0, longer - ease)
  if 3 * (longer - shorter) <= ease and near < shorter { Gap { near, far: shorter } } else { none }
}
