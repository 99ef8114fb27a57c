// When one list of carries narrows a gap in another. Nothing here knows of clubs or prices.
import ./gaps { Gap, is_gap }

// Some club still lands at or beyond each end of the gap, and whatever gaps now lie across any of
// it are narrower than it was.
pub spec fn narrows(gap: Gap, after: [Int]) -> Bool {
  (any carry in after { carry <= gap.near })
    and (any carry in after { carry >= gap.far })
    and every left: Gap {
      if is_gap(after, left.near, left.far) and left.near < gap.far and gap.near < left.far {
        left.far - left.near < gap.far - gap.near
      }
    }
}

// The member loses neither their longest nor their shortest shot, and the trouble isn't just moved:
// any gap that's as wide as this one was there before.
pub spec fn does_no_harm(gap: Gap, before: [Int], after: [Int]) -> Bool {
  (every had in before {
    (any carry in after { carry <= had }) and (any carry in after { carry >= had })
  })
    and every left: Gap {
      if is_gap(after, left.near, left.far) and left.far - left.near >= gap.far - gap.near {
        is_gap(before, left.near, left.far)
      }
    }
}

pub spec fn improves(gap: Gap, before: [Int], after: [Int]) -> Bool {
  is_gap(before, gap.near, gap.far) and narrows(gap, after) and does_no_harm(gap, before, after)
}

// `left` lies across some of the old gap, and nothing wider does.
pub spec fn is_widest_left(left: Gap, gap: Gap, after: [Int]) -> Bool {
  is_gap(after, left.near, left.far)
    and left.near < gap.far
    and gap.near < left.far
    and every other: Gap {
      if is_gap(after, other.near, other.far) and other.near < gap.far and gap.near < other.far {
        other.far - other.near <= left.far - left.near
      }
    }
}

// Returns the widest of the gaps that take the place of `gap`, or none if going from the carries
// `before` to those `after` is no improvement.
pub fn remainder(gap: Gap, before: [Int], after: [Int]) -> Gap? {
  require every carry in before { carry >= 0 }
  require every carry in after { carry >= 0 }
  claim (result is not none) == improves(gap, before, after)
  claim if result is some(left) { is_widest_left(left, gap, after) }

  if try after.min() > try before.min() or try after.max() < try before.max() { return none }
  (old_gaps, new_gaps) = (gaps.between(before), gaps.between(after))
  if not old_gaps.has(gap) { return none }
  if new_gaps.any(other => other.width() >= gap.width() and not old_gaps.has(other)) { return none }
  across = new_gaps.filter(other => other.near < gap.far and gap.near < other.far)
  widest = try across.max_by(other => other.width())
  if widest.width() < gap.width() { widest } else { none }
}
