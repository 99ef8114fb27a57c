// Swing weight, which is how heavy a club feels. A workshop measures it by balancing the club on a
// pivot 14 inches from the end of its grip.
import ./club { Club, Extension }

const pivot = 14 * 4
const grip_grams = 50
const grip_center = 4 * 4

// The scale starts at 161 ounce-inches, and a point is 1.75 more. Here they're in grams times
// eighths of an inch, a unit in which the middle of a shaft is a whole number.
const moment_at_a0 = 36_514
const moment_per_point = 397

// The scale runs A0 to A9, B0 to B9 and so on, so D2 is 32 points.
pub type Points = Int

pub fn swing_weight(club: Club) -> Points {
  head = 2 * (club.stamp().grams + club.added_grams) * (club.length() - pivot)
  shaft = club.shaft.grams * (club.length() - 2 * pivot)
  grip = 2 * grip_grams * (grip_center - pivot)
  (head + shaft + grip - moment_at_a0 + moment_per_point / 2) / moment_per_point
}

pub proof fn longer_feels_heavier(club: Club, longer: Extension) {
  require longer > club.extension
  claim swing_weight(club.with_extension(longer)) > swing_weight(club)
}

const letters = "ABCDEFG"

// Writes a swing weight as a scale shows it, such as "D2".
pub fn on_scale(points: Points) -> Text { "{Char(letters[points / 10])}{points % 10}" }

pub table Feel | words: Str {
  very_light   | "very light"
  light        | "light"
  medium       | "medium"
  heavy        | "heavy"
  very_heavy   | "very heavy"
}

pub table feel(points: Points) -> Feel {
  0..=21  => :very_light
  22..=27 => :light
  28..=33 => :medium
  34..=38 => :heavy
  else    => :very_heavy
}

// Returns the middle swing weight of a set. Wedges and putters are left out, since they're built
// heavy on purpose.
pub fn typical_weight(clubs: [Club]) -> Points? {
  weights = clubs.filter(is_matched).map(swing_weight).sorted()
  weights.get(weights.size / 2)
}

// Whether a club is meant to feel like the rest of its set.
pub fn is_matched(club: Club) -> Bool { club.family() is not (:wedge | :putter) }
