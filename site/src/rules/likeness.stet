// Where several builds of one name have been measured, this says which one a club's estimate draws
// on.
import ./club { Club }

// Ranks are compared a field at a time, and the build with the lowest is the one to draw on.
pub type Rank {
  unlikeness: (Bool, Bool, Int, Int),
  tiebreak: (Int, Int, Int),
  catalog_order: (Int, Int, Int, Int, Int),
}

pub Rank is Ordered

pub fn rank(build: Club, club: Club) -> Rank {
  Rank {
    unlikeness: unlikeness(build, club),
    tiebreak: (
      (build.shaft.grams - club.shaft.grams).abs(),
      (build.loft() - club.loft()).abs(),
      (build.added_grams - club.added_grams).abs(),
    ),
    catalog_order: (
      Int(build.head),
      Int(build.shaft),
      build.bend,
      build.extension,
      build.added_grams,
    ),
  }
}

// So the order in which builds were measured can never decide between them.
pub proof fn builds_never_tie(a: Club, b: Club, club: Club) {
  claim a == b or rank(a, club) < rank(b, club) or rank(b, club) < rank(a, club)
}

pub proof fn a_measured_build_speaks_for_itself(club: Club, trial: Club) {
  require trial.stamp() == club.stamp() and trial != club
  claim rank(club, club) < rank(trial, club)
}

// Trying another shaft or setting on a head that was measured in its stock build changes nothing
// for a stock club of any other name.
pub proof fn stock_clubs_ignore_trials(club: Club, trial: Club) {
  require club == Club.stock(club.head) and trial != Club.stock(trial.head)
  require trial.stamp() != club.stamp()
  claim rank(Club.stock(trial.head), club) < rank(trial, club)
}

// The head counts first, then the shaft, and then the other settings. Loft comes last, and counts
// only across families.
fn unlikeness(build: Club, club: Club) -> (Bool, Bool, Int, Int) {
  if build.stamp() == club.stamp() {
    steps = (build.loft() - club.loft()).abs() + (build.length() - club.length()).abs()
    (build.head != club.head, build.shaft != club.shaft, steps, 0)
  } else if build.family() == club.family() {
    (build.head.model != club.head.model, build.shaft != club.shaft, steps_apart(build, club), 0)
  } else {
    stock = Club.stock(build.head)
    (false, build.shaft != stock.shaft, steps_apart(build, stock), build.loft())
  }
}

// Counts the steps of the workbench's sliders.
fn steps_apart(a: Club, b: Club) -> Int {
  (a.bend - b.bend).abs()
    + (a.extension - b.extension).abs()
    + (a.added_grams - b.added_grams).abs()
}
