// One club, as the workshop would build it.
import json { Json }
import ./catalog { Family, HalfDegrees, Head, QuarterInches, Shaft, Stamp }

pub const max_extension: QuarterInches = 6
pub const max_added_grams = 12

// How much longer than standard a club is. It's negative for a club that's cut down.
pub type Extension = Int where -max_extension <= it <= max_extension
pub type AddedGrams = Int where 0 <= it <= max_added_grams

// A positive `bend` adds loft, which golfers call weaker, and a negative one is stronger.
pub type Club {
  pub readonly head: Head,
  pub readonly shaft: Shaft,
  pub readonly bend: HalfDegrees = 0,
  pub readonly extension: Extension = 0,
  pub readonly added_grams: AddedGrams = 0,
}
  // These hold for every club, whether it's in the bag, was measured, or is only being suggested.
  claim -@head.model.bend_limit <= @bend <= @head.model.bend_limit
  claim @shaft.fits(@head)

pub Club is Json

pub fn Club.stock(head: Head) -> Club { Club { head, shaft: head.stamp.family.stock_shaft } }

pub fn Club.stamp(self) -> Stamp { @head.stamp }
pub fn Club.family(self) -> Family { @head.stamp.family }
pub fn Club.is_putter(self) -> Bool { @head.stamp == :putter }
pub fn Club.loft(self) -> HalfDegrees { @head.loft + @bend }
pub fn Club.length(self) -> QuarterInches { @head.stamp.length + @extension }

// Whatever limits the catalog gives, the workshop is never asked to risk cracking a head.
pub proof fn bends_are_small(club: Club) {
  claim -4 <= club.loft() - club.head.loft <= 4
  claim if club.head.model == :bonded { club.loft() == club.head.loft }
}

// Bends the head as near to `bend` as it can go.
pub fn Club.with_bend(self, bend: HalfDegrees) -> Club {
  claim if bend.abs() <= @head.model.bend_limit { result.bend == bend }

  limit = @head.model.bend_limit
  Club { ..self, bend: bend.clamp(-limit, limit) }
}

pub fn Club.with_extension(self, extension: Extension) -> Club { Club { ..self, extension } }

pub fn Club.with_added_grams(self, added_grams: AddedGrams) -> Club { Club { ..self, added_grams } }

// A shaft that doesn't fit leaves the club as it is.
pub fn Club.with_shaft(self, shaft: Shaft) -> Club {
  if shaft.fits(@head) { Club { ..self, shaft } } else { self }
}

pub fn Club.shafted_like(self, pattern: Club) -> Club {
  claim result.head == @head and result.bend == @bend and result.added_grams == @added_grams
  claim result.extension == pattern.extension
  claim if @family() == pattern.family() { result.shaft == pattern.shaft }

  @with_shaft(pattern.shaft).with_extension(pattern.extension)
}

// Builds another head to match this club. The new head starts at its stock loft.
pub fn Club.with_head(self, head: Head) -> Club {
  Club { ..Club.stock(head), extension: @extension, added_grams: @added_grams }.with_shaft(@shaft)
}

// Returns this club at each loft that its head allows.
pub fn Club.at_every_loft(self) -> List<Club> {
  claim every club: Club { result.has(club) == (@with_bend(club.bend) == club) }

  limit = @head.model.bend_limit
  List.filled_by(2 * limit + 1, step => @with_bend(step - limit))
}
