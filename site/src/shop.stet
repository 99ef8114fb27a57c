// The fitting that's open, and all that follows from it.
import ./rules/coverage { Coverage }
import ./rules/player { Player }
import ./rules/sample

pub var fitting = sample.member()

pub live bag = @fitting.bag
pub live measured = @fitting.measured
pub live ease = @fitting.ease
pub live player = Player(@measured)
pub live coverage = Coverage(@player, @bag, @ease)
