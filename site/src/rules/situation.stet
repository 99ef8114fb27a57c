// All that a suggestion is judged against.
import ./bag { Bag }
import ./catalog { Stamp }
import ./player { Player }
import ./pricing { Pricing }

// No field has a default, so the budget and the locks can't be left out by mistake.
pub data Situation { player: Player, bag: Bag, pricing: Pricing?, locked: Set<Stamp> }
