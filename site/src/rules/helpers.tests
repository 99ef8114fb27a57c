// What several files of the rules' tests share.
import ./bag { Bag }
import ./player { Player }
import ./situation { Situation }

// There are no prices and no locks.
pub fn unrestricted(player: Player, bag: Bag) -> Situation {
  Situation { player, bag, pricing: none, locked: Set() }
}
