// The swaps that would narrow the widest gap, or another that the fitter picks.
import icons { Icon }
import widgets/tabs
import ../rules/advice
import ../rules/club { Club }
import ../rules/gaps { Gap }
import ../rules/spending
import ../rules/swaps { Suggestion, Swap }
import ../shop
import ./words

const most_tabs = 4

var picked: Gap? = none
var pointed_at: Swap? = none

live listed: List<Gap> = shop.coverage.gaps[..min(most_tabs, shop.coverage.gaps.size)]
live target = @listed.first_where(gap => gap == @picked) else @listed.first()

live found = if @target is some(gap) { advice.suggest(shop.situation, gap) } else { [] }

// The swap that the fairway previews. One that's no longer on offer doesn't count.
pub live previewed = @found.first_where(suggestion => suggestion.swap == @pointed_at)?.swap

fn accept(suggestion: Suggestion) {
  shop.apply(:accept(suggestion))
  shop.select(suggestion.swap.incoming.stamp())
  (@picked, @pointed_at) = (none, none)
}

pub view Suggestions() {
  <section class="suggestions" tabindex="-1">
    <header>
      <h2>
        if @target == @listed.first() { "Close the widest gap" } else { "Close another gap" }
      </h2>
      if @target is some(target) {
        <tabs.Tabs
          id="gaps"
          aria-label="The widest gaps"
          items={@listed}
          selected={target}
          on.select={@picked = value}
        >
          view label(gap) { "{words.gap(gap, shop.coverage)} · {gap.width()} yd" }
        </tabs.Tabs>
      }
    </header>
    if @target is some(target) {
      <tabs.Panel id="gaps"><Offers gap={target}/></tabs.Panel>
    } else {
      <p class="nothing">
        "There's no gap until the bag has two clubs that carry different distances."
        <LockNote/>
      </p>
    }
  </section>
}

view Offers(gap: Gap) {
  <p class="diagnosis" role="status">
    "No club lands between {gap.near} and {gap.far} yards"
    if gap.uncovered(shop.ease) is some(part) {
      ", which leaves " <strong>"{part.near} to {part.far} uncovered."</strong>
    } else {
      ", but an easier swing covers all of it."
    }
  </p>
  if @found.is_empty() {
    <p class="nothing">
      if advice.would_help_without_budget(shop.situation, gap) {
        "No swap within the budget was found. Changing a length, shaft or weight by hand may still narrow this gap."
      } else {
        "No single swap was found that narrows this gap without opening another as wide, or giving up the longest or shortest shot."
        if shop.pricing is not none {
          " A new head that gains under {spending.least_gain} yards isn't offered."
        }
      }
      <LockNote/>
    </p>
  }
  <ul>
    // A press can itself reorder the cards, by entering a carry, so each stays with its own swap.
    for i, suggestion in @found key suggestion.swap {
      <Offer suggestion={suggestion} is_best={i == 0}/>
    }
  </ul>
}

view LockNote() {
  if not shop.locked.is_empty() { " Locked clubs are left alone." }
}

view Offer(suggestion: Suggestion, is_best: Bool) {
  live swap = suggestion.swap

  <li
    on.pointermove={@pointed_at = @swap}
    on.pointerleave={@pointed_at = none}
    on.focusin={@pointed_at = @swap}
    on.focusout={@pointed_at = none}
  >
    <h3>{headline(@swap)}</h3>
    <small>{details(@swap)}</small>
    <footer>
      <span class="outcome">
        "Gap {suggestion.gap.width()} → " <strong>"{suggestion.left.width()} yd"</strong>
      </span>
      if suggestion.charge is some(added) { <span class="charge">{words.charge(added)}</span> }
      // The next suggestion takes this one's place at once, and a double click mustn't accept it
      // too.
      <button
        class="small"
        class.primary={is_best}
        aria-label="Apply: {headline(@swap)}"
        on.click={if event.click_count < 2 { accept(suggestion) }}
      >
        <Icon name={icons.check}/>"Apply"
      </button>
    </footer>
  </li>
}

fn headline(swap: Swap) -> Text {
  incoming = swap.incoming
  outgoing = swap.outgoing else return "{words.club(incoming)} in a free place"
  title = outgoing.stamp().title
  if swap.is_bend() {
    "{title} from {words.degrees(outgoing.loft())} to {words.degrees(incoming.loft())}"
  } else if outgoing.head == incoming.head {
    "{title} back to its measured build"
  } else if outgoing.stamp() == incoming.stamp() {
    whose = if returning(incoming) is none { "a new" } else { "the member's own" }
    "{title} with {whose} {words.degrees(incoming.head.loft)} head"
  } else {
    "{words.club(incoming)} in, {title} out"
  }
}

// The member's own club, if this is its head coming back into the bag.
fn returning(incoming: Club) -> Club? { shop.pricing?.at_home(shop.bag, incoming.head) }

// The member's club may already be bent, so a bend is named from the loft that it has now.
fn provenance(incoming: Club) -> Text {
  own = returning(incoming) else return ""
  if own == incoming { return " The member's own." }
  " The member's own, from {words.degrees(own.loft())} to {words.degrees(incoming.loft())}."
}

fn details(swap: Swap) -> Text {
  carry = shop.player.carry(swap.incoming)
  "{words.build(swap.incoming)}.{provenance(swap.incoming)} {if carry.is_measured { "Measured at" } else { "Carries about" }} {carry.yards} yd."
}
