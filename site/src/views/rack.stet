// The bag's places, full and free, and the choice of how many there are.
import icons { Icon }
import widgets/menus
import widgets/toasts
import ../rules/bag { ClubCount, fewest_clubs, most_clubs }
import ../rules/catalog { Head }
import ../shop
import ./words

fn set_limit(limit: ClubCount) {
  before = shop.bag.in_order()
  shop.apply(:set_limit(limit))
  excess = shop.fitting.lowest_limit() - limit
  if excess > 0 {
    return toasts.show(
      "A count of {limit} has no room for {shop.locked.size} locked clubs and the putter. Unlock {excess} first.",
      kind: :error,
    )
  }

  dropped = before.map(club => club.stamp()).filter(stamp => not shop.bag.has(stamp))
  if not dropped.is_empty() {
    toasts.show("Taken out to leave {limit} clubs: {dropped.map(stamp => stamp.title).join(", ")}.")
  }
}

fn add(head: Head) {
  shop.apply(:add(head))
  shop.select(head.stamp)
}

pub view Rack() {
  <section class="rack" tabindex="-1">
    <header>
      <p><strong>"{shop.bag.clubs.size} of {shop.bag.limit} clubs"</strong>", with putter"</p>
      <select aria-label="Club count" value={shop.bag.limit} on.change={set_limit(value)}>
        for count in reverse fewest_clubs..=most_clubs {
          <option value="{count}">"Up to {count}"</option>
        }
      </select>
    </header>
    <div class="places">
      for club in shop.bag.in_order() key club.stamp().mark {
        is_locked = shop.locked.has(club.stamp())
        <button
          class="place"
          class.measured={shop.measured.yards.has(club)}
          aria-label="{club.stamp().title}{if is_locked { ", locked" } else { "" }}"
          aria-pressed={club == shop.selected}
          on.click={shop.select(club.stamp())}
        >
          {club.stamp().mark}
          if is_locked { <span class="padlock"><Icon name={icons.lock}/></span> }
        </button>
      }
      if shop.bag.has_room() { <AddMenu/> }
      for place in shop.bag.clubs.size + 1..shop.bag.limit key place {
        <span class="place free"></span>
      }
    </div>
  </section>
}

view AddMenu() {
  <menus.Menu class="place free" aria-label="Add a club">
    view label() { <Icon name={icons.plus}/> }
    for head in Head.all if not shop.bag.has(head.stamp) {
      <menus.MenuItem on.click={add(head)}>{words.head(head)}</menus.MenuItem>
    }
  </menus.Menu>
}
