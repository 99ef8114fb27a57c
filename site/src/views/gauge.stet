// The balance gauge, whose needle shows how heavy a club will feel.
import ../rules/balance { Points, swing_weight }
import ../rules/club { Club }
import ../shop

// The dial runs from B0 to G0, which takes in every club that can be built.
const lightest = 10
const heaviest = 60
const degrees_a_point = 3

// How far the dial is turned from upright, where it reads D5.
fn turn(points: Points) -> Int { (points - (lightest + heaviest) / 2) * degrees_a_point }

fn comparison(club: Club, set: [Club]) -> Text {
  if club.is_putter() { return "A putter needn't match the set." }
  typical = balance.typical_weight(set) else return "There's no set to compare it with."
  excess = swing_weight(club) - typical
  name = balance.on_scale(typical)
  if excess == 0 { return "It matches the set's {name}." }
  "{excess.abs().with_noun("point", "points")} {if excess > 0 { "over" } else { "under" }} the set's {name}."
}

pub view Gauge(club: Club) {
  live points = swing_weight(club)

  <section class="gauge" aria-label="Balance">
    <svg viewBox="-100 -100 200 110" aria-hidden="true">
      for mark in lightest..=heaviest {
        <g transform="rotate({turn(mark)})">
          <line
            class="tick"
            y1="-78"
            y2={if mark % 10 == 0 { -60 } else { -66 }}
            data-feel={balance.feel(mark)}
          />
          if mark % 10 == 0 { <text y="-84">{balance.on_scale(mark)}</text> }
        </g>
      }
      for other in shop.bag.clubs key other.stamp().mark {
        <circle class="other" cy="-54" r="2.5" transform="rotate({turn(swing_weight(other))})"/>
      }
      <path class="needle" d="M-3.5 0 L0 -74 L3.5 0 Z" style.rotate="{turn(@points)}deg"/>
      <circle class="hub" r="7"/>
    </svg>
    <div>
      <small>"Swing weight"</small>
      <p class="verdict">
        <strong>{balance.on_scale(@points)}</strong>" feels {balance.feel(@points).words}"
      </p>
      <small class="comparison">{comparison(club, shop.bag.clubs)}</small>
    </div>
  </section>
}
