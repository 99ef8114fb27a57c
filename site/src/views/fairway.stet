// The fan of flights, with a ruler under it that shows what the bag covers.
import ../rules/club { Club }
import ../rules/coverage { Landing }
import ../rules/gaps { Gap }
import ../shop
import ./scene { Scale, ground }
import ./scenery { Scenery }
import ./suggestions

const ruler_top = 313.0
const ruler_height = 12.0

var window_width = Window.size().0

task follow_window {
  loop {
    await Window.wait_for(["resize"])
    @window_width = Window.size().0
  }
}

live landings = shop.coverage.landings

// Where the member's own clubs land, of those that are altered or left at home.
live former = (shop.own_coverage?.landings else []).filter(it => not shop.bag.clubs.has(it.club))
live measured_yards = shop.measured.in_order().map(shot => Int(shot.yards))
live clubs_to_fit = shop.measured.yards.keys() + @landings.map(landing => landing.club)
live clubs_to_reach = @clubs_to_fit + @former.map(landing => landing.club)
live longest = @clubs_to_reach.map(club => shop.player.carry(club).yards).max() else 0
live highest = @clubs_to_fit.map(club => shop.player.flight(club).apex).max() else 0.0
live scale = Scale(if @window_width < 700 { scene.narrow } else { scene.wide }, @longest, @highest)
live label_places = scene.spread(@landings.map(it => @scale.x(it.carry.yards)), @scale.width)
live former_places = scene.spread(@former.map(it => @scale.x(it.carry.yards)), @scale.width)

pub view Fairway() {
  <figure class="fairway">
    <Scoreboard/>
    <svg
      viewBox="0 0 {@scale.width} {scene.height}"
      role="img"
      aria-label="The flight of each club. The table of the bag has the same distances."
    >
      <Scenery scale={@scale}/>
      <Ruler/>
      for i, landing in @former key landing.club.stamp().mark {
        <Former landing={landing} x={@former_places[i]}/>
      }
      for landing in @landings key landing.club.stamp().mark { <Trace landing={landing}/> }
      for i, yards in @measured_yards key i {
        <path class="flag" d="M{@scale.x(yards)} {ground} v-30 l15 6 l-15 6"/>
      }
      for i, landing in @landings key landing.club.stamp().mark {
        <Label landing={landing} x={@label_places[i]}/>
      }
      if suggestions.previewed is some(swap) { <Preview club={swap.incoming}/> }
    </svg>
    <figcaption>
      <span class="key measured">"Measured"</span>
      <span class="key estimated">"Estimated"</span>
      <span class="key covered">"Covered"</span>
      <span class="key uncovered">"Uncovered"</span>
      <span class="key doubled">"Covered twice"</span>
      if not @former.is_empty() {
        <span class="key own">"Own club, altered or left at home"</span>
      }
      <span class="units">"Carry in yards, with heights exaggerated"</span>
    </figcaption>
  </figure>
}

view Scoreboard() {
  <dl class="scoreboard">
    <div>
      <dt>"Widest gap"</dt>
      <dd>
        if shop.coverage.gaps.first() is some(gap) { "{gap.width()} yd" } else { "None" }
      </dd>
    </div>
    <div class.uncovered={not shop.coverage.uncovered.is_empty()}>
      <dt>"Uncovered"</dt>
      <dd>"{shop.coverage.uncovered_yards()} yd"</dd>
    </div>
    <div class.doubled={not shop.coverage.overlaps.is_empty()}>
      <dt>"Doubling up"</dt>
      <dd>{shop.coverage.overlaps.size.with_noun("pair", "pairs")}</dd>
    </div>
  </dl>
}

view Ruler() {
  <pattern
    id="hatching"
    width="6"
    height="6"
    patternUnits="userSpaceOnUse"
    patternTransform="rotate(45)"
  >
    <rect width="6" height="6" fill="#3f4fa8"/>
    <rect width="3" height="6" fill="#a9b8ff"/>
  </pattern>
  for yards in 25..=@scale.yards_long by 25 {
    <text class="yardage" x={@scale.x(yards)} y={ruler_top - 6.0}>"{yards}"</text>
  }
  <rect
    class="track"
    x={scene.tee}
    y={ruler_top}
    width={@scale.span(@scale.yards_long)}
    height={ruler_height}
  />
  for i, landing in @landings key i {
    reach = min(shop.ease, landing.carry.yards)
    <rect
      class="reach"
      x={@scale.x(landing.carry.yards - reach)}
      y={ruler_top}
      width={@scale.span(reach)}
      height={ruler_height}
    />
  }
  for i, overlap in shop.coverage.overlaps key i { <Zone kind="doubled" stretch={overlap.shared}/> }
  for i, stretch in shop.coverage.uncovered key i { <Zone kind="uncovered" stretch={stretch}/> }
}

// Marks a stretch both on the grass and on the ruler.
view Zone(kind: Literal, stretch: Gap) {
  live x = @scale.x(stretch.near)
  live width = @scale.span(stretch.width())

  <g class="zone {kind}">
    <rect class="on-grass" x={@x} y={ground - 20.0} width={@width} height="43" rx="3"/>
    <rect class="on-ruler" x={@x} y={ruler_top} width={@width} height={ruler_height}/>
    if @width > 36.0 {
      <text x={@x + @width / 2.0} y={ground + 18.0}>"{stretch.width()} yd"</text>
    }
  </g>
}

view Trace(landing: Landing) {
  live path = @scale.trace(shop.player.flight(landing.club), landing.carry.yards)

  <g
    class="trace"
    class.leaving={suggestions.previewed?.outgoing == landing.club}
    class.selected={landing.club == shop.selected}
    class.measured={landing.carry.is_measured}
    data-stamp={landing.club.stamp()}
  >
    <path d={@path} pathLength="1"/>
    <circle cx={@scale.x(landing.carry.yards)} cy={ground} r="3.5"/>
  </g>
}

view Former(landing: Landing, x: F64) {
  <g class="former" data-stamp={landing.club.stamp()}>
    <circle cx={@scale.x(landing.carry.yards)} cy={ground} r="6.5"/>
    <path d="M{@scale.x(landing.carry.yards)} {ground - 6.5} v-22 L{x} {ground - 36.0}"/>
    <text x={x} y={ground - 40.0}>{landing.club.stamp().mark}</text>
  </g>
}

view Preview(club: Club) {
  live yards = shop.player.carry(club).yards

  <g class="preview">
    <path d={@scale.trace(shop.player.flight(club), @yards)}/>
    <circle cx={@scale.x(@yards)} cy={ground} r="5"/>
    <text x={@scale.x(@yards) + 2.0} y={ground - 27.0}>"{club.stamp().mark} {@yards}"</text>
  </g>
}

// A click here is a shortcut for the club's button in the rack, which the keyboard can reach.
view Label(landing: Landing, x: F64) {
  <g
    class="label"
    role="presentation"
    class.selected={landing.club == shop.selected}
    on.click={shop.select(landing.club.stamp())}
    class.measured={landing.carry.is_measured}
    data-stamp={landing.club.stamp()}
  >
    <path d="M{@scale.x(landing.carry.yards)} {ruler_top} v16 L{x} 340"/>
    <rect x={x - 18.0} y="340" width="36" height="39" rx="6"/>
    <text class="mark" x={x} y="356">{landing.club.stamp().mark}</text>
    <text class="yards" x={x} y="373">"{landing.carry.yards}"</text>
  </g>
}
