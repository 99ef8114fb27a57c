// The evening sky, the trees and the grass behind the flights.
import random
import ./scene { Scale, ground, height, tee, wide }

const horizon = 236.0
const far_trees = treeline(3, 20.0)
const near_trees = treeline(11, 4.0)

// Returns an SVG path for a row of treetops, which stand at least `rise` above the horizon.
fn treeline(seed: Int, rise: F64) -> Text {
  var rng = random.new(seed), x = -10.0
  var path = "M{x} {horizon + 2.0}"
  while x < wide {
    crown = 10.0 + 18.0 * rng.float()
    x += crown
    top = horizon - rise - 9.0 * rng.float() - 7.0 * (1.0 + (x / 70.0 + F64(seed)).sin())
    radius = (crown * 0.56).to_fixed(0)
    path.add(" A{radius} {radius} 0 0 1 {x.to_fixed(0)} {top.to_fixed(0)}")
  }

  "{path} V{horizon + 2.0} Z"
}

pub view Scenery(scale: Scale) {
  <defs>
    <linearGradient id="sky" x2="0" y2="1">
      <stop offset="0" stop-color="#0d2435"/>
      <stop offset="0.55" stop-color="#24505f"/>
      <stop offset="0.82" stop-color="#6f8577"/>
      <stop offset="1" stop-color="#d6a877"/>
    </linearGradient>
    <clipPath id="short-grass">
      <path
        transform="scale({scale.width / wide} 1)"
        d="M110 264 C110 246 190 243 330 245 S620 240 790 242 S994 240 994 263 S900 286 740 284 S470 288 320 283 S110 284 110 264 Z"
      />
    </clipPath>
  </defs>
  <rect width={scale.width} height={horizon} fill="url(#sky)"/>
  <path d={far_trees} fill="#2f5450"/>
  <path d={near_trees} fill="#1a3b33"/>
  <rect y={horizon} width={scale.width} height={height - horizon} fill="#225234"/>
  <g clip-path="url(#short-grass)">
    <rect y={horizon} width={scale.width} height="60" fill="#3b8148"/>
    // Each mown stripe is ten yards wide.
    for yards in 0..=scale.yards_long by 20 {
      <rect x={scale.x(yards)} y={horizon} width={scale.span(10)} height="60" fill="#458f51"/>
    }
  </g>
  <rect x={tee - 22.0} y={ground - 10.0} width="44" height="22" rx="9" fill="#458f51"/>
  <rect y="292" width={scale.width} height={height - 292.0} fill="#0f241c"/>
}
