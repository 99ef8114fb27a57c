// What the changes to a member's own clubs cost, and what they do for the gaps.
import ../rules/coverage { Coverage }
import ../rules/pricing { Pricing }
import ../shop
import ./words

pub view Bill() {
  <section class="bill" aria-label="Own clubs and prices">
    if shop.pricing is some(pricing) {
      <dl>
        <div class="total">
          <dt>"Total"</dt>
          <dd><strong>{words.dollars(pricing.total(shop.bag))}</strong></dd>
        </div>
        if shop.own_coverage is some(before) {
          <Comparison label="Widest gap" before={widest(before)} after={widest(shop.coverage)}/>
          <Comparison
            label="Uncovered"
            before="{before.uncovered_yards()} yd"
            after="{shop.coverage.uncovered_yards()} yd"
          />
        }
      </dl>
    } else {
      <p class="hint">"To price any changes, first make the bag match what the member owns."</p>
    }
    <button on.click={shop.apply(:mark_as_own)}>"These are the member's clubs"</button>
    if shop.pricing is some(pricing) { <LeftAtHome pricing={pricing}/> }
  </section>
}

fn widest(coverage: Coverage) -> Text {
  coverage.gaps.first().map(gap => "{gap.width()} yd") else "none"
}

view Comparison(label: Str, before: Str, after: Str) {
  <div class="comparison">
    <dt>{label}</dt>
    <dd><span>"{before} before,"</span>" "<span><strong>{after}</strong>" after"</span></dd>
  </div>
}

view LeftAtHome(pricing: Pricing) {
  live clubs = pricing.left_at_home(shop.bag)

  if not @clubs.is_empty() {
    <p class="at-home">"Left at home: {@clubs.map(words.club_and_build).join(", ")}"</p>
  }
}
