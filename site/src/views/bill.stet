// What the changes to a member's own clubs cost, and what they do for the gaps.
import unicode
import widgets/toasts
import ../rules/coverage { Coverage }
import ../rules/pricing { Budget, Pricing }
import ../shop
import ./entry { EntryField }
import ./typed_numbers
import ./words

pub view Bill() {
  <section class="bill" aria-label="Own clubs and prices">
    if shop.pricing is some(pricing) {
      <Figures pricing={pricing}/>
      <BudgetField budget={pricing.budget}/>
      <Overrun pricing={pricing}/>
    } else {
      <p class="hint">"To price any changes, first make the bag match what the member owns."</p>
    }
    <button on.click={shop.apply(:mark_as_own)}>"These are the member's clubs"</button>
    if shop.pricing is some(pricing) { <LeftAtHome pricing={pricing}/> }
  </section>
}

pub view Figures(pricing: Pricing) {
  <dl>
    <div class="total">
      <dt>"Total"</dt>
      <dd><strong>{words.dollars(pricing.total(shop.bag))}</strong></dd>
    </div>
    if shop.own_coverage is some(before) {
      <Comparison label="Widest gap" before={widest(before)} after={widest(shop.coverage)}/>
      <Comparison
        label="Uncovered"
        before="{before.uncovered_yards()} yd"
        after="{shop.coverage.uncovered_yards()} yd"
      />
    }
  </dl>
}

fn widest(coverage: Coverage) -> Text {
  coverage.gaps.first().map(gap => "{gap.width()} yd") else "none"
}

view Comparison(label: Str, before: Str, after: Str) {
  <div class="comparison">
    <dt>{label}</dt>
    <dd><span>"{before} before,"</span>" "<span><strong>{after}</strong>" after"</span></dd>
  </div>
}

fn set_budget(typed: Str) {
  if unicode.trim(typed).is_empty() { return shop.apply(:set_budget(none)) }
  budget =
    typed_numbers.budget(typed) else return toasts.show(typed_numbers.budget_refusal, kind: :error)
  shop.apply(:set_budget(budget))
}

view BudgetField(budget: Budget?) {
  <label>
    "Budget"
    <span class="input">
      <span aria-hidden="true">"$"</span>
      <EntryField
        aria-label="Budget"
        aria-description="In whole dollars, or blank for no budget"
        placeholder="None"
        entered={budget.map(dollars => "{dollars}") else ""}
        on.enter={set_budget(value)}
      />
    </span>
  </label>
}

pub view Overrun(pricing: Pricing) {
  if pricing.overrun(shop.bag) is some(excess) {
    <p class="overrun" role="status">"Over budget by {words.dollars(excess)}"</p>
  }
}

pub view LeftAtHome(pricing: Pricing) {
  live clubs = pricing.left_at_home(shop.bag)

  if not @clubs.is_empty() {
    <p class="at-home">"Left at home: {@clubs.map(words.club_and_build).join(", ")}"</p>
  }
}
