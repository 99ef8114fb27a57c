// The controls for one club's head, shaft, loft, length and weight.
import icons { Icon }
import ../rules/builds
import ../rules/catalog { Head, Shaft, Stamp }
import ../rules/club { AddedGrams, Club, Extension, max_added_grams, max_extension }
import ../rules/pricing { Pricing }
import ../shop
import ./head_options { HeadOptions }
import ./words

fn rebuild(before: Club, after: Club) {
  shop.apply(:rebuild(before.stamp(), after))
  shop.select(after.stamp())
}

fn change_head(club: Club, head: Head) {
  rebuild(club, builds.brought_in(shop.bag, head, shop.pricing, club))
}

fn slide(slider: Str, club: Club) {
  shop.apply(:rebuild(club.stamp(), club), control: "{slider} of {club.stamp().name}")
}

pub view Workbench(club: Club) {
  live relatives = shop.bag.clubs.filter(other => other.family() == club.family())

  <section class="workbench" tabindex="-1">
    <header>
      <h2>{club.stamp().title}</h2>
      if not club.is_putter() {
        // Another club takes this one's place at once, and a double click mustn't remove that too.
        <button
          class="ghost small"
          on.click={if event.click_count < 2 { shop.apply(:remove(club.stamp())) }}
        >
          <Icon name={icons.minus}/>"Take out"
        </button>
      }
    </header>
    if not club.is_putter() { <Lock stamp={club.stamp()}/> }
    <Parts club={club}/>
    <Adjustments club={club}/>
    if @relatives.size > 1 {
      <button
        class="small"
        disabled={@relatives.all(other => other.shafted_like(club) == other)}
        on.click={shop.apply(:match_family(club))}
      >
        "Match all {club.family().plural.lower_ascii()} to this shaft and length"
      </button>
    }
    if shop.pricing is some(pricing) { <JobLine club={club} pricing={pricing}/> }
  </section>
}

view Lock(stamp: Stamp) {
  <label>
    <input
      type="checkbox"
      checked={shop.locked.has(stamp)}
      on.change={shop.apply(if checked { :lock(stamp) } else { :unlock(stamp) })}
    />
    "Lock this club"
  </label>
}

view JobLine(club: Club, pricing: Pricing) {
  <footer>
    <strong class="job">
      "{words.job(pricing.job(club))}, {words.dollars(pricing.price(club))}"
    </strong>
    if pricing.own.find(club.stamp()) is some(own) and own != club {
      <button class="small" on.click={rebuild(club, own)}>"Back to the member's own"</button>
    }
  </footer>
}

view Parts(club: Club) {
  live heads = Head.all.filter(head => shop.bag.can_exchange(club.stamp(), head.stamp))

  <label class="part">
    "Head"
    <select value={club.head} on.change={change_head(club, value)}>
      <HeadOptions heads={@heads}/>
    </select>
  </label>
  <label class="part">
    "Shaft"
    <select value={club.shaft} on.change={rebuild(club, club.with_shaft(value))}>
      for shaft in Shaft.all if shaft.fits(club.head) {
        <option value={shaft.name}>{shaft.title}</option>
      }
    </select>
  </label>
}

view Adjustments(club: Club) {
  live limit = club.head.model.bend_limit

  <Slider
    label="Loft"
    figure={words.degrees(club.loft())}
    detail={if @limit == 0 { "can't be bent" } else { words.bend(club) }}
    setting={club.bend}
    min={-@limit}
    max={@limit}
    on.slide={slide("loft", club.with_bend(value))}
  />
  <Slider
    label="Length"
    figure={words.inches(club.length())}
    detail={words.extension(club)}
    setting={club.extension}
    min={-max_extension}
    max={max_extension}
    on.slide={
      if Extension.of(value) is some(extension) { slide("length", club.with_extension(extension)) }
    }
  />
  <Slider
    label="Weight"
    figure="+{club.added_grams} g"
    detail="in the head"
    setting={club.added_grams}
    min={0}
    max={max_added_grams}
    on.slide={
      if AddedGrams.of(value) is some(grams) { slide("weight", club.with_added_grams(grams)) }
    }
  />
}

view Slider(label: Str, figure: Str, detail: Str, setting: Int, min: Int, max: Int, on.slide: Int) {
  <div class="slider">
    <span aria-hidden="true">{label}</span>
    <input
      type="range"
      aria-label="{label} slider"
      aria-valuetext="{figure}, {detail}"
      min={min}
      max={max}
      disabled={min == max}
      value={setting}
      on.input={on.slide(value)}
    />
    <span class="reading"><strong>{figure}</strong>" "<small>{detail}</small></span>
  </div>
}
