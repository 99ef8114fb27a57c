// Every club's distance and feel, side by side.
import fields
import extra/data_table { column }
import ../rules/balance { Points }
import ../rules/catalog { Stamp }
import ../rules/club { Club }
import ../rules/gaps { least_ease, most_ease }
import ../shop
import ./words

data Row {
  stamp: Stamp,
  build: Text,
  loft: Int,
  length: Int,
  carry: Int?,
  is_measured: Bool,
  step: Int?,
  weight: Points,
  hole: Text,
  twin: Text,
  job: Text?,
  is_due: Bool,
  price: Int?,
}

Row is fields.Fields

fn row_for(club: Club) -> Row {
  carry = shop.coverage.landings.first_where(landing => landing.club == club)?.carry
  overlap = shop.coverage.overlaps.first_where(it => it.longer == club)
  job = shop.pricing?.job(club)
  Row {
    stamp: club.stamp(),
    build: words.build(club),
    loft: club.loft(),
    length: club.length(),
    carry: carry.map(it => Int(it.yards)),
    is_measured: carry?.is_measured else false,
    step: shop.coverage.step_below(club),
    weight: balance.swing_weight(club),
    hole: shop.coverage.hole_below(club, shop.ease).map(it => "{it.near}–{it.far} uncovered")
      else "",
    twin: overlap.map(it => "Doubles the {it.shorter.stamp().mark}") else "",
    job: job.map(words.job),
    is_due: job is some(:alter(_) | :buy),
    price: shop.pricing.map(it => it.price(club)),
  }
}

pub view BagTable() {
  live columns = [
    column("stamp", "Club"),
    column("loft", "Loft", cell_class: "wide-only"),
    column("length", "Length", cell_class: "wide-only"),
    column("carry", "Carry", cell_class: "card-top"),
    column("step", "Gap below"),
    column("weight", "Swing weight"),
    column("price", "Job and price"),
  ].filter(it => shop.pricing is not none or it.field != "price")
  live rows = shop.bag.in_order().map(club => row_for(club))
  live table = data_table.table(@rows, row => row.stamp.name, @columns)

  <section class="bag" class.priced={shop.pricing is not none}>
    <header>
      <h2>"Club by club"</h2>
      <label>
        <span>"The member can ease off by"</span>
        <select value={shop.ease} on.change={shop.apply(:set_ease(value))}>
          for yards in least_ease..=most_ease { <option value="{yards}">"{yards} yd"</option> }
        </select>
      </label>
    </header>
    <data_table.Table table={@table} label="The bag">
      view cell(row, field) { <Cell row={row} field={field}/> }
    </data_table.Table>
    <p class="muted">
      "A club covers its carry and the {shop.ease} yards short of it. Two clubs double up when they land within {shop.ease / 3} yards of each other. Estimates are for still air at sea level, so have the member hit a club before it's built."
    </p>
  </section>
}

view Cell(row: Row, field: Str) {
  match field {
    "stamp" => {
      <button
        class="link"
        aria-label="Adjust the {row.stamp.title}"
        aria-current={row.stamp == shop.selected.stamp()}
        on.click={adjust(row.stamp)}
      >
        {row.stamp.title}
      </button>
      <small class="build">{row.build}</small>
    }
    "loft" => "{words.degrees(row.loft)}"
    "length" => "{words.inches(row.length)}"
    "carry" => if row.carry is some(yards) {
      <span class="distance" class.measured={row.is_measured}>
        <small>
          if row.is_measured { "measured " } else { "about " }
        </small>
        <strong>"{yards} yd"</strong>
      </span>
    }
    "step" => if row.step is some(yards) {
      if row.hole != "" { <small class="note hole">{row.hole}</small> }
      if row.twin != "" { <small class="note twin">{row.twin}</small> }
      <span class="step">"{yards} yd"</span>
    }
    "price" => if row.job is some(job) and row.price is some(price) {
      <span class.due={row.is_due}>
        <span class="job">{job}</span>" "<span class="price">{words.dollars(price)}</span>
      </span>
    }
    else => <Beam points={row.weight}/>
  }
}

fn adjust(stamp: Stamp) {
  shop.select(stamp)
  Window.scroll_into_view("workbench")
}

// A small balance, whose middle is D1 and whose ends are ten points either side.
view Beam(points: Points) {
  <span class="beam" aria-hidden="true">
    <span style.left="{(50 + (points - 31) * 5).clamp(0, 100)}%"></span>
  </span>
  <span class="weight">{balance.on_scale(points)}</span>
}
