// The sheet that the workshop builds from. While it's open, it's printed in place of the page.
import fields
import icons { Icon }
import locale
import unicode
import extra/data_table { column }
import widgets/dialog
import ../rules/balance
import ../rules/club { Club }
import ../shop
import ./order { Order }
import ./words

data Line {
  club: Text,
  head: Text,
  loft: Text,
  shaft: Text,
  length: Text,
  added: Text,
  weight: Text,
  carry: Text,
  job: Text?,
}

Line is fields.Fields

fn line_for(club: Club) -> Line {
  Line {
    club: club.stamp().title,
    head: "{club.head.model.title} {words.degrees(club.head.loft)}",
    loft: words.degrees(club.loft()) + (if club.bend == 0 { "" } else { " ({words.bend(club)})" }),
    shaft: club.shaft.title,
    length: words.inches(club.length())
      + (if club.extension == 0 { "" } else { " ({words.extension(club)})" }),
    added: if club.added_grams == 0 { "–" } else { "{club.added_grams} g" },
    weight: balance.on_scale(balance.swing_weight(club)),
    carry: carry_text(club),
    job: shop.pricing.map(it => "{words.job(it.job(club))} {words.dollars(it.price(club))}"),
  }
}

fn carry_text(club: Club) -> Text {
  if club.is_putter() { return "–" }
  carry = shop.player.carry(club)
  "{carry.yards} {if carry.is_measured { "measured" } else { "est." }}"
}

pub view BuildSheet(on.close) {
  var today = locale.local_date(Clock.now())

  <dialog.Dialog
    class={if shop.pricing is none { "build-sheet" } else { "build-sheet priced" }}
    aria-label="Build sheet for {shop.fitting.member}"
    on.close={on.close()}
  >
    <header>
      <div>
        <h2>"Build sheet for {shop.fitting.member}"</h2>
        <p>
          "{shop.bag.clubs.size} of {shop.bag.limit} clubs, putter included"
          if @today is some(date) { " · {locale.date(date)}" }
        </p>
      </div>
      <div class="controls">
        <button on.click={on.close()}>"Close"</button>
        <button class="primary" autofocus on.click={Window.print()}>
          <Icon name={icons.printer}/>"Print"
        </button>
      </div>
    </header>
    if shop.pricing is some(pricing) { <Order pricing={pricing}/> }
    <Specifications/>
    <Findings/>
    <Remarks key={shop.member_key}/>
  </dialog.Dialog>
}

const headings: List<(Text, Text)> = [
  ("club", "Club"), ("head", "Head"), ("loft", "Finished loft"), ("shaft", "Shaft"),
  ("length", "Length"), ("added", "Finished added weight"), ("weight", "Swing weight"),
  ("carry", "Carry, yd"), ("job", "Job"),
]

view Specifications() {
  live shown = headings.filter(heading => heading.0 != "job" or shop.pricing is not none)
  live columns = @shown.map(((field, label)) => column(field, label, sortable: false))
  live lines = shop.bag.in_order().map(club => line_for(club))
  live table = data_table.table(@lines, line => line.club, @columns)

  <data_table.Table table={@table} label="Specifications" cards={false}/>
}

view Findings() {
  <div class="findings">
    <section>
      <h3>"Measured"</h3>
      for shot in shop.measured.in_order() key words.identity(shot.club) {
        <p>"{words.club_and_build(shot.club)}: {shot.yards} yd"</p>
      }
    </section>
    <section>
      <h3>"Left uncovered"</h3>
      for stretch in shop.coverage.uncovered key stretch.near {
        <p>"{stretch.near} to {stretch.far} yd"</p>
      }
      if shop.coverage.uncovered.is_empty() { <p>"Nothing between clubs"</p> }
    </section>
    <section>
      <h3>"Covered twice"</h3>
      for i, overlap in shop.coverage.overlaps key i {
        <p>
          "{overlap.shared.near} to {overlap.shared.far} yd, "
          "by {overlap.shorter.stamp().mark} and {overlap.longer.stamp().mark}"
        </p>
      }
      if shop.coverage.overlaps.is_empty() { <p>"No clubs double up"</p> }
    </section>
  </div>
}

view Remarks() {
  <div class="controls fields">
    <NameField/>
    <label>
      "Notes for the workshop"
      <textarea
        placeholder="Grips, lie angles, left-handed, needed by…"
        value={shop.fitting.notes}
        on.input={shop.apply(:set_notes(value), control: "notes")}
      ></textarea>
    </label>
  </div>
  <div class="on-paper">
    <h3>"Notes"</h3>
    <p class="notes">{shop.fitting.notes}</p>
    <div class="signatures">
      <span>"Fitted by"</span><span>"Built by"</span><span>"Checked by"</span>
    </div>
  </div>
}

// The name is saved as it's typed, since the sheet can be printed or closed with the focus still
// here. While the field is blank, the member has the name that they had when it got the focus.
view NameField() {
  var earlier = shop.fitting.member
  var typed: Text? = none

  fn rename(text: Str) {
    @typed = text
    name = unicode.trim(text)
    shop.apply(:rename(if name.is_empty() { @earlier } else { name }), control: "name")
  }

  <label>
    "Member's name"
    <input
      value={@typed else shop.fitting.member}
      on.focus={@earlier = shop.fitting.member}
      on.input={rename(value)}
      on.blur={@typed = none}
    />
  </label>
}
