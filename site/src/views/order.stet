// The part of the build sheet that says what work there is to do, and what it costs.
import fields
import extra/data_table { column }
import ../rules/club { Club }
import ../rules/pricing { Pricing }
import ../shop
import ./bill { Figures, LeftAtHome, Overrun }
import ./words

data Line { club: Text, job: Text, work: List<Text>, price: Text }

Line is fields.Fields

fn line_for(club: Club, pricing: Pricing) -> Line? {
  job = pricing.job(club)
  work: List<Text> = match job {
    :keep => return none
    :alter(own) => words.alterations(own, club)
    :buy => [words.head(club.head)]
  }

  Line {
    club: club.stamp().title,
    job: words.job(job),
    work,
    price: words.dollars(pricing.price(club)),
  }
}

pub view Order(pricing: Pricing) {
  live columns = [
    column("club", "Club", sortable: false),
    column("job", "Job", sortable: false),
    column("work", "Work", sortable: false, cell_class: "work"),
    column("price", "Price", sortable: false, numeric: true, cell_class: "card-top"),
  ]
  live lines = shop.bag.in_order().filter_map(club => line_for(club, pricing))
  live table = data_table.table(@lines, line => line.club, @columns)

  <section class="order">
    if @lines.is_empty() {
      <p>"There's nothing to buy or alter."</p>
    } else {
      <data_table.Table table={@table} label="Jobs">
        view cell(line, field) {
          if field == "work" {
            for i, step in line.work key i {
              <span class="step">
                {step} if i + 1 < line.work.size { ";" }
              </span>" "
            }
          } else {
            "{@table.cell_text(line, field)}"
          }
        }
      </data_table.Table>
    }
    <div class="summary">
      <Figures pricing={pricing}/>
      <Overrun pricing={pricing}/>
    </div>
    <LeftAtHome pricing={pricing}/>
  </section>
}
