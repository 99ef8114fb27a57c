// The form that starts a member's fitting from three clubs that they know.
import unicode
import widgets/dialog
import ../rules/catalog { Head }
import ../rules/club { Club }
import ../rules/fitting { Fitting }
import ../rules/measurements { Measurements, Shot }
import ../shop
import ./typed_yards
import ./workbench { HeadOptions }

data Entry { head: Head, typed: Text = "" }

fn Entry.shot(self) -> Shot? {
  Shot { club: Club.stock(@head), yards: try typed_yards.parse(@typed) }
}

fn Entry.is_refused(self) -> Bool { not @typed.is_blank() and @shot() is none }

pub view NewFitting(on.close) {
  var name = ""
  var entries: List<Entry> = [
    Entry { head: :driver_10 },
    Entry { head: :cavity_7 },
    Entry { head: :cavity_pitching },
  ]
  var problem: Text? = none

  fn start() {
    member = unicode.trim(@name)
    shots = @entries.filter_map(entry => entry.shot())
    if member.is_empty() {
      @problem = "Enter the member's name."
    } else if @entries.any(entry => entry.is_refused()) {
      @problem = typed_yards.refusal
    } else if shots.size < @entries.size {
      @problem = "Enter a carry for each of the three clubs."
    } else if Measurements.of(shots[0], shots[1], shots[2]) is some(measured) {
      shop.add_fitting(Fitting(member, measured))
      on.close()
    } else {
      @problem = "Choose three different clubs."
    }
  }

  <dialog.AlertDialog aria-labelledby="new-fitting" on.close={on.close()}>
    <form on.submit={start()} on.input={@problem = none}>
      <h2 id="new-fitting">"Fit a new member"</h2>
      <label>"Member's name" <input autofocus autocomplete="off" value={edit @name}/></label>
      <p class="muted">
        "How far do they carry three familiar clubs, before any roll? A long, a middle and a short one give the best estimates."
      </p>
      for i in 0..@entries.size {
        <div class="entry">
          <select aria-label="Club {i + 1}" value={edit @entries[i].head}>
            <HeadOptions heads={Head.all.filter(head => head != :putter)}/>
          </select>
          <input
            inputmode="numeric"
            aria-label="Carry of club {i + 1}"
            aria-invalid={@problem is not none and @entries[i].is_refused()}
            value={edit @entries[i].typed}
          />
          "yd"
        </div>
      }
      if @problem is some(message) { <p class="alert danger" role="alert">{message}</p> }
      <footer>
        <button type="button" on.click={on.close()}>"Cancel"</button>
        <button class="primary">"Draw the flights"</button>
      </footer>
    </form>
  </dialog.AlertDialog>
}
