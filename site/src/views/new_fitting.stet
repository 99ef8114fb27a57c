// The form that starts a member's fitting from three clubs that they know.
import unicode
import widgets/dialog
import ../rules/catalog { Head }
import ../rules/club { Club }
import ../rules/fitting { Fitting }
import ../rules/measurements { Measurements, Shot }
import ../shop
import ./head_options { HeadOptions }
import ./typed_numbers

data FamiliarClub { head: Head, typed: Text = "" }

fn FamiliarClub.shot(self) -> Shot? {
  Shot { club: Club.stock(@head), yards: try typed_numbers.carry(@typed) }
}

fn FamiliarClub.is_refused(self) -> Bool { not @typed.is_blank() and @shot() is none }

pub view NewFitting(on.close) {
  var name = ""
  var familiar: List<FamiliarClub> = [
    FamiliarClub { head: :driver_10 },
    FamiliarClub { head: :cavity_7 },
    FamiliarClub { head: :cavity_pitching },
  ]
  var problem: Text? = none

  fn start() {
    member = unicode.trim(@name)
    shots = @familiar.filter_map(it => it.shot())
    if member.is_empty() {
      @problem = "Enter the member's name."
    } else if @familiar.any(it => it.is_refused()) {
      @problem = typed_numbers.carry_refusal
    } else if shots.size < @familiar.size {
      @problem = "Enter a carry for each of the three clubs."
    } else if Measurements.of(shots[0], shots[1], shots[2]) is some(measured) {
      shop.add_fitting(Fitting(member, measured))
      on.close()
    } else {
      @problem = "Choose three different clubs."
    }
  }

  <dialog.AlertDialog aria-labelledby="new-fitting" on.close={on.close()}>
    <form on.submit={start()} on.input={@problem = none}>
      <h2 id="new-fitting">"Fit a new member"</h2>
      <label>"Member's name" <input autofocus autocomplete="off" value={edit @name}/></label>
      <p class="muted">
        "How far do they carry three familiar clubs, before any roll? A long, a middle and a short one give the best estimates."
      </p>
      for i in 0..@familiar.size {
        <div class="familiar">
          <select aria-label="Club {i + 1}" value={edit @familiar[i].head}>
            <HeadOptions heads={Head.all.filter(head => head != :putter)}/>
          </select>
          <input
            inputmode="numeric"
            aria-label="Carry of club {i + 1}"
            aria-invalid={@problem is not none and @familiar[i].is_refused()}
            value={edit @familiar[i].typed}
          />
          "yd"
        </div>
      }
      if @problem is some(message) { <p class="alert danger" role="alert">{message}</p> }
      <footer>
        <button type="button" on.click={on.close()}>"Cancel"</button>
        <button class="primary">"Draw the flights"</button>
      </footer>
    </form>
  </dialog.AlertDialog>
}
