// How far the club on the workbench carries, and a field for when the member has hit it.
import widgets/toasts
import ../rules/club { Club }
import ../rules/measurements { Shot }
import ../shop
import ./typed_numbers
import ./undo_keys { UndoableField }
import ./words

pub view CarryPanel(club: Club) {
  live carry = shop.player.carry(club)
  live flight = shop.player.flight(club)
  live original = shop.measured.in_order().first_where(shot => shot.club.stamp() == club.stamp())

  <section class="carry" aria-label="Carry" tabindex="-1">
    <div>
      <p class="verdict" class.measured={@carry.is_measured}>
        <strong>"{@carry.yards} yd"</strong>
        if @carry.is_measured { " measured" } else { " estimated" }
      </p>
      <small>
        "About {@flight.apex.to_fixed(0)} yd high, lands at {@flight.landing_angle.to_fixed(0)}°"
      </small>
    </div>
    // A distance that's half typed for one build mustn't be recorded for another.
    <RecordForm key={words.identity(club)} club={club}/>
    if not @carry.is_measured and @original is some(shot) {
      <button class="link" on.click={shop.apply(:rebuild(club.stamp(), shot.club))}>
        "Go back to the build that measured {shot.yards} yd"
      </button>
    }
  </section>
}

view RecordForm(club: Club) {
  var typed = ""

  fn record() {
    yards = typed_numbers.carry(@typed) else {
      if not @typed.is_blank() { toasts.show(typed_numbers.carry_refusal, kind: :error) }
      return Window.focus("yards-hit")
    }

    shop.apply(:record(Shot { club, yards }))
    @typed = ""
  }

  <form on.submit={record()}>
    <UndoableField
      id="yards-hit"
      inputmode="numeric"
      aria-label="Yards hit with this build"
      placeholder="yd"
      value={edit @typed}
      has_unentered={@typed != ""}
      on.drop_text={@typed = ""}
    />
    <button>"Record"</button>
  </form>
}
