// The carries that the fitter has measured, from which all the others are estimated.
import icons { Icon }
import widgets/toasts
import ../rules/measurements { Shot }
import ../shop
import ./entry { EntryField }
import ./typed_numbers
import ./words

pub view Measured() {
  <section class="measured" aria-labelledby="measured-title" tabindex="-1">
    <hgroup>
      <h2 id="measured-title">"Measured carries"</h2>
      <p>"How far the member hits these. The rest are estimated from them."</p>
    </hgroup>
    <ul>
      for shot in shop.measured.in_order() key words.identity(shot.club) {
        <Measurement shot={shot}/>
      }
    </ul>
    if shop.player.is_doubtful() {
      <p class="alert warning" role="status">
        "These don't look like one player's distances, so the estimates may be poor. Is one mistyped?"
      </p>
    }
  </section>
}

view Measurement(shot: Shot) {
  fn record(typed: Str) {
    yards =
      typed_numbers.carry(typed) else return toasts.show(typed_numbers.carry_refusal, kind: :error)
    shop.apply(:record(Shot { club: shot.club, yards }))
  }

  <li>
    <div>
      <strong>{words.club(shot.club)}</strong>
      <small>{words.build(shot.club)}</small>
    </div>
    <span class="input">
      <EntryField
        aria-label="Measured carry of {words.club(shot.club)}"
        aria-description={words.build(shot.club)}
        entered="{shot.yards}"
        on.enter={record(value)}
      />
      <span>"yd"</span>
    </span>
    if shop.measured.can_forget() {
      <button
        class="ghost icon small"
        aria-label="Forget {words.club(shot.club)}"
        on.click={shop.apply(:forget(shot.club))}
      >
        <Icon name={icons.x}/>
      </button>
    }
  </li>
}
