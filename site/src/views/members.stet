// The menu that opens and deletes members' fittings.
import icons { Icon }
import widgets/dialog
import widgets/menus
import ../rules/fitting { Fitting }
import ../shop
import ./entry

action delete(fitting: Fitting) {
  skip if running

  question = "Delete the fitting for {fitting.member}?"
  if await dialog.confirm(
    question,
    detail: "Their bag and measured carries go with it.",
    accept: "Delete",
    is_destructive: true,
  ) {
    shop.delete_fitting(fitting)
  }
}

pub view MemberMenu() {
  <menus.Menu
    class="ghost"
    aria-label="Member: {shop.fitting.member}"
    on.mousedown={entry.drop_unfinished()}
  >
    view label() {
      <Icon name={icons.user}/>
      <span class="member">{shop.fitting.member}</span>
      <Icon name={icons.chevron_down}/>
    }
    for i, fitting in shop.book.fittings key i {
      <menus.RadioItem checked={i == shop.book.open} on.click={shop.open_fitting(i)}>
        {fitting.member}
      </menus.RadioItem>
    }
    <hr/>
    <menus.MenuItem disabled={shop.book.fittings.size == 1} on.click={delete(shop.fitting)}>
      "Delete this fitting"
    </menus.MenuItem>
  </menus.Menu>
}
