import icons { Icon }
import widgets/dialog
import widgets/toasts
import widgets/tooltips
import ./rules/book { Book }
import ./shop
import ./views/bag_table { BagTable }
import ./views/bill { Bill }
import ./views/build_sheet { BuildSheet }
import ./views/carry { CarryPanel }
import ./views/entry
import ./views/fairway { Fairway }
import ./views/gauge { Gauge }
import ./views/measured { Measured }
import ./views/members { MemberMenu }
import ./views/new_fitting { NewFitting }
import ./views/rack { Rack }
import ./views/suggestions { Suggestions }
import ./views/undo_buttons { UndoButtons }
import ./views/undo_keys
import ./views/workbench { Workbench }

// No handler deletes a member's fitting without asking.
claim before shop.delete_fitting(_) { dialog.confirm returned true }
claim before Book.delete(_) { dialog.confirm returned true }

var is_starting = false
var shows_sheet = false

view Page() {
  <div on.keydown={undo_keys.hear(event)} on.focusin={shop.end_run()}>
    <Masthead/>
    <FittingRoom key={shop.member_key}/>
    if @is_starting { <NewFitting on.close={@is_starting = false}/> }
    if @shows_sheet { <BuildSheet on.close={@shows_sheet = false}/> }
    <dialog.ConfirmDialog/>
    <toasts.ToastList/>
    <tooltips.Tooltips/>
  </div>
}

view Masthead() {
  <header class="masthead dark">
    <h1><Icon name={icons.land_plot}/>"Golf Bag Gap Finder"</h1>
    <UndoButtons/>
    <MemberMenu/>
    <button class="start" on.mousedown={entry.drop_unfinished()} on.click={@is_starting = true}>
      <Icon name={icons.user_plus}/>"New fitting"
    </button>
    <button on.click={@shows_sheet = true}><Icon name={icons.printer}/>"Build sheet"</button>
  </header>
}

view FittingRoom() {
  <main>
    <div class="overview">
      if shop.is_unreadable {
        <p class="alert danger" role="alert">
          "The saved fittings couldn't be read, so this is the sample."
        </p>
      } else if not shop.book.unread.is_empty() {
        <p class="alert danger" role="alert">
          "{shop.book.unread.size.with_noun("saved fitting", "saved fittings")} couldn't be read."
        </p>
      }
      <Measured/>
      <Fairway/>
      <Bill/>
      <Suggestions/>
    </div>
    <aside id="workbench" aria-label="Workbench">
      <Rack/>
      <Workbench club={shop.selected}/>
      <Gauge club={shop.selected}/>
      if not shop.selected.is_putter() { <CarryPanel club={shop.selected}/> }
    </aside>
    <BagTable/>
  </main>
}
