import icons { Icon }
import widgets/toasts
import widgets/tooltips
import ./shop
import ./views/bag_table { BagTable }
import ./views/carry { CarryPanel }
import ./views/fairway { Fairway }
import ./views/gauge { Gauge }
import ./views/measured { Measured }
import ./views/rack { Rack }
import ./views/suggestions { Suggestions }
import ./views/undo_buttons { UndoButtons }
import ./views/workbench { Workbench }

view Page() {
  <div on.keydown={undo_buttons.hear(event)}>
    <header class="masthead dark">
      <h1><Icon name={icons.land_plot}/>"Golf Bag Gap Finder"</h1>
      <UndoButtons/>
    </header>
    <main>
      <div class="overview">
        if shop.is_unreadable {
          <p class="alert danger" role="alert">
            "The saved fittings couldn't be read, so this is the sample."
          </p>
        }
        <Measured/>
        <Fairway/>
        <Suggestions/>
      </div>
      <aside id="workbench" aria-label="Workbench">
        <Rack/>
        <Workbench club={shop.selected}/>
        <Gauge club={shop.selected}/>
        if not shop.selected.is_putter() { <CarryPanel club={shop.selected}/> }
      </aside>
      <BagTable/>
    </main>
    <toasts.ToastList/>
    <tooltips.Tooltips/>
  </div>
}
