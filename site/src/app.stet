// The Night Mail. rules/ runs the railway, map/ and cutaway/ draw it, and page/ has the controls.
import widgets/toasts
import widgets/tooltips
import ./page/cutaway_view { CutawayView }
import ./page/help
import ./page/ledger { Ledger }
import ./page/map_view { MapView }
import ./page/sidebar { Sidebar }
import ./page/state

view Page() {
  <main class="dark" on.keydown={help.press(event)}>
    <Sidebar/>
    <MapView/>
    <CutawayView/>
    if state.sheet == :ledger { <Ledger/> }
    if state.sheet == :help { <help.Help/> }
    <toasts.ToastList/>
    <tooltips.Tooltips/>
  </main>
}
