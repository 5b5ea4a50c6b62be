// The Night Mail. rules/ runs the railway, map/ and cutaway/ draw it, and page/ has the controls.
import widgets/toasts
import widgets/tooltips
import ./page/cutaway_view { CutawayView }
import ./page/map_view { MapView }
import ./page/sidebar { Sidebar }

view Page() {
  <main class="dark">
    <Sidebar/>
    <MapView/>
    <CutawayView/>
    <toasts.ToastList/>
    <tooltips.Tooltips/>
  </main>
}
