// The Night Mail. rules/ runs the railway, map/ draws it, and page/ has the controls.
import widgets/tooltips
import ./page/map_view { MapView }
import ./page/sidebar { Sidebar }

view Page() {
  <main class="dark">
    <Sidebar/>
    <MapView/>
    <tooltips.Tooltips/>
  </main>
}
