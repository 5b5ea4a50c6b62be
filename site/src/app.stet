// The Night Mail. rules/ runs the railway, map/ draws it, and page/ has the controls.
import ./page/map_view { MapView }

view Page() {
  <main class="dark">
    <MapView/>
  </main>
}
