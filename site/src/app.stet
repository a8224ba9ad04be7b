import ./desk/status { Status }
import ./desk/travel { Travel }
import ./map/road_map { RoadMap }

view Page() {
  <main class="game light">
    <div class="atlas"><RoadMap/></div>
    <div class="desk"><h1>"Word of the Giraffe"</h1><Status/><Travel/></div>
  </main>
}
