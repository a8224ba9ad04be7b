import ./desk/desk { Desk }
import ./desk/scene { Scene }
import ./desk/status { Status }
import ./map/road_map { RoadMap }
import ./map/town_card { TownCard }

view Page() {
  <main class="game light">
    <div class="atlas"><RoadMap/><div class="inset"><TownCard/></div></div>
    <div class="desk">
      <h1>"Word of the Giraffe"</h1><Status/><Scene/><Desk/>
    </div>
  </main>
}
