import ./desk/desk { Desk }
import ./desk/masthead { Masthead }
import ./desk/scene { Scene }
import ./desk/status { Status }
import ./map/road_map { RoadMap }
import ./map/town_card { TownCard }

view Page() {
  <main class="game light">
    <div class="overview"><Masthead/><Status/><Scene/></div>
    <Desk/>
    <div class="atlas">
      <div class="frame"><RoadMap/></div>
      <div class="inset"><TownCard/></div>
    </div>
  </main>
}
