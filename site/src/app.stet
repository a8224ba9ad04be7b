import ./desk/desk { Desk }
import ./desk/status { Status }
import ./map/road_map { RoadMap }
import ./state

view Page() {
  <main class="game light">
    <div class="atlas"><RoadMap/></div>
    <div class="desk">
      <h1>"Word of the Giraffe"</h1><Status/><Desk town={state.journey.town()}/>
    </div>
  </main>
}
