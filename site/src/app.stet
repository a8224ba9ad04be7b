import widgets/dialog
import ./desk/desk { Desk }
import ./desk/finale
import ./desk/masthead { Masthead }
import ./desk/save_notice { SaveNotice }
import ./desk/scene { Scene }
import ./desk/status { Status }
import ./map/road_map { RoadMap }
import ./map/town_card { TownCard }
import ./state

// A journey is only thrown away after asking, or from the page that gives its verdict.
claim before masthead.abandon() { dialog.confirm returned true }
claim never uses state.start_again except [masthead.abandon, finale.Finale]

view Page() {
  <SaveNotice/>
  <main class="game light">
    <div class="overview"><Masthead/><Status/><Scene/></div>
    <Desk/>
    <div class="atlas">
      <div class="frame"><RoadMap/></div>
      <div class="inset"><TownCard/></div>
    </div>
  </main>
}
