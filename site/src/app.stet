// What the Mud Remembers: a story game about restoring field boundaries after the Nile flood.
import widgets/tooltips { Tooltips }
import ./map/field_map { FieldMap }
import ./views/daybook { LatestRemark }
import ./views/ledger { Ledger }
import ./views/masthead { Masthead }
import ./views/plates { Plates }
import ./views/workbench { Workbench }

view Page() {
  <main class="light">
    <Masthead/>
    <section class="map" aria-label="Map"><div class="frame"><FieldMap/></div></section>
    <div class="desk">
      <LatestRemark/>
      <Workbench/>
      <Ledger/>
    </div>
    <Plates/>
    <Tooltips/>
  </main>
}
