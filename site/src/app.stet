// What the Mud Remembers: a story game about restoring field boundaries after the Nile flood.
import ./map/field_map { FieldMap }
import ./views/daybook { Daybook, LatestRemark }
import ./views/masthead { Masthead }
import ./views/plates { Plates }

view Page() {
  <main class="light">
    <Masthead/>
    <section class="map" aria-label="Map"><div class="frame"><FieldMap/></div></section>
    <div class="desk">
      <LatestRemark/>
      <Daybook/>
    </div>
    <Plates/>
  </main>
}
