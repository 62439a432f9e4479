// What the Mud Remembers: a story game about restoring field boundaries after the Nile flood.
import widgets/dialog { ConfirmDialog }
import widgets/tooltips { Tooltips }
import ./map/field_map { FieldMap }
import ./season
import ./views/daybook { LatestRemark }
import ./views/guide { Legend, Prologue }
import ./views/harvest_home { HarvestHome }
import ./views/ledger { Ledger }
import ./views/masthead { Masthead }
import ./views/plates { Plates }
import ./views/sealing { SealOffer }
import ./views/workbench { Workbench }

// The season's end can't be undone, so nothing on the page brings it without asking. Sealing
// does, and so would a wait on the last morning.
claim before season.play(seen, move) {
  move is :work(_) or (move == :wait and seen.morning < 12) or dialog.confirm returned true
}

view Page() {
  <main class="light">
    <Masthead/>
    <section class="map" aria-label="Map"><div class="frame"><FieldMap/></div><Legend/></section>
    <div class="desk">
      if not season.has_begun {
        <Prologue/>
      } else if season.now.is_over {
        <HarvestHome/>
      } else {
        <LatestRemark/>
        <SealOffer/>
        <Workbench/>
      }
      <Ledger/>
    </div>
    <Plates/>
    <Tooltips/>
    <ConfirmDialog/>
  </main>
}
