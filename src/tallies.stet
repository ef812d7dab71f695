// Each building's counts of cars due and urgent, which spare `GET /work` from reading any plan.
import error
import sql
import server/db { Tx }
import ./access { Tallies }
import ./sites

// Call this after whatever changes a building's work. The lock makes an approval and a report take
// turns, so the later one counts both.
pub fn recount(edit tx: Tx, building: Int) {
  claim before sites.load(_, of) { sites.lock(building: of) returned _ }

  sites.lock(edit tx, building)
  site = sites.load(edit tx, building)
  counts = site.counts()
  tx.execute("""
    insert into {access.tallies_to_save()} (building_id, revision, last_report, cars_due, cars_urgent)
    values (
      {building},
      {site.revision},
      (select coalesce(max(number), 0) from {access.installations()} where building_id = {building}),
      {counts.cars_due},
      {counts.cars_urgent})
    on conflict (building_id) do update
    set revision = excluded.revision, last_report = excluded.last_report,
      cars_due = excluded.cars_due, cars_urgent = excluded.cars_urgent
    """)
}

// The tallies that took in their building's latest approval and report. That leaves out any that an
// older release saved or passed by, even one that's still running.
pub fn current() -> sql.Rows<Tallies> {
  access.tallies().where("""
    tally.revision = (
      select max(approved.number) from {access.approved_revisions()} approved
      where approved.building_id = tally.building_id)
    and tally.last_report = (
      select coalesce(max(report.number), 0) from {access.installations()} report
      where report.building_id = tally.building_id)
    """)
}

// Counts the buildings that have no current tally. One whose plans are damaged doesn't hold up the
// rest.
pub fn catch_up() {
  behind = db.all<Int>("""
    select building_id from {access.approved_revisions()}
    except select building_id from {current()}
    """)
  for building in behind {
    db.transaction(tx => recount(edit tx, building)) catch e {
      if error.is_unavailable(e.status, e.cause) { fail e }
      Log.line("couldn't count the work of building {building}: {e}")
    }
  }
}
