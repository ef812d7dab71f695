// Each building's counts of cars due and urgent, which spare `GET /work` from reading any plan.
import error
import format { Flat }
import json { Json }
import sql { Row }
import server/db { Page, PageRequest, Tx }
import server/http { SignedIn }
import ./access { Bearer, Tallies }
import ./model/site { Counts }
import ./sites

// ## Counting

// Call this after whatever changes a building's work. The lock makes an approval and a report take
// turns, so the later one counts both.
pub fn recount(edit tx: Tx, building: Int) {
  claim before sites.load(_, of) { sites.lock(building: of) returned _ }

  sites.lock(edit tx, building)
  site = sites.load(edit tx, building)
  counts = site.counts()
  tx.execute("""
    insert into {access.tallies_to_save()} (building_id, revision, last_report, cars_due, cars_urgent)
    values (
      {building},
      {site.revision},
      (select coalesce(max(number), 0) from {access.installations()} where building_id = {building}),
      {counts.cars_due},
      {counts.cars_urgent})
    on conflict (building_id) do update
    set revision = excluded.revision, last_report = excluded.last_report,
      cars_due = excluded.cars_due, cars_urgent = excluded.cars_urgent
    """)
}

// The tallies that took in their building's latest approval and report. That leaves out any that an
// older release saved or passed by, even one that's still running.
fn current() -> sql.Rows<Tallies> {
  access.tallies().where("""
    tally.revision = (
      select max(approved.number) from {access.approved_revisions()} approved
      where approved.building_id = tally.building_id)
    and tally.last_report = (
      select coalesce(max(report.number), 0) from {access.installations()} report
      where report.building_id = tally.building_id)
    """)
}

// Counts the buildings that have no current tally. One whose plans are damaged doesn't hold up the
// rest.
pub fn catch_up() {
  behind = db.all<Int>("""
    select building_id from {access.approved_revisions()}
    except select building_id from {current()}
    """)
  for building in behind {
    db.transaction(tx => recount(edit tx, building)) catch e {
      if error.is_unavailable(e.status, e.cause) { fail e }
      Log.line("couldn't count the work of building {building}: {e}")
    }
  }
}

// ## Listing

// `revision` is its latest approved one.
pub data DueBuilding is Json, Row { id: Int, name: Text, revision: Int, counts: Flat<Counts> }

// A building that may be due. It's only uncounted if an older release that shares the database has
// approved or reported since its tally was taken, or if its plans are damaged.
data Candidate is Row { building: DueBuilding, is_counted: Bool }

// Candidates that turn out not to be due leave room in the page, so this tops it up. It then looks
// for one more building that's due, so that the last page has no `next`.
pub fn due_buildings(
  edit tx: Tx,
  caller: SignedIn<Bearer>,
  wanted: PageRequest,
) -> Page<DueBuilding> {
  var page = due_candidates(edit tx, caller, wanted)
  while page.next is some(after) {
    room = wanted.limit - page.items.size
    more = due_candidates(edit tx, caller, PageRequest { after, limit: max(room, 1) })
    if more.items.size > room { break }
    page = Page { items: page.items + more.items, next: more.next }
  }

  page
}

// Reads one page of candidates, and keeps those that are due.
fn due_candidates(edit tx: Tx, caller: SignedIn<Bearer>, wanted: PageRequest) -> Page<DueBuilding> {
  found = tx.page<Candidate>(candidates(caller), "id", wanted)
  var items = List<DueBuilding>()
  for candidate in take found.items {
    var building = take candidate.building
    if not candidate.is_counted {
      building.counts = Flat(sites.load(edit tx, building.id).counts())
    }

    if building.counts.value.cars_due > 0 { items.push(building) }
  }

  Page { items, next: found.next }
}

// Returns the buildings with an approved revision, apart from those known to have no car due.
fn candidates(caller: SignedIn<Bearer>) -> sql.Rows<Candidate> {
  """
    select id, name, latest.number as revision, cars_due is not null as is_counted,
      coalesce(cars_due, 0) as cars_due, coalesce(cars_urgent, 0) as cars_urgent
    from {access.buildings(caller)} listed
    cross join lateral (
      select number from {access.approved_revisions()}
      where building_id = listed.id order by number desc limit 1
    ) latest
    left join lateral (
      select cars_due, cars_urgent from {current()} where building_id = listed.id limit 1
    ) counted on true
    where counted.cars_due is distinct from 0
    """
}
