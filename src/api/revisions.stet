// An engineer freezes the draft as a numbered revision, and a reviewer approves or rejects that.
import error
import json { Json }
import sql { Row }
import server/db { Page, Tx }
import server/http { Created }
import server/row
import server/verbs { Verbs }
import /src/access { Bearer, Engineer, Planner, Reviewer }
import /src/drafts
import /src/history
import /src/inputs { ListQuery, NoBody, NoQuery }
import /src/tallies
import ./plan_view { PlanView }
import ./remarks { Remark }

pub fn add_routes(edit router: http.Router<Bearer>) {
  router.query("GET /buildings/:building/revisions", list_revisions)
  router.query("GET /buildings/:building/revisions/:number/plan", show_plan)
  router.change("POST /buildings/:building/revisions", submit)
  router.change("POST /buildings/:building/revisions/:number/review", review)
}

type Status = pending | approved | rejected | superseded
Status is Row

data Revision is Json, Row {
  number: Int,
  status: Status,
  note: Text,
  submitted_by: Text,
  submitted_at: Moment,
  reviewed_by: Text?,
  reviewed_at: Moment?,
  comment: Text?,
}

fn list_revisions(
  planner: Planner,
  edit tx: Tx,
  query: ListQuery,
  _: NoBody,
  building: Int,
) -> Page<Revision> {
  paging = query.paging()
  _ = error.found(tx.one<Int>("select id from {access.drafts(planner)} where id = {building}"))
  people = access.colleagues(planner)
  rows: sql.Rows<Revision> = """
    select number, status, note, submitted_at, reviewed_at, comment,
      (select name from {people} where id = revision.engineer_id) as submitted_by,
      (select name from {people} where id = revision.reviewer_id) as reviewed_by
    from {access.revisions(planner)} where building_id = {building}
    """
  tx.page<Revision>(rows, "number desc", paging.page())
}

fn show_plan(
  planner: Planner,
  edit tx: Tx,
  _: NoQuery,
  _: NoBody,
  building: Int,
  number: Int,
) -> PlanView {
  revision = error.found(history.find(edit tx, access.revisions(planner), building, number))
  PlanView(revision.plan.value)
}

data Submission is Json { note: Remark = "" }
data Standing is Json { number: Int, status: Status }

// The draft's lock also makes submissions take turns, so each gets the next number.
fn submit(
  engineer: Engineer,
  edit tx: Tx,
  _: NoQuery,
  building: Int,
  body: Submission,
) -> Created<Standing> {
  plan = drafts.lock(edit tx, engineer, building)
  revisions = access.revisions_to_submit(engineer)
  tx.execute("""
    update {revisions} set status = 'superseded' where building_id = {building} and status = 'pending'
    """)

  number = row.required(
    tx.one<Int>(
      "select coalesce(max(number), 0) + 1 from {revisions} where building_id = {building}"
    )
  )
  tx.execute("""
    insert into {revisions} (building_id, number, plan, note, status, engineer_id)
    values ({building}, {number}, {json.AsText(plan)}, {body.note}, 'pending', {engineer.id})
    """)
  Created(Standing { number, status: :pending })
}

table Verdict | status: Status {
  approve     | :approved
  reject      | :rejected
}

data Review is Json { verdict: Verdict, comment: Remark? = none }

fn review(
  reviewer: Reviewer,
  edit tx: Tx,
  _: NoQuery,
  building: Int,
  number: Int,
  body: Review,
) -> Standing {
  revision =
    access.revisions_to_review(reviewer).where("building_id = {building} and number = {number}")
  status = error.found(tx.one<Status>("select status from {revision} for update"))
  if status != :pending {
    fail error.conflict("Revision {number} is already {status}.", "not_pending")
  }

  tx.must_change("""
    update {revision}
    set status = {body.verdict.status}, reviewer_id = {reviewer.id}, reviewed_at = now(),
      comment = {body.comment}
    """)
  if body.verdict == :approve { tallies.recount(edit tx, building) }
  Standing { number, status: body.verdict.status }
}
