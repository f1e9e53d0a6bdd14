// Editors approve the call that the desk proposes, and may retract it. Nothing else makes or ends
// one.
import error
import json { Json }
import sql { Row }
import server/db { Page, Tx }
import server/http { Created }
import server/owned
import server/row
import server/verbs { Verbs }
import ./access { Bearer, Editor, RaceLock }
import ./desk
import ./outlook { Basis }
import ./races
import ./setup { Name }

pub fn add_routes(edit router: http.Router<Bearer>) {
  router.with(races.whole_race, group => group.change("POST /races/:id/calls", approve))
  router.change("DELETE /races/:id/calls/:call_id", retract)
  router.query("GET /races/:id/calls", list_calls)
}

pub data StandingCall { id: Int, party: Name, basis: Basis, approved_at: Moment }
pub StandingCall is Row

pub fn standing(edit tx: Tx, race_id: Int) -> StandingCall? {
  tx.one<StandingCall>("select * from {access.standing_calls()} where race_id = {race_id}")
}

// The editor repeats the proposal that they saw, as a correction may have changed it since.
data Approval is Json { party: Name, basis: Basis }
data Approved is Json, Row { id: Int }

fn approve(editor: Editor, edit tx: Tx, id: Int, approval: Approval) -> Created<Approved> {
  // A call is saved only if the count supports it, as that stands once the race is locked.
  claim before races.find(_, _) { access.lock_race(_, _, id) returned _ }
  claim before desk.assess(_, _, _) { access.lock_race(_, _, id) returned _ }
  claim before standing(_, _) { access.lock_race(_, _, id) returned _ }
  claim before save_call(_, _, _, race_id, saved) {
    race_id == id
      and saved == approval
      and last races.find(_, id) returned race
      and last desk.assess(_, _, race) returned found
      and race.parties.find(saved.party) is some(party)
      and found.supports(party, saved.basis)
      and last standing(_, id) returned none
  }

  lock = access.lock_race(editor.by, edit tx, id)
  race = races.find(edit tx, id)
  party = race.parties.find(approval.party)
    else fail setup.invalid("party", "isn't standing in this race")
  if standing(edit tx, id) is not none {
    fail error.conflict("this race has a call, so retract that first", code: "already_called")
  }

  if not desk.assess(editor, edit tx, race).supports(party, approval.basis) {
    fail error.conflict("the desk doesn't propose that call now", code: "not_proposed")
  }

  Created(save_call(editor, lock, edit tx, id, approval))
}

fn save_call(
  editor: Editor,
  lock: RaceLock,
  edit tx: Tx,
  race_id: Int,
  approval: Approval,
) -> Approved {
  row.required(tx.execute_one<Approved>("""
    insert into {access.calls_to_decide(editor, lock)} (race_id, party, basis, approved_by)
    values ({race_id}, {approval.party}, {approval.basis}, {editor.account_id}) returning *
    """))
}

// It names the call, so that a repeat can't retract a later one.
fn retract(editor: Editor, edit tx: Tx, id: Int, call_id: Int) {
  lock = access.lock_race(editor.by, edit tx, id)
  tx.must_change("""
    update {access.calls_to_decide(editor, lock)}
    set retracted_by = {editor.account_id}, retracted_at = now()
    where race_id = {id} and id = {call_id} and retracted_at is null
    """)
}

data PastCall {
  id: Int,
  party: Text,
  basis: Basis,
  approved_by: Int,
  approved_at: Moment,
  retracted_by: Int?,
  retracted_at: Moment?,
}

PastCall is Json { writes_null = true }
PastCall is Row

fn list_calls(editor: Editor, edit tx: Tx, id: Int, paging: owned.Wanted<100>) -> Page<PastCall> {
  race = races.find(edit tx, id)
  tx.page<PastCall>(access.all_calls(editor).where("race_id = {race.id}"), "id desc", paging.page())
}
