// Researchers load a race's setup, read it back and replace it. A setup has the parties, registered
// voters, previous results, boundary changes and central counts.
import error
import json { Json }
import sql { Row }
import server/db { Tx }
import server/http { Created }
import server/row
import server/verbs { Verbs }
import ./access { Bearer, Researcher }
import ./races { whole_race }
import ./replacement
import ./setup { SetupForm }
import ./setup_rows { is_already_saved, save_ground }

const max_setup_size = 16 << 20

// A setup is read whole before it's checked. An invalid one that's full of tiny items takes up to
// 30 times its size, and still has to be refused.
const setup_memory = 48 * max_setup_size

pub fn add_routes(edit router: http.Router<Bearer>) {
  router.with(
    http.Options { ..whole_race, max_body: max_setup_size, memory: setup_memory },
    group => {
      group.change("POST /races", add_race)
      group.change("PUT /races/:id/setup", replace_setup)
    },
  )

  router.with(whole_race, group => group.query("GET /races/:id/setup", show_setup))
}

data Added is Json, Row { id: Int }

fn add_race(researcher: Researcher, edit tx: Tx, take form: SetupForm) -> Created<Added> {
  new = form.unpack().setup
  changed = new.validate()
  added = row.required(tx.execute_one<Added>("""
    insert into {access.races_to_load(researcher)} (name, parties, former_parties)
    values ({new.name}, {new.parties}::text[], {new.former_parties}::text[]) returning *
    """))

  lock = access.lock_race(researcher.by, edit tx, added.id)
  save_ground(researcher, lock, edit tx, added.id, new, changed)
  Created(added)
}

fn show_setup(researcher: Researcher, edit tx: Tx, id: Int) -> SetupForm {
  setup_rows.read_back(researcher, edit tx, races.find(edit tx, id))
}

// Mends a setup, even during the count. The returns are kept, so it has to agree with them.
fn replace_setup(researcher: Researcher, edit tx: Tx, id: Int, take form: SetupForm) {
  // No return can come in between the check and the save.
  claim before races.find(_, _) { access.lock_race(_, _, id) returned _ }
  claim before save_ground(_, _, _, race_id, saved, _) {
    race_id == id
      and last races.find(_, id) returned race
      and last SetupForm.unpack(form) returned sent
      and saved == sent.setup
      and replacement.check_lists_left_out(_, _, id, sent) returned _
      and replacement.check_against_returns(_, race, saved) returned _
  }

  // Only a copy of the current setup changes the race or its ground.
  claim before access.races_to_load(_) {
    last races.find(_, id) returned race
      and last SetupForm.unpack(form) returned sent
      and sent.revision == race.revision
  }

  claim before save_ground(_, _, _, _, _, _) {
    last races.find(_, id) returned race
      and last SetupForm.unpack(form) returned sent
      and sent.revision == race.revision
  }

  sent = form.unpack()
  new = sent.setup
  changed = new.validate()
  lock = access.lock_race(researcher.by, edit tx, id)
  current = races.find(edit tx, id)

  // A retry has nothing to change, whatever revision it names.
  if is_already_saved(researcher, edit tx, current, new, changed) { return }

  // Otherwise an old copy could undo a correction.
  if sent.revision != current.revision {
    fail error.conflict(
      "read the current setup, edit that, and send it with its `revision`",
      code: "stale",
    )
  }

  replacement.check_lists_left_out(researcher, edit tx, id, sent)
  replacement.check_against_returns(edit tx, current, new)
  tx.must_change("""
    update {access.races_to_load(researcher)}
    set revision = revision + 1, name = {new.name},
      parties = {new.parties}::text[], former_parties = {new.former_parties}::text[]
    where id = {id}
    """)

  save_ground(researcher, lock, edit tx, id, new, changed)
}
