// The rules that the database keeps by itself, and databases that an older build wrote.
import error
import sql
import server/db { Db, Schema }
import server/scenarios
import server/test_db
import ../database { Migrations }
import ../main { with_server, with_server_on }
import ./newsroom {
  Person, central, count_the_city, hire, is_invalid, nearly_fill, open_crowded_newsroom,
  open_newsroom, precinct, stored_votes,
}
import ./setups { crowded_postshire, postshire }

with scenarios

// Sends statements straight to the database, in one transaction, as a faulty route might. Returns
// the name of the rule that refuses them, or none if they're saved.
fn broken_rule(statements: [sql.Statement]) -> Text? {
  with db.Pool = db.new_pool(), Db = test_db.of_scene() {
    db.transaction(tx => for statement in statements { tx.execute(statement) }) catch e {
      return "{e.log_tag()}"
    }
  }

  none
}

// ## Returns

test "the database itself refuses more votes than voters" {
  with_server(() => {
    expect open_newsroom().clerk.enter(precinct("R1"), 100, 100, is_complete: false).status() == 200
    with db.Pool = db.new_pool(), Db = test_db.of_scene() {
      expect db.execute("update current_return set votes = array[101, 100]") fails _
      expect db.execute("update precinct set registered = 199") fails _
      _ = db.execute("update precinct set registered = 201")
    }
  })
}

fn log_revision(clerk: Person, code: Text, revision: Int) -> sql.Statement {
  """
    insert into return_log (race_id, code, revision, votes, is_complete, entered_by)
    values (1, {code}, {revision}, array[71, 30], true, {clerk.id})
    """
}

test "the database itself keeps the current return the last one in the log" {
  with_server(() => {
    staff = open_newsroom()
    clerk = staff.clerk
    _ = clerk.enter(precinct("R1"), 17, 30)
    _ = clerk.enter(precinct("R1"), 71, 30, replaces: 1)

    is_last: Text? = "current_return_is_last_logged"
    expect broken_rule(["update current_return set votes = array[88, 60]"]) == is_last
    expect broken_rule(["update current_return set is_complete = false"]) == is_last
    expect broken_rule(["update current_return set revision = 3"]) == is_last
    expect broken_rule(["update current_return set revision = 1, votes = array[17, 30]"]) == is_last
    expect broken_rule(["insert into current_return values (1, 'R2', 1, array[1, 1], true)"])
      == is_last
    expect broken_rule([log_revision(clerk, "R1", 3)]) == is_last

    expect broken_rule([log_revision(clerk, "R2", 1)]) == "log_follows_on"
    expect broken_rule([log_revision(clerk, "R1", 0)]) == "log_follows_on"
    expect broken_rule([log_revision(clerk, "R1", 4), "update current_return set revision = 4"])
      == "log_follows_on"

    expect broken_rule(["update return_log set entered_by = {staff.editor.id}"])
      == "log_is_never_changed"
    expect broken_rule(["delete from return_log where revision = 1"]) == "log_is_never_deleted"
    expect broken_rule(["delete from current_return"]) == "return_is_never_deleted"
    expect broken_rule([
      log_revision(clerk, "R2", 1),
      "update current_return set code = 'R2', revision = 1",
    ]) == "return_stays_in_its_precinct"

    expect stored_votes() == [["R1", `{71,30}`]]
    expect broken_rule([log_revision(clerk, "R1", 3), "update current_return set revision = 3"])
      is none
  })
}

fn log_central_revision(clerk: Person, code: Text, revision: Int) -> sql.Statement {
  "insert into central_log values (1, {code}, {revision}, array[5, 15], true, {clerk.id})"
}

test "the database itself keeps a central count's returns as it does a precinct's" {
  with_server(() => {
    staff = open_newsroom(postshire())
    clerk = staff.clerk
    expect clerk.enter(central("postal"), 5, 15).status() == 200
    expect broken_rule(["update central_count set ballots = 19"]) == "votes_within_ballots"
    expect broken_rule(["update central_count set ballots = 20"]) is none

    is_last: Text? = "central_return_is_last_logged"
    expect broken_rule(["update central_return set votes = array[15, 5]"]) == is_last
    expect broken_rule(["update central_return set is_complete = false"]) == is_last
    expect broken_rule([log_central_revision(clerk, "postal", 2)]) == is_last

    follows_on: Text? = "central_log_follows_on"
    expect broken_rule([log_central_revision(clerk, "provisional", 1)]) == follows_on
    expect broken_rule([
      log_central_revision(clerk, "postal", 3),
      "update central_return set revision = 3",
    ]) == follows_on

    expect broken_rule(["update central_log set entered_by = {staff.editor.id}"])
      == "central_log_is_never_changed"
    expect broken_rule(["delete from central_return"]) == "central_return_is_never_deleted"
    expect broken_rule([
      log_central_revision(clerk, "provisional", 1),
      "update central_return set code = 'provisional'",
    ]) == "return_stays_in_its_central_count"
    expect broken_rule(["update race set revision = 2, parties = array['Blue', 'Amber']"])
      == "parties_fixed_by_a_central_return"

    expect broken_rule([
      log_central_revision(clerk, "postal", 2),
      "update central_return set revision = 2",
    ]) is none
    expect broken_rule(["delete from central_log where revision = 1"])
      == "central_log_is_never_deleted"
  })
}

test "the database itself refuses more votes in a race than voters" {
  with_server(() => {
    clerk = open_crowded_newsroom().clerk
    nearly_fill(clerk)
    rule: Text? = "votes_within_race_register"
    expect broken_rule([
      "insert into return_log values (1, 'B', 2, array[450, 530], false, {clerk.id})",
      "update current_return set revision = 2, votes = array[450, 530] where code = 'B'",
    ]) == rule
    expect broken_rule([
      "insert into central_log values (1, 'postal', 3, array[20, 181], false, {clerk.id})",
      "update central_return set revision = 3, votes = array[20, 181]",
    ]) == rule
    expect broken_rule(["update precinct set registered = 920 where code = 'B'"]) == rule
    expect broken_rule(["update precinct set registered = 921 where code = 'B'"]) is none
  })
}

// ## Setups

test "the database itself has each change of a race add 1 to its revision" {
  with_server(() => {
    _ = open_newsroom()
    follows_on: Text? = "setup_revision_follows_on"
    expect broken_rule(["update race set name = 'Lakeside'"]) == follows_on
    expect broken_rule(["update race set name = 'Lakeside', revision = 3"]) == follows_on
    expect broken_rule(["update race set name = 'Lakeside', revision = 2"]) is none
    expect broken_rule(["update race set revision = 1"]) == follows_on
  })
}

test "the database itself keeps a return's votes with their parties" {
  with_server(() => {
    clerk = open_newsroom().clerk
    expect broken_rule(["update race set revision = 2, parties = array['Blue', 'Amber']"]) is none
    _ = clerk.enter(precinct("R1"), 70, 30)
    expect broken_rule(["update race set revision = 3, parties = array['Amber', 'Blue']"])
      == "parties_fixed_by_a_return"
    expect broken_rule(["update race set revision = 3, name = 'Lakeside'"]) is none
  })
}

test "the database itself refuses to add voters or ballots to a complete count" {
  with_server(() => {
    clerk = open_newsroom(postshire()).clerk
    expect clerk.enter(precinct("A"), 5, 15).status() == 200
    expect broken_rule(["update precinct set registered = 1001"])
      == "complete_precinct_gains_no_voters"
    expect broken_rule(["update precinct set registered = 1001 where code = 'B'"]) is none

    expect clerk.enter(central("postal"), 5, 15).status() == 200
    expect broken_rule(["update central_count set ballots = 601"])
      == "complete_count_gains_no_ballots"
    expect broken_rule(["update central_count set ballots = 600"]) is none
  })
}

// ## Calls

fn insert_call(by: Person, party: Text = "Blue") -> sql.Statement {
  "insert into race_call (race_id, party, basis, approved_by) values (1, {party}, 'count', {by.id})"
}

fn retract_call(by: Person) -> sql.Statement {
  "update race_call set retracted_by = {by.id}, retracted_at = now()"
}

test "the database itself lets only an editor make or end a call" {
  with_server(() => {
    staff = open_newsroom()
    expect broken_rule([insert_call(staff.clerk)]) == "call_approved_by_editor"
    expect broken_rule([insert_call(staff.editor)]) is none

    only_retracted: Text? = "call_only_retracted_by_editor"
    expect broken_rule(["update race_call set party = 'Amber'"]) == only_retracted
    expect broken_rule([
      "update race_call set party = 'Amber', retracted_by = {staff.editor.id}, retracted_at = now()",
    ]) == only_retracted
    expect broken_rule([retract_call(staff.clerk)]) == only_retracted
    expect broken_rule(["delete from race_call"]) == "call_is_never_deleted"
    expect broken_rule([retract_call(staff.editor)]) is none
    expect broken_rule(["update race_call set retracted_by = null, retracted_at = null"])
      == only_retracted
  })
}

test "the database itself refuses a second standing call" {
  with_server(() => {
    staff = open_newsroom()
    count_the_city(staff.clerk)
    expect staff.editor.approve("Blue", "count").status() == 201
    with db.Pool = db.new_pool(), Db = test_db.of_scene() {
      expect db.execute(insert_call(staff.editor, "Amber")) fails error.Error {
        cause: :duplicate("one_standing_call"),
        ..,
      }
    }
  })
}

// ## Databases that an older build wrote

// The migrations before the first that has this SQL. The server runs the rest as it starts.
fn migrations_before(statement: Str) -> List<db.Step> {
  steps = Migrations.steps
  at = steps.find_where(step => step.statement().with_placeholders().contains(statement))
    else panic("no migration has that")
  copy steps[..at]
}

test "a race that was stored without a revision has revision 1" {
  old_race: Sql = """
    insert into race (name, parties) values ('Oldshire', array['Amber', 'Blue']);
    insert into precinct values (1, 'A', 'town', 500);
    insert into previous_result values (1, 'A', array[250, 100])
    """
  with_server_on(migrations_before("alter table race add column revision"), [old_race], () => {
    expect hire(:researcher).setup_revision() == 1
  })
}

test "a return that was stored before there were central counts takes up room" {
  old_race: Sql = """
    insert into race (name, parties) values ('Oldshire', array['Amber', 'Blue']);
    insert into precinct values (1, 'A', 'town', 1000);
    insert into previous_result values (1, 'A', array[250, 250]);
    with counted as (insert into current_return values (1, 'A', 1, array[450, 450], true))
    insert into return_log select 1, 'A', 1, array[450, 450], true, id from account
    """
  with_server_on(migrations_before("create table central_count"), [old_race], () => {
    expect hire(:researcher).mend(crowded_postshire().with_voters("B", 0)).status() == 204
    clerk = hire(:clerk)
    expect is_invalid(clerk.enter(central("postal"), 1, 100), "votes")
    expect clerk.enter(central("postal"), 0, 100).status() == 200
  })
}
