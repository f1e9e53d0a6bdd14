// The tables. Every statement in the program is checked against them.
import server/db
import server/db_rules
import server/idempotency_sql

pub type Migrations {}

// At startup the server runs any of these that it hasn't run before. To change a table, add a step
// at the end, and never edit one that has run.
pub Migrations is db.Schema {
  steps = [
    // Another app has another id, so neither starts on the other's database.
    db.app_id("fbe68b2e5cff222c"),
    idempotency_sql.create_table,
    db.step(
      "create_account",
      """
        create table account (
          id bigserial primary key,
          name text not null,
          role text not null,
          token_hash bytea unique);
        insert into account (name, role) values ('admin', 'admin')
        """,
    ),
    db.step(
      "create_race",
      """
        create table race (
          id bigserial primary key,
          name text not null,
          parties text[] not null);
        create table precinct (
          race_id bigint not null references race,
          code text not null,
          kind text not null,
          registered bigint not null check (registered >= 0),
          primary key (race_id, code))
        """,
    ),
    db.step(
      "create_return",
      """
        create table current_return (
          race_id bigint not null,
          code text not null,
          revision bigint not null,
          votes bigint[] not null check (0 <= all (votes)),
          is_complete boolean not null,
          primary key (race_id, code),
          foreign key (race_id, code) references precinct);
        create table return_log (
          race_id bigint not null,
          code text not null,
          revision bigint not null,
          votes bigint[] not null,
          is_complete boolean not null,
          entered_by bigint not null references account,
          entered_at timestamptz not null default now(),
          primary key (race_id, code, revision),
          foreign key (race_id, code) references precinct)
        """,
    ),
    db_rules.always(
      "votes_within_register",
      "current_return",
      """
        (select sum(vote) from unnest(current_return.votes) vote) <= (
          select registered from precinct
          where precinct.race_id = current_return.race_id and precinct.code = current_return.code)
        """,
    ),
    db.step(
      "create_previous_result",
      """
        alter table race add column former_parties text[] not null default '\{}';
        alter table precinct add column boundary_change bigint;
        create table previous_result (
          race_id bigint not null references race,
          code text not null,
          votes bigint[] not null check (0 <= all (votes)),
          boundary_change bigint,
          primary key (race_id, code))
        """,
    ),
    db.step(
      "create_race_call",
      """
        create table race_call (
          id bigserial primary key,
          race_id bigint not null references race,
          party text not null,
          basis text not null,
          approved_by bigint not null references account,
          approved_at timestamptz not null default now(),
          retracted_by bigint references account,
          retracted_at timestamptz,
          check ((retracted_by is null) = (retracted_at is null)));
        create index race_call_by_race on race_call (race_id, id);
        create unique index one_standing_call on race_call (race_id) where retracted_at is null
        """,
    ),

    // A precinct's log has each revision from 1 on, and the last of them is the one that's counted.
    db_rules.always(
      "current_return_is_last_logged",
      "current_return",
      """
        exists (
          select 1 from return_log logged
          where logged.race_id = current_return.race_id and logged.code = current_return.code
            and logged.revision = current_return.revision and logged.votes = current_return.votes
            and logged.is_complete = current_return.is_complete)
        and not exists (
          select 1 from return_log later
          where later.race_id = current_return.race_id and later.code = current_return.code
            and later.revision > current_return.revision)
        """,
    ),
    db_rules.on_insert(
      "log_follows_on",
      "return_log",
      """
        exists (
          select 1 from current_return counted
          where counted.race_id = new.race_id and counted.code = new.code)
        and (new.revision = 1 or exists (
          select 1 from return_log earlier
          where earlier.race_id = new.race_id and earlier.code = new.code
            and earlier.revision = new.revision - 1))
        """,
    ),
    db_rules.on_update("log_is_never_changed", "return_log", "false"),
    db_rules.on_delete("log_is_never_deleted", "return_log", "false"),
    db_rules.on_update(
      "return_stays_in_its_precinct",
      "current_return",
      "new.race_id = old.race_id and new.code = old.code",
    ),
    db_rules.on_delete("return_is_never_deleted", "current_return", "false"),

    // A return's votes are stored in the order of the parties.
    db_rules.on_update(
      "parties_fixed_by_a_return",
      "race",
      "new.parties = old.parties or not exists (select 1 from current_return where race_id = new.id)",
    ),

    // Only an editor makes or ends a call, and the record of it stays.
    db_rules.on_insert(
      "call_approved_by_editor",
      "race_call",
      "new.retracted_by is null and exists (select 1 from account where id = new.approved_by and role = 'editor')",
    ),
    db_rules.on_update(
      "call_only_retracted_by_editor",
      "race_call",
      """
        (new.id, new.race_id, new.party, new.basis, new.approved_by, new.approved_at)
          = (old.id, old.race_id, old.party, old.basis, old.approved_by, old.approved_at)
        and old.retracted_by is null
        and exists (select 1 from account where id = new.retracted_by and role = 'editor')
        """,
    ),
    db_rules.on_delete("call_is_never_deleted", "race_call", "false"),

    // A race's revision is that of its whole setup.
    db.step("add_race_revision", "alter table race add column revision bigint not null default 1"),
    db_rules.on_update("setup_revision_follows_on", "race", "new.revision = old.revision + 1"),

    // An older build would leave out the central votes, and could label the loser unbeatable.
    db.step(
      "create_central_count",
      """
        create table central_count (
          race_id bigint not null references race,
          code text not null,
          ballots bigint not null check (ballots >= 0),
          previous_votes bigint[] not null check (0 <= all (previous_votes)),
          primary key (race_id, code))
        """,
    ).block_rollback(),
    db.step(
      "create_central_return",
      """
        create table central_return (
          race_id bigint not null,
          code text not null,
          revision bigint not null,
          votes bigint[] not null check (0 <= all (votes)),
          is_complete boolean not null,
          primary key (race_id, code),
          foreign key (race_id, code) references central_count);
        create table central_log (
          race_id bigint not null,
          code text not null,
          revision bigint not null,
          votes bigint[] not null,
          is_complete boolean not null,
          entered_by bigint not null references account,
          entered_at timestamptz not null default now(),
          primary key (race_id, code, revision),
          foreign key (race_id, code) references central_count)
        """,
    ),

    // A central count's returns have the same rules as a precinct's.
    db_rules.always(
      "votes_within_ballots",
      "central_return",
      """
        (select sum(vote) from unnest(central_return.votes) vote) <= (
          select ballots from central_count listed
          where listed.race_id = central_return.race_id and listed.code = central_return.code)
        """,
    ),
    db_rules.always(
      "central_return_is_last_logged",
      "central_return",
      """
        exists (
          select 1 from central_log logged
          where logged.race_id = central_return.race_id and logged.code = central_return.code
            and logged.revision = central_return.revision and logged.votes = central_return.votes
            and logged.is_complete = central_return.is_complete)
        and not exists (
          select 1 from central_log later
          where later.race_id = central_return.race_id and later.code = central_return.code
            and later.revision > central_return.revision)
        """,
    ),
    db_rules.on_insert(
      "central_log_follows_on",
      "central_log",
      """
        exists (
          select 1 from central_return counted
          where counted.race_id = new.race_id and counted.code = new.code)
        and (new.revision = 1 or exists (
          select 1 from central_log earlier
          where earlier.race_id = new.race_id and earlier.code = new.code
            and earlier.revision = new.revision - 1))
        """,
    ),
    db_rules.on_update("central_log_is_never_changed", "central_log", "false"),
    db_rules.on_delete("central_log_is_never_deleted", "central_log", "false"),
    db_rules.on_update(
      "return_stays_in_its_central_count",
      "central_return",
      "new.race_id = old.race_id and new.code = old.code",
    ),
    db_rules.on_delete("central_return_is_never_deleted", "central_return", "false"),
    db_rules.on_update(
      "parties_fixed_by_a_central_return",
      "race",
      "new.parties = old.parties or not exists (select 1 from central_return where race_id = new.id)",
    ),

    // Each return is checked against the whole race's votes, which are slow to add up by party.
    db.step(
      "add_return_total",
      """
        create function total_of(votes bigint[]) returns bigint language sql immutable
          as 'select sum(vote)::bigint from unnest(votes) vote';
        alter table current_return add column total bigint not null generated always as (total_of(votes)) stored
        """,
    ),

    // With no central return, this follows from `votes_within_register`, so nothing is added up.
    db_rules.always(
      "votes_within_race_register",
      "race",
      """
        not exists (select 1 from central_return where race_id = race.id)
        or (select coalesce(sum(total), 0) from current_return where race_id = race.id)
          + (select sum((select sum(vote) from unnest(central.votes) vote))
            from central_return central where central.race_id = race.id)
          <= (select sum(registered) from precinct where race_id = race.id)
        """,
    ),

    // Voters or ballots that were added to a complete count would never be outstanding.
    db_rules.on_update(
      "complete_precinct_gains_no_voters",
      "precinct",
      """
        new.registered <= old.registered or not exists (
          select 1 from current_return counted
          where counted.race_id = new.race_id and counted.code = new.code and counted.is_complete)
        """,
    ),
    db_rules.on_update(
      "complete_count_gains_no_ballots",
      "central_count",
      """
        new.ballots <= old.ballots or not exists (
          select 1 from central_return counted
          where counted.race_id = new.race_id and counted.code = new.code and counted.is_complete)
        """,
    ),
  ]
}
