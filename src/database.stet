// The tables.
import server/db
import server/db_rules
import server/idempotency_sql

pub type Migrations {}

// These conditions are part of steps below, so they can't be edited either.
const is_from_guardian: Literal = """
  exists (select 1 from guardianship where child_id = new.child_id and guardian_id = new.guardian_id)
  and (new.recorded_by = new.guardian_id
    or exists (select 1 from account where id = new.recorded_by and role = 'secretary'))
  """

const is_for_current_trip: Literal =
  "not exists (select 1 from trip_source where source_id = new.trip_id)"

// At startup the server runs any of these that it hasn't run before. To change a table, add a step
// at the end, and never edit one that has run.
pub Migrations is db.Schema {
  steps = [
    db.app_id("3909dc40f3e4e1e3"),
    idempotency_sql.create_table,
    db.step(
      "create_account",
      """
        create table account (
          id bigserial primary key,
          name text not null,
          role text not null check (role in ('guardian', 'teacher', 'secretary')),
          token_hash bytea unique);
        insert into account (name, role) values ('admin', 'secretary')
        """,
    ),
    db.step(
      "create_child",
      """
        create table child (id bigserial primary key, name text not null, class text not null);
        create table guardianship (
          child_id bigint not null references child,
          guardian_id bigint not null references account,
          primary key (child_id, guardian_id));
        create index guardianship_by_guardian on guardianship (guardian_id, child_id)
        """,
    ),
    db.step(
      "create_trip",
      """
        create table trip (id bigserial primary key, title text not null, plan jsonb not null);
        create table seat (
          trip_id bigint not null references trip,
          child_id bigint not null references child,
          constraint listed_once primary key (trip_id, child_id));
        create index seat_by_child on seat (child_id, trip_id)
        """,
    ),
    db.step(
      "create_slip",
      """
        create table slip (
          id bigserial primary key,
          trip_id bigint not null references trip,
          child_id bigint not null references child,
          guardian_id bigint not null references account,
          accepted jsonb not null,
          recorded_by bigint not null references account,
          recorded_at timestamptz not null default now());
        create index slip_by_trip on slip (trip_id, child_id);
        create index slip_by_child on slip (child_id, trip_id)
        """,
    ),
    db_rules.on_update("slip_is_final", "slip", "false"),
    db_rules.on_delete("slip_is_kept", "slip", "false"),
    db.step(
      "create_withdrawal",
      """
        create table withdrawal (
          id bigint primary key default nextval('slip_id_seq'),
          trip_ids bigint[] not null,
          child_id bigint not null references child,
          guardian_id bigint not null references account,
          parts jsonb,
          recorded_by bigint not null references account,
          recorded_at timestamptz not null default now());
        create index withdrawal_by_child on withdrawal (child_id)
        """,
    ),
    db_rules.on_update("withdrawal_is_final", "withdrawal", "false"),
    db_rules.on_delete("withdrawal_is_kept", "withdrawal", "false"),
    db.step(
      "create_trip_source",
      """
        create table trip_source (
          trip_id bigint not null references trip,
          source_id bigint not null references trip,
          primary key (trip_id, source_id),
          constraint source_is_older check (source_id < trip_id));
        create index trip_source_by_source on trip_source (source_id, trip_id)
        """,
    ),
    db_rules.on_insert("slip_is_from_guardian", "slip", is_from_guardian).ignorable(),
    db_rules.on_insert("withdrawal_is_from_guardian", "withdrawal", is_from_guardian).ignorable(),
    db_rules.on_update(
      "replaced_trip_is_final",
      "trip",
      "not exists (select 1 from trip_source where source_id = old.id)",
    ).ignorable(),
    db_rules.on_insert("replaced_trip_gains_no_child", "seat", is_for_current_trip).ignorable(),
    db_rules.on_delete(
      "replaced_trip_loses_no_child",
      "seat",
      "not exists (select 1 from trip_source where source_id = old.trip_id)",
    ).ignorable(),
    db_rules.on_update("seat_is_not_moved", "seat", "false").ignorable(),
    db_rules.on_insert("replaced_trip_gains_no_slip", "slip", is_for_current_trip).ignorable(),
    db_rules.on_insert("replaced_trip_gains_no_source", "trip_source", is_for_current_trip)
      .ignorable(),
    db_rules.on_update("source_is_final", "trip_source", "false").ignorable(),
    db_rules.on_delete("source_is_kept", "trip_source", "false").ignorable(),
    db_rules.on_insert(
      "regrouping_loses_no_child",
      "trip_source",
      """
        not exists (
          select child_id from seat where trip_id = new.source_id
          except select seat.child_id from seat join trip_source heir on heir.trip_id = seat.trip_id
            where heir.source_id = new.source_id)
        """,
    ).ignorable(),
    db.step(
      "admin_has_no_stored_token",
      """
        update account set token_hash = null where id = 1;
        alter table account add constraint admin_has_no_stored_token
          check (id <> 1 or token_hash is null)
        """,
    ).ignorable(),
    db.step(
      "index_papers_by_guardian",
      """
        create index slip_by_guardian on slip (guardian_id);
        create index withdrawal_by_guardian on withdrawal (guardian_id)
        """,
    ),
    db.step(
      "resume_trips",
      """
        alter table trip_source add column resumes bigint references trip,
          add constraint resumed_is_older check (resumes < source_id);
        alter table withdrawal add column reached bigint[] not null default array[]::bigint[]
        """,
    ),
    // An older build would clear a child whose guardian has refused, so it must not start.
    db.step(
      "create_refusal",
      """
        create table refusal (
          id bigint primary key default nextval('slip_id_seq'),
          trip_id bigint not null references trip,
          reached bigint[] not null default array[]::bigint[],
          child_id bigint not null references child,
          guardian_id bigint not null references account,
          parts jsonb not null,
          recorded_by bigint not null references account,
          recorded_at timestamptz not null default now());
        create index refusal_by_child on refusal (child_id, trip_id);
        create index refusal_by_guardian on refusal (guardian_id)
        """,
    ).block_rollback(),
    db_rules.on_update("refusal_is_final", "refusal", "false"),
    db_rules.on_delete("refusal_is_kept", "refusal", "false"),
    db_rules.on_insert("refusal_is_from_guardian", "refusal", is_from_guardian),
    db_rules.on_insert("replaced_trip_gains_no_refusal", "refusal", is_for_current_trip),
    // An older build would miss a no in another spelling, so it must not start.
    db.step(
      "create_correction",
      """
        create table correction (
          id bigserial primary key,
          trip_id bigint not null references trip,
          kind text not null check (kind in ('destinations', 'transportation', 'activities')),
          from_name text not null,
          to_name text not null,
          recorded_by bigint not null references account,
          recorded_at timestamptz not null default now());
        create index correction_by_trip on correction (trip_id)
        """,
    ).block_rollback(),
    db_rules.on_update("correction_is_final", "correction", "false"),
    db_rules.on_delete("correction_is_kept", "correction", "false"),
    db_rules.on_insert("replaced_trip_gains_no_correction", "correction", is_for_current_trip),
    db.step("add_withdrawal_spellings", "alter table withdrawal add column other_spellings jsonb"),
    db.step("add_refusal_spellings", "alter table refusal add column other_spellings jsonb"),
    // An older build would clear children by a correction that was taken back, so it must not
    // start.
    db.step(
      "heed_reversals",
      """
        alter table withdrawal add column heeds_reversals boolean not null default false;
        alter table refusal add column heeds_reversals boolean not null default false
        """,
    ).block_rollback(),
  ]
}
