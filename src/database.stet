// The tables. Every statement in the program is checked against them.
import server/db
import server/db_rules
import server/idempotency_sql

pub type Migrations {}

// At startup the server runs any of these that it hasn't run before. To change a table, add a step
// at the end, and never edit one that has run.
pub Migrations is db.Schema {
  steps = [
    db.app_id("311dd2144f4984b7"),
    idempotency_sql.create_table,
    db.step(
      "create_account",
      """
        create table account (
          id bigserial primary key,
          name text not null,
          role text not null,
          token_hash bytea unique);
        insert into account (name, role) values ('admin', 'admin')
        """,
    ),
    db.step(
      "create_maneuver",
      """
        create table maneuver (
          id bigserial primary key,
          name text not null unique,
          passing_grade int not null check (passing_grade between 0 and 100),
          required_run int not null check (required_run between 1 and 100))
        """,
    ),
    db.step(
      "create_simulator_version",
      """
        create table simulator_version (id bigserial primary key, name text not null unique)
        """,
    ),
    db.step(
      "create_student",
      """
        create table student (
          id bigserial primary key,
          name text not null,
          prior_hours int not null check (prior_hours between 0 and 100000))
        """,
    ),
    db.step(
      "create_attempt",
      """
        create table attempt (
          id bigserial primary key,
          student_id bigint not null references student,
          maneuver_id bigint not null references maneuver,
          device text not null check (device in ('aircraft', 'simulator')),
          simulator_version_id bigint references simulator_version,
          started_at timestamptz not null,
          minutes int not null check (minutes between 1 and 1440),
          grade int not null check (grade between 0 and 100),
          logged_by bigint not null references account,
          voided_by bigint references account,
          check ((device = 'simulator') = (simulator_version_id is not null)));
        create index attempt_by_student on attempt (student_id, started_at, id);

        -- Nothing is logged twice, and no tie leaves the order of a run in doubt.
        create unique index attempt_logged_once on attempt (maneuver_id, student_id, started_at)
          where voided_by is null
        """,
    ),
    db_rules.on_delete("attempt_is_never_deleted", "attempt", "false"),
    db_rules.on_update(
      "attempt_is_only_voided",
      "attempt",
      """
        (new.id, new.student_id, new.maneuver_id, new.device, new.simulator_version_id,
            new.started_at, new.minutes, new.grade, new.logged_by)
          is not distinct from
          (old.id, old.student_id, old.maneuver_id, old.device, old.simulator_version_id,
            old.started_at, old.minutes, old.grade, old.logged_by)
        and (old.voided_by is null or new.voided_by is not distinct from old.voided_by)
        """,
    ),
    db.step(
      "first_admin_has_no_token",
      """
        update account set token_hash = null where id = 1;
        alter table account
          add constraint first_admin_has_no_token check (id <> 1 or token_hash is null)
        """,
    ),
  ]
}
