// The tables, and the rules that the database keeps whichever route writes to them.
import server/db
import server/db_rules
import server/idempotency_sql

pub type Migrations {}

// At startup the server runs any of these that it hasn't run before. To change a table, add a step
// at the end, and never edit one that has run. A rule is `ignorable` if older builds keep it too.
pub Migrations is db.Schema {
  steps = [
    // Another app has another id, so neither starts on the other's database. Only change it if you
    // copy this project to begin a new app.
    db.app_id("6dbbc4c37193148f"),
    idempotency_sql.create_table,
    db.step(
      "create_account",
      """
        create table account (
          id bigserial primary key,
          name text not null,
          role text not null,
          token_hash bytea unique);
        insert into account (name, role) values ('admin', 'supervisor')
        """,
    ),
    db.step(
      "create_building",
      "create table building (id bigserial primary key, name text not null unique)",
    ),
    db.step(
      "create_machine",
      """
        create table machine (
          id bigserial primary key,
          building_id bigint not null references building,
          name text not null,
          gas text not null,
          full_charge_g bigint not null check (full_charge_g > 0),
          starts_empty boolean not null,
          unique (building_id, name))
        """,
    ),
    db.step(
      "create_cylinder",
      """
        create table cylinder (
          id bigserial primary key,
          serial text not null unique,
          gas text not null,
          tare_g bigint not null check (tare_g >= 0),
          fill_limit_g bigint not null check (fill_limit_g > 0),
          opening_g bigint not null check (opening_g >= tare_g),
          opened_at timestamptz not null)
        """,
    ),
    db.step(
      "create_entry",
      """
        create table entry (
          id bigserial primary key,
          kind text not null,
          cylinder_id bigint not null references cylinder,
          machine_id bigint references machine,
          before_g bigint not null check (before_g >= 0),
          after_g bigint not null check (after_g >= 0),
          done_at timestamptz not null,
          recorded_by bigint not null references account,
          recorded_at timestamptz not null default now(),
          constraint weight_moves_as_its_kind_says check (
            kind in ('add', 'reclaim') and after_g <= before_g
            or kind in ('recover', 'refill') and after_g >= before_g
            or kind = 'check' and after_g = before_g),
          constraint only_jobs_have_a_machine check (
            (kind in ('add', 'recover')) = (machine_id is not null)));
        create index entry_by_cylinder on entry (cylinder_id, done_at, id);
        create index entry_by_machine on entry (machine_id, done_at, id)
        """,
    ),
    db_rules.on_update("entry_is_never_changed", "entry", "false"),
    db_rules.on_delete("entry_is_never_erased", "entry", "false"),
    db_rules.on_update(
      "opening_is_never_changed",
      "cylinder",
      "new.opening_g = old.opening_g and new.opened_at = old.opened_at",
    ),
    db.step(
      "create_policy",
      """
        create table policy (
          is_only_row boolean primary key default true check (is_only_row),
          limit_percent bigint not null check (limit_percent between 0 and 100));
        insert into policy (limit_percent) values (10)
        """,
    ),
    db.step(
      "create_repair_case",
      """
        create table repair_case (
          id bigserial primary key,
          machine_id bigint not null references machine,
          opened_at timestamptz not null,
          passed_at timestamptz not null,
          lost_g bigint not null,
          limit_g bigint not null check (limit_g < lost_g),
          closed_at timestamptz,
          closed_by bigint references account,
          resolution text,
          check (num_nulls(closed_at, closed_by, resolution) in (0, 3)));
        create unique index one_open_case on repair_case (machine_id) where closed_at is null;
        create index case_by_machine on repair_case (machine_id, id)
        """,
    ),
    db.step(
      "create_plan",
      """
        create table plan (
          id bigserial primary key,
          machine_id bigint not null references machine,
          cylinder_id bigint not null references cylinder,
          expected_g bigint not null check (expected_g > 0),
          status text not null default 'open' check (status in ('open', 'done', 'canceled')),
          planned_by bigint not null references account,
          planned_at timestamptz not null,
          job_id bigint references entry,
          check ((status = 'done') = (job_id is not null)));
        create unique index one_open_plan on plan (cylinder_id, machine_id) where status = 'open';
        create index plan_by_cylinder on plan (cylinder_id, id)
        """,
    ),
    db.step(
      "mark_mixtures",
      """
        alter table machine add is_mixed boolean not null default false;
        alter table cylinder add is_mixed boolean not null default false
        """,
    ),
    db.step(
      "create_entry_void",
      """
        create table entry_void (
          entry_id bigint primary key references entry,
          reason text not null,
          voided_by bigint not null references account,
          voided_at timestamptz not null)
        """,
    ),
    db_rules.on_update("void_is_never_changed", "entry_void", "false").ignorable(),
    db_rules.on_delete("void_is_never_erased", "entry_void", "false").ignorable(),
    db_rules.on_update(
      "case_only_changes_by_closing",
      "repair_case",
      """
        old.closed_at is null
          and (new.id, new.machine_id, new.opened_at, new.passed_at, new.lost_g, new.limit_g)
            = (old.id, old.machine_id, old.opened_at, old.passed_at, old.lost_g, old.limit_g)
        """,
    ).ignorable(),
    db_rules.on_delete("case_is_never_erased", "repair_case", "false").ignorable(),

    // A proof can't see what the route's queries return, so this reads the rows for itself. It's
    // only for a new plan, since a job that spoils one later still has to be recorded.
    //
    // `db_rules.on_insert` would make jobs take turns, and test/campus.py take nearly twice as
    // long. A plain trigger is enough, because every transaction is serializable.
    //
    // The trigger is still in use, but this body of `check_new_plan` is superseded. The one in
    // force is in `plan_fits_heaviest_weight`.
    db.step(
      "new_plan_is_safe",
      """
        create function check_new_plan() returns trigger language plpgsql as $$
        begin
          if not exists (
            select 1 from cylinder join machine on machine.id = new.machine_id
            where cylinder.id = new.cylinder_id
              and cylinder.gas = machine.gas and not cylinder.is_mixed and not machine.is_mixed
              and cylinder.tare_g + cylinder.fill_limit_g
                >= coalesce(
                    (select after_g from entry
                      where cylinder_id = new.cylinder_id
                        and not exists (select 1 from entry_void where entry_id = entry.id)
                      order by done_at desc, id desc limit 1),
                    cylinder.opening_g)
                  + (select coalesce(sum(expected_g), 0) from plan
                      where cylinder_id = new.cylinder_id and status = 'open'))
          then
            raise 'that plan would mix gases or pass the fill limit';
          end if;
          return null;
        end $$;
        create trigger new_plan_is_safe after insert on plan
          for each row execute function check_new_plan()
        """,
    ).ignorable(),
    db_rules.on_update(
      "plan_only_changes_by_ending",
      "plan",
      """
        old.status = 'open'
          and (new.machine_id, new.cylinder_id, new.expected_g, new.planned_by, new.planned_at)
            = (old.machine_id, old.cylinder_id, old.expected_g, old.planned_by, old.planned_at)
        """,
    ).ignorable(),

    // ADMIN_TOKEN is the admin's only token. No route could revoke another.
    db.step(
      "admin_has_no_stored_token",
      """
        update account set token_hash = null where id = 1;
        alter table account
          add constraint admin_has_no_stored_token check (id <> 1 or token_hash is null)
        """,
    ).ignorable(),
    db.step(
      "create_past_limit",
      """
        create table past_limit (
          id bigserial primary key,
          percent bigint not null check (percent between 0 and 100),
          until timestamptz not null)
        """,
    ).ignorable(),

    // The cases that were closed before this were repairs.
    db.step(
      "mark_false_alarms",
      """
        alter table repair_case
          add false_alarm boolean not null default false,
          add constraint false_alarm_is_closed check (closed_at is not null or not false_alarm)
        """,
    ).ignorable(),

    // Nobody knows when the marks that were cleared before this were.
    db.step(
      "date_clearings",
      """
        alter table machine add cleared_at timestamptz;
        alter table cylinder add cleared_at timestamptz
        """,
    ).ignorable(),

    // A machine's `retired_at` is that of its retirement. An older build would hide its final loss,
    // and open cases for it.
    db.step(
      "create_retirement",
      """
        alter table machine add retired_at timestamptz;
        create table retirement (
          id bigserial primary key,
          machine_id bigint not null references machine,
          reason text not null,
          retired_at timestamptz not null,
          handed_over_g bigint not null check (handed_over_g >= 0),
          retired_by bigint not null references account);
        create index retirement_by_machine on retirement (machine_id, id)
        """,
    ).block_rollback(),
    db_rules.on_update("retirement_is_never_changed", "retirement", "false"),
    db_rules.on_delete("retirement_is_never_erased", "retirement", "false"),

    // These are plain triggers for the same reason as `new_plan_is_safe`.
    db.step(
      "retired_machine_is_idle",
      """
        create function check_retired_machine() returns trigger language plpgsql as $$
        declare
          checked_id bigint;
          ended_at timestamptz;
        begin
          if tg_table_name = 'machine' then checked_id = new.id;
          else checked_id = new.machine_id;
          end if;
          select retired_at into ended_at from machine where id = checked_id;
          if ended_at is null then return null; end if;
          if exists (select 1 from plan where machine_id = checked_id and status = 'open')
            or exists (
              select 1 from entry where machine_id = checked_id and done_at > ended_at
                and not exists (select 1 from entry_void where entry_id = entry.id))
          then
            raise 'a retired machine would have an open plan or a later job';
          end if;
          return null;
        end $$;
        create trigger retired_machine_is_idle after update of retired_at on machine
          for each row execute function check_retired_machine();
        create trigger retired_machine_is_idle after insert on entry
          for each row when (new.machine_id is not null) execute function check_retired_machine();
        create trigger retired_machine_is_idle after insert on plan
          for each row execute function check_retired_machine()
        """,
    ),
    db.step(
      "free_retired_names",
      """
        create unique index one_name_in_service on machine (building_id, name)
          where retired_at is null;
        create index machine_by_building on machine (building_id, id);
        alter table machine drop constraint machine_building_id_name_key
        """,
    ),

    // The new machine can be corrected, so what was sent for it is kept here.
    db.step(
      "convert_machines",
      """
        alter table retirement
          add replaced_by_id bigint references machine,
          add new_gas text,
          add new_full_charge_g bigint,
          add check (num_nulls(replaced_by_id, new_gas, new_full_charge_g) in (0, 3))
        """,
    ),
    db.step(
      "create_reinstatement",
      """
        create table reinstatement (
          retirement_id bigint primary key references retirement,
          undone_at timestamptz not null,
          undone_by bigint not null references account,
          undo_reason text not null)
        """,
    ),
    db_rules.on_update("reinstatement_is_never_changed", "reinstatement", "false"),
    db_rules.on_delete("reinstatement_is_never_erased", "reinstatement", "false"),
    db_rules.always(
      "machine_agrees_with_its_retirements",
      "machine",
      """
        retired_at is not distinct from (
          select retirement.retired_at from retirement
          where retirement.machine_id = machine.id
            and not exists (select 1 from reinstatement where retirement_id = retirement.id))
        """,
    ),
    db.step(
      "correct_jobs",
      """
        alter table entry add corrects_id bigint references entry;
        create unique index job_is_replaced_once on entry (corrects_id) where corrects_id is not null
        """,
    ),

    // Among entries with the same `done_at`, a replacement goes by its original's id. An older
    // build would count it last, and find leaks and gaps that aren't there. This `check_new_plan`
    // is superseded too.
    db.step(
      "keep_corrected_places",
      """
        alter table entry add original_id bigint references entry;
        drop index entry_by_cylinder, entry_by_machine;
        create index entry_by_cylinder on entry (cylinder_id, done_at, coalesce(original_id, id));
        create index entry_by_machine on entry (machine_id, done_at, coalesce(original_id, id));
        create or replace function check_new_plan() returns trigger language plpgsql as $$
        begin
          if not exists (
            select 1 from cylinder join machine on machine.id = new.machine_id
            where cylinder.id = new.cylinder_id
              and cylinder.gas = machine.gas and not cylinder.is_mixed and not machine.is_mixed
              and cylinder.tare_g + cylinder.fill_limit_g
                >= coalesce(
                    (select after_g from entry
                      where cylinder_id = new.cylinder_id
                        and not exists (select 1 from entry_void where entry_id = entry.id)
                      order by done_at desc, coalesce(original_id, id) desc limit 1),
                    cylinder.opening_g)
                  + (select coalesce(sum(expected_g), 0) from plan
                      where cylinder_id = new.cylinder_id and status = 'open'))
          then
            raise 'that plan would mix gases or pass the fill limit';
          end if;
          return null;
        end $$
        """,
    ).block_rollback(),

    // This is a plain trigger for the same reason as `new_plan_is_safe`.
    db.step(
      "replacement_matches_its_job",
      """
        create function check_replacement() returns trigger language plpgsql as $$
        begin
          if not exists (
            select 1 from entry join entry_void on entry_id = entry.id
            where entry.id = new.corrects_id
              and (kind, machine_id, cylinder_id, done_at, coalesce(original_id, entry.id))
                = (new.kind, new.machine_id, new.cylinder_id, new.done_at, new.original_id))
          then
            raise 'a replacement has to take the place of a voided job';
          end if;
          return null;
        end $$;
        create trigger replacement_matches_its_job after insert on entry
          for each row when (num_nonnulls(new.corrects_id, new.original_id) > 0)
          execute function check_replacement()
        """,
    ),

    // This is the `check_new_plan` that's in force, and `new_plan_is_safe` says why there is one.
    // It finds the weight as `entries.heaviest_weight` does.
    db.step(
      "plan_fits_heaviest_weight",
      """
        create or replace function check_new_plan() returns trigger language plpgsql as $$
        declare
          last_at timestamptz;
          last_place bigint;
        begin
          select done_at, coalesce(original_id, id) into last_at, last_place from entry
          where cylinder_id = new.cylinder_id
            and not exists (select 1 from entry_void where entry_id = entry.id)
          order by done_at desc, coalesce(original_id, id) desc limit 1;
          if not exists (
            select 1 from cylinder join machine on machine.id = new.machine_id
            where cylinder.id = new.cylinder_id
              and cylinder.gas = machine.gas and not cylinder.is_mixed and not machine.is_mixed
              and cylinder.tare_g + cylinder.fill_limit_g
                >= coalesce(
                    (select max(after_g) from entry
                      where cylinder_id = new.cylinder_id
                        and not exists (select 1 from entry_void where entry_id = entry.id)
                        and done_at > last_at - interval '1 hour'
                        and coalesce(original_id, id) >= last_place),
                    cylinder.opening_g)
                  + (select coalesce(sum(expected_g), 0) from plan
                      where cylinder_id = new.cylinder_id and status = 'open'))
          then
            raise 'that plan would mix gases or pass the fill limit';
          end if;
          return null;
        end $$
        """,
    ),

    // Saved names follow `gases.standard_spelling`. The checks keep an older build that's still
    // running from saving one in its own way, which would pass for another gas.
    db.step(
      "respell_machine_gases",
      """
        alter table machine add constraint machine_gas_is_standard
          check (gas !~ '^(CFC|HCFC|HFC|HFO|HC)?[0-9]') not valid;
        update machine set gas = 'R' || substring(gas from '[0-9].*')
        where gas ~ '^(CFC|HCFC|HFC|HFO|HC)?[0-9]'
        """,
    ),
    db.step(
      "respell_cylinder_gases",
      """
        alter table cylinder add constraint cylinder_gas_is_standard
          check (gas !~ '^(CFC|HCFC|HFC|HFO|HC)?[0-9]') not valid;
        update cylinder set gas = 'R' || substring(gas from '[0-9].*')
        where gas ~ '^(CFC|HCFC|HFC|HFO|HC)?[0-9]'
        """,
    ),
  ]
}
