// The tables. `stet test` checks every statement in the program against them.
import server/db
import server/db_rules
import server/idempotency_sql

pub type Migrations {}

// At startup the server runs any of these that it hasn't run before. To change a table, add a step
// at the end, and never edit one that has run. For a rule that spans rows, such as a total, add a
// step from server/db_rules (`stet doc SQL-RULES.checked`).
pub Migrations is db.Schema {
  steps = [
    // Another app has another id, so neither starts on the other's database. Only change it if you
    // copy this project to begin a new app.
    db.app_id("6d88be5302c6cdba"),
    idempotency_sql.create_table,
    db.step(
      "create_account",
      """
        create table account (
          id bigserial primary key,
          name text not null,
          role text not null,
          token_hash bytea unique);
        insert into account (name, role) values ('admin', 'admin')
        """,
    ),
    db.step(
      "create_place",
      """
        create table place (
          id bigserial primary key,
          name text not null unique,
          has_siding boolean not null,
          loop_cm bigint check (loop_cm > 0))
        """,
    ),
    db.step(
      "create_fleet",
      """
        create table locomotive_class (
          id bigserial primary key,
          name text not null unique,
          weight_kg bigint not null check (weight_kg > 0),
          length_cm bigint not null check (length_cm > 0));
        create table bin_type (
          id bigserial primary key,
          name text not null unique,
          weight_kg bigint not null check (weight_kg > 0),
          length_cm bigint not null check (length_cm > 0));
        create table locomotive (
          id bigserial primary key,
          name text not null unique,
          class_id bigint not null references locomotive_class,
          in_service boolean not null)
        """,
    ),
    db.step(
      "create_section",
      """
        create table section (
          id bigserial primary key,
          name text not null unique,
          from_id bigint not null references place,
          to_id bigint not null references place check (to_id <> from_id),
          bridge_kg bigint check (bridge_kg > 0));
        create unique index one_section_between on section (least(from_id, to_id), greatest(from_id, to_id));
        create table rating (
          section_id bigint not null references section,
          class_id bigint not null references locomotive_class,
          forward_kg bigint check (forward_kg > 0),
          backward_kg bigint check (backward_kg > 0),
          primary key (section_id, class_id))
        """,
    ),
    db.step(
      "create_report",
      """
        create table report (
          id bigserial primary key,
          grower_id bigint not null references account,
          siding_id bigint not null references place,
          bin_type_id bigint not null references bin_type,
          cut_at timestamptz not null,
          bins bigint not null,
          booked bigint not null default 0 check (booked >= 0),
          collected bigint not null default 0 check (collected >= 0),
          waiting bigint not null generated always as (bins - booked - collected) stored,
          constraint no_more_than_reported check (waiting >= 0));
        create index report_by_grower on report (grower_id, id);
        create index open_report_by_siding on report (siding_id) where waiting > 0
        """,
    ),
    db.step(
      "create_run",
      """
        create table run (id bigserial primary key, status text not null);
        create index run_by_status on run (status, id);
        create table stop (
          run_id bigint not null references run,
          position bigint not null,
          place_id bigint not null references place,
          collects boolean not null,
          waits boolean not null,
          section_id bigint references section,
          primary key (run_id, position));
        create unique index collects_once on stop (run_id, place_id) where collects
        """,
    ),
    db.step(
      "create_pickup",
      """
        alter table run add column locomotive_id bigint references locomotive;
        create unique index one_run_at_a_time on run (locomotive_id) where status = 'booked';
        create table pickup (
          run_id bigint not null references run,
          report_id bigint not null references report,
          bins bigint not null check (bins > 0),
          primary key (run_id, report_id));
        create index pickup_by_report on pickup (report_id)
        """,
    ),
    db_rules.always(
      "booked_bins_add_up",
      "report",
      """
        booked = (
          select coalesce(sum(pickup.bins), 0) from pickup join run on run.id = pickup.run_id
          where pickup.report_id = report.id and run.status = 'booked')
        """,
    ),
    db_rules.always(
      "collected_bins_add_up",
      "report",
      """
        collected = (
          select coalesce(sum(pickup.bins), 0) from pickup join run on run.id = pickup.run_id
          where pickup.report_id = report.id and run.status = 'completed')
        """,
    ),
    db.step(
      "booked_run_has_locomotive",
      """
        alter table run add constraint booked_run_has_locomotive
          check (locomotive_id is not null or status in ('proposed', 'canceled'))
        """,
    ),
    // No section follows the last stop, so nothing would limit the weight of its bins.
    db.step(
      "collects_before_a_section",
      """
        alter table stop add constraint collects_before_a_section
          check (section_id is not null or not collects)
        """,
    ),
    // Otherwise bins that were collected could go back to waiting, or a canceled run could take its
    // bins again with no check of its train.
    db_rules.on_update(
      "run_only_moves_on",
      "run",
      """
        new.status = old.status
          or (old.status = 'proposed' and new.status in ('booked', 'canceled'))
          or (old.status = 'booked' and new.status in ('completed', 'canceled'))
        """,
    ),
    // A train is checked as it's booked, so its locomotive and its bins can't be edited later.
    db_rules.on_update(
      "run_keeps_its_locomotive",
      "run",
      "old.status = 'proposed' or new.locomotive_id is not distinct from old.locomotive_id",
    ),
    db_rules.on_update("pickup_is_final", "pickup", "false"),
    // The first admin's token is ADMIN_TOKEN. A stored one would work beside it, and outlast it.
    db.step(
      "first_admin_has_one_token",
      """
        update account set token_hash = null where id = 1;
        alter table account add constraint first_admin_has_one_token
          check (id <> 1 or token_hash is null)
        """,
    ),
    // `pickup` is what was booked, and `collection` is what came in. Earlier runs came in as
    // booked. An older build wouldn't record what came in, so the constraint stops it completing a
    // run.
    db.step(
      "create_collection",
      """
        alter table run add column collected_bins bigint,
          add constraint completed_run_is_counted
            check ((status = 'completed') = (collected_bins is not null)) not valid;
        create table collection (
          run_id bigint not null references run,
          report_id bigint not null references report,
          bins bigint not null check (bins > 0),
          primary key (run_id, report_id));
        create index collection_by_report on collection (report_id);
        insert into collection (run_id, report_id, bins)
          select run_id, report_id, bins from pickup join run on run.id = pickup.run_id
          where run.status = 'completed';
        update run
          set collected_bins = (select coalesce(sum(bins), 0) from pickup where run_id = run.id)
          where status = 'completed'
        """,
    ).block_rollback(),
    db.step(
      "validate_collected_bins",
      "alter table run validate constraint completed_run_is_counted",
    ),
    db_rules.always(
      "collected_bins_came_in",
      "report",
      "collected = (select coalesce(sum(bins), 0) from collection where report_id = report.id)",
    ),
    db_rules.drop("collected_bins_add_up"),
    // A run's total is fixed as it's completed, so no row can join or leave its collection later.
    db_rules.always(
      "collection_adds_up",
      "run",
      """
        coalesce(collected_bins, 0)
          = (select coalesce(sum(bins), 0) from collection where run_id = run.id)
        """,
    ),
    db_rules.on_update(
      "run_keeps_its_count",
      "run",
      "old.collected_bins is null or new.collected_bins is not distinct from old.collected_bins",
    ),
    db_rules.on_update("collection_is_final", "collection", "false"),
    db_rules.on_delete("collection_is_kept", "collection", "false"),
    // No total counts the pickups of a run that has ended.
    db_rules.on_delete("pickup_is_kept", "pickup", "false"),
    db_rules.on_insert(
      "pickup_is_booked",
      "pickup",
      "exists (select 1 from run where run.id = new.run_id and run.status = 'booked')",
    ),
    db_rules.on_update(
      "taken_bins_keep_siding_and_type",
      "report",
      """
        (new.siding_id = old.siding_id and new.bin_type_id = old.bin_type_id)
          or old.booked + old.collected + new.booked + new.collected = 0
        """,
    ),
    // A run keeps its own copy of each report's siding and bin type, which the report's foreign
    // keys have checked. Earlier runs take what their reports say now, so each table's rule against
    // edits is lifted for that step. An older build wouldn't make the copy, so it can't add a row.
    db_rules.drop("pickup_is_final"),
    db.step(
      "add_pickup_source",
      """
        alter table pickup add column siding_id bigint, add column bin_type_id bigint;
        update pickup set siding_id = report.siding_id, bin_type_id = report.bin_type_id
          from report where report.id = pickup.report_id;
        alter table pickup alter column siding_id set not null, alter column bin_type_id set not null
        """,
    ).block_rollback(),
    db_rules.on_update("pickup_never_changes", "pickup", "false"),
    db_rules.drop("collection_is_final"),
    db.step(
      "add_collection_source",
      """
        alter table collection add column siding_id bigint, add column bin_type_id bigint;
        update collection set siding_id = report.siding_id, bin_type_id = report.bin_type_id
          from report where report.id = collection.report_id;
        alter table collection alter column siding_id set not null, alter column bin_type_id set not null
        """,
    ).block_rollback(),
    db_rules.on_update("collection_never_changes", "collection", "false"),
    // A booked train is weighed by its reports, so bins that left its route would go unweighed.
    db_rules.on_update(
      "taken_bins_keep_siding",
      "report",
      "new.siding_id = old.siding_id or old.booked + old.collected + new.booked + new.collected = 0",
    ),
    db_rules.drop("taken_bins_keep_siding_and_type"),
  ]
}
