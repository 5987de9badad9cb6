// The tables and their rules. `stet test` checks every statement in the program against them.
import server/db
import server/db_rules
import server/idempotency_sql

// ## The database today
// This is what the migrations below add up to, and scenes/database_rules.tests checks that it names
// just the tables and the named rules that are in force. Besides those rules, every id refers to a
// row, apart from the copies in `pickup` and `collection`. Every weight and length is above 0, and
// every name but an account's is unique in its table. The server library has tables of its own.
//
// Table account: someone's name and role, and the hash of their token, which is unique.
// - first_admin_has_one_token: Account 1 has no stored token. Its token is ADMIN_TOKEN, and a
//   stored one would work beside that, and outlast it.
//
// Table place: a place's name, whether it has a siding, and the length of any loop.
//
// Table section: the name of the track between two different places, and any bridge limit.
// - one_section_between: At most one section joins two places.
//
// Table locomotive_class: a class's name, weight and length.
//
// Table rating: the weight of bins that a class can pull over a section, in each direction.
//
// Table locomotive: a locomotive's name and class, and whether it's in service.
//
// Table bin_type: a type of bin's name and length, and its weight when it's full.
//
// Table report: a grower's `bins` of one type at a siding, and when their cane was cut. Some are
// `booked` and some `collected`, and the rest are `waiting`.
// - no_more_than_reported: No more bins are booked and collected than were reported.
// - booked_bins_add_up: `booked` is the total of its pickups on runs that are still booked.
// - collected_bins_came_in: `collected` is the total of its rows in `collection`.
// - taken_bins_keep_siding: Its siding can't change while it has bins booked or collected. A booked
//   train is weighed by its reports, so bins that left its route would go unweighed.
//
// Table run: a run's status, the locomotive that it booked, and the number of bins that came in.
// - run_only_moves_on: It's proposed, booked and then completed, unless it's canceled first.
//   Otherwise bins that were collected could go back to waiting, or a canceled run could take its
//   bins again with no check of its train.
// - booked_run_has_locomotive: A booked or completed run has a locomotive.
// - run_keeps_its_locomotive: That can't be swapped, since a train is checked as it's booked.
// - one_run_at_a_time: A locomotive is on at most one booked run.
// - completed_run_is_counted: It has `collected_bins` exactly if it's completed.
// - collection_adds_up: `collected_bins` is the total of its rows in `collection`.
// - run_keeps_its_count: That total never changes, so no row can join or leave those later.
//
// Table stop: the place at each position of a run, whether the train collects or waits there, and
// the section that leads on to the next stop.
// - collects_once: A run collects at a place only once.
// - collects_before_a_section: It doesn't collect at its last stop, since no section follows to
//   limit the weight of those bins.
//
// Table pickup: the bins, at least 1, that a run booked from a report. It has a copy of the
// report's siding and bin type as they were then, and stays after the run ends.
// - pickup_is_booked: A row can only be added to a run that's booked.
// - pickup_never_changes: A row can't be edited, since a train is checked as it's booked.
// - pickup_is_kept: A row can't be deleted. No total would notice that once its run had ended.
//
// Table collection: the bins, at least 1, that a completed run brought in from a report. It has a
// copy of the report's siding and bin type as they were then.
// - collection_never_changes: A row can't be edited.
// - collection_is_kept: A row can't be deleted.

// ## Migrations

pub type Migrations {}

// At startup the server runs any of these that it hasn't run before. To change a table, add a step
// at the end, and never edit one that has run. For a rule that spans rows, such as a total, add a
// step from server/db_rules (`stet doc SQL-RULES.checked`). Then bring the summary above up to
// date.
pub Migrations is db.Schema {
  steps = [
    // Another app has another id, so neither starts on the other's database. Only change it if you
    // copy this project to begin a new app.
    db.app_id("6d88be5302c6cdba"),
    idempotency_sql.create_table,
    db.step(
      "create_account",
      """
        create table account (
          id bigserial primary key,
          name text not null,
          role text not null,
          token_hash bytea unique);
        insert into account (name, role) values ('admin', 'admin')
        """,
    ),
    db.step(
      "create_place",
      """
        create table place (
          id bigserial primary key,
          name text not null unique,
          has_siding boolean not null,
          loop_cm bigint check (loop_cm > 0))
        """,
    ),
    db.step(
      "create_fleet",
      """
        create table locomotive_class (
          id bigserial primary key,
          name text not null unique,
          weight_kg bigint not null check (weight_kg > 0),
          length_cm bigint not null check (length_cm > 0));
        create table bin_type (
          id bigserial primary key,
          name text not null unique,
          weight_kg bigint not null check (weight_kg > 0),
          length_cm bigint not null check (length_cm > 0));
        create table locomotive (
          id bigserial primary key,
          name text not null unique,
          class_id bigint not null references locomotive_class,
          in_service boolean not null)
        """,
    ),
    db.step(
      "create_section",
      """
        create table section (
          id bigserial primary key,
          name text not null unique,
          from_id bigint not null references place,
          to_id bigint not null references place check (to_id <> from_id),
          bridge_kg bigint check (bridge_kg > 0));
        create unique index one_section_between on section (least(from_id, to_id), greatest(from_id, to_id));
        create table rating (
          section_id bigint not null references section,
          class_id bigint not null references locomotive_class,
          forward_kg bigint check (forward_kg > 0),
          backward_kg bigint check (backward_kg > 0),
          primary key (section_id, class_id))
        """,
    ),
    db.step(
      "create_report",
      """
        create table report (
          id bigserial primary key,
          grower_id bigint not null references account,
          siding_id bigint not null references place,
          bin_type_id bigint not null references bin_type,
          cut_at timestamptz not null,
          bins bigint not null,
          booked bigint not null default 0 check (booked >= 0),
          collected bigint not null default 0 check (collected >= 0),
          waiting bigint not null generated always as (bins - booked - collected) stored,
          constraint no_more_than_reported check (waiting >= 0));
        create index report_by_grower on report (grower_id, id);
        create index open_report_by_siding on report (siding_id) where waiting > 0
        """,
    ),
    db.step(
      "create_run",
      """
        create table run (id bigserial primary key, status text not null);
        create index run_by_status on run (status, id);
        create table stop (
          run_id bigint not null references run,
          position bigint not null,
          place_id bigint not null references place,
          collects boolean not null,
          waits boolean not null,
          section_id bigint references section,
          primary key (run_id, position));
        create unique index collects_once on stop (run_id, place_id) where collects
        """,
    ),
    db.step(
      "create_pickup",
      """
        alter table run add column locomotive_id bigint references locomotive;
        create unique index one_run_at_a_time on run (locomotive_id) where status = 'booked';
        create table pickup (
          run_id bigint not null references run,
          report_id bigint not null references report,
          bins bigint not null check (bins > 0),
          primary key (run_id, report_id));
        create index pickup_by_report on pickup (report_id)
        """,
    ),
    db_rules.always(
      "booked_bins_add_up",
      "report",
      """
        booked = (
          select coalesce(sum(pickup.bins), 0) from pickup join run on run.id = pickup.run_id
          where pickup.report_id = report.id and run.status = 'booked')
        """,
    ),
    // A later step drops this rule, and collected_bins_came_in takes its place.
    db_rules.always(
      "collected_bins_add_up",
      "report",
      """
        collected = (
          select coalesce(sum(pickup.bins), 0) from pickup join run on run.id = pickup.run_id
          where pickup.report_id = report.id and run.status = 'completed')
        """,
    ),
    db.step(
      "booked_run_has_locomotive",
      """
        alter table run add constraint booked_run_has_locomotive
          check (locomotive_id is not null or status in ('proposed', 'canceled'))
        """,
    ),
    db.step(
      "collects_before_a_section",
      """
        alter table stop add constraint collects_before_a_section
          check (section_id is not null or not collects)
        """,
    ),
    db_rules.on_update(
      "run_only_moves_on",
      "run",
      """
        new.status = old.status
          or (old.status = 'proposed' and new.status in ('booked', 'canceled'))
          or (old.status = 'booked' and new.status in ('completed', 'canceled'))
        """,
    ),
    db_rules.on_update(
      "run_keeps_its_locomotive",
      "run",
      "old.status = 'proposed' or new.locomotive_id is not distinct from old.locomotive_id",
    ),
    // A later step drops this rule, and pickup_never_changes takes its place.
    db_rules.on_update("pickup_is_final", "pickup", "false"),
    db.step(
      "first_admin_has_one_token",
      """
        update account set token_hash = null where id = 1;
        alter table account add constraint first_admin_has_one_token
          check (id <> 1 or token_hash is null)
        """,
    ),
    // Earlier runs came in as booked. An older build wouldn't record what came in, so the
    // constraint stops it completing a run.
    db.step(
      "create_collection",
      """
        alter table run add column collected_bins bigint,
          add constraint completed_run_is_counted
            check ((status = 'completed') = (collected_bins is not null)) not valid;
        create table collection (
          run_id bigint not null references run,
          report_id bigint not null references report,
          bins bigint not null check (bins > 0),
          primary key (run_id, report_id));
        create index collection_by_report on collection (report_id);
        insert into collection (run_id, report_id, bins)
          select run_id, report_id, bins from pickup join run on run.id = pickup.run_id
          where run.status = 'completed';
        update run
          set collected_bins = (select coalesce(sum(bins), 0) from pickup where run_id = run.id)
          where status = 'completed'
        """,
    ).block_rollback(),
    db.step(
      "validate_collected_bins",
      "alter table run validate constraint completed_run_is_counted",
    ),
    db_rules.always(
      "collected_bins_came_in",
      "report",
      "collected = (select coalesce(sum(bins), 0) from collection where report_id = report.id)",
    ),
    db_rules.drop("collected_bins_add_up"),
    db_rules.always(
      "collection_adds_up",
      "run",
      """
        coalesce(collected_bins, 0)
          = (select coalesce(sum(bins), 0) from collection where run_id = run.id)
        """,
    ),
    db_rules.on_update(
      "run_keeps_its_count",
      "run",
      "old.collected_bins is null or new.collected_bins is not distinct from old.collected_bins",
    ),
    // A later step drops this rule, and collection_never_changes takes its place.
    db_rules.on_update("collection_is_final", "collection", "false"),
    db_rules.on_delete("collection_is_kept", "collection", "false"),
    db_rules.on_delete("pickup_is_kept", "pickup", "false"),
    db_rules.on_insert(
      "pickup_is_booked",
      "pickup",
      "exists (select 1 from run where run.id = new.run_id and run.status = 'booked')",
    ),
    // A later step drops this rule, and taken_bins_keep_siding takes its place.
    db_rules.on_update(
      "taken_bins_keep_siding_and_type",
      "report",
      """
        (new.siding_id = old.siding_id and new.bin_type_id = old.bin_type_id)
          or old.booked + old.collected + new.booked + new.collected = 0
        """,
    ),
    // A run keeps its own copy of each report's siding and bin type, which the report's foreign
    // keys have checked. Earlier runs take what their reports say now, so each table's rule against
    // edits is lifted for that step. An older build wouldn't make the copy, so it can't add a row.
    db_rules.drop("pickup_is_final"),
    db.step(
      "add_pickup_source",
      """
        alter table pickup add column siding_id bigint, add column bin_type_id bigint;
        update pickup set siding_id = report.siding_id, bin_type_id = report.bin_type_id
          from report where report.id = pickup.report_id;
        alter table pickup alter column siding_id set not null, alter column bin_type_id set not null
        """,
    ).block_rollback(),
    db_rules.on_update("pickup_never_changes", "pickup", "false"),
    db_rules.drop("collection_is_final"),
    db.step(
      "add_collection_source",
      """
        alter table collection add column siding_id bigint, add column bin_type_id bigint;
        update collection set siding_id = report.siding_id, bin_type_id = report.bin_type_id
          from report where report.id = collection.report_id;
        alter table collection alter column siding_id set not null, alter column bin_type_id set not null
        """,
    ).block_rollback(),
    db_rules.on_update("collection_never_changes", "collection", "false"),
    db_rules.on_update(
      "taken_bins_keep_siding",
      "report",
      "new.siding_id = old.siding_id or old.booked + old.collected + new.booked + new.collected = 0",
    ),
    db_rules.drop("taken_bins_keep_siding_and_type"),
  ]
}
