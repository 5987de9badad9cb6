// What the database refuses by itself, whatever the server sends it.
import error
import sql
import server/db
import server/test_db
import ../fixtures/branch { Ending, book_from_end, end_run, with_branch }
import ../fixtures/line { with_line }
import ../fixtures/requests { add_account, book, commits, pass, propose, report }
import ../main { with_server }

with main

test "the database itself refuses to store a token for the first admin" {
  with_server(() => {
    _ = add_account("ada", :admin)
    expect not commits(["update account set token_hash = 'a' where id = 1"])
    expect commits(["update account set token_hash = 'a' where id = 2"])
  })
}

test "the database itself refuses to lose or invent a bin" {
  with_line(people => {
    _ = report(people.grower, line.ridge, 8)
    _ = propose(people.officer, line.to_the_mill)
    _ = book(people.officer, 1, line.tully, [(1, 5)])
    with db.Pool = db.new_pool(), db.Db = test_db.of_scene() {
      expect db.execute("update report set bins = 4") fails error.Error { .. }
      expect db.execute("update report set booked = 4") fails error.Error { .. }
      expect db.execute("update report set collected = 1") fails error.Error { .. }
      expect db.execute("delete from pickup") fails error.Error { .. }
      expect db.execute(
        "update run set status = 'completed', collected_bins = 0"
      ) fails error.Error { .. }
      expect db.execute("update report set bins = 5") == 1
    }
  })
}

test "the database itself refuses to change the siding of bins that a run has taken" {
  ending = each(none, some(Ending.came_in_short), some(Ending.canceled))
  with_branch(people => {
    book_from_end(people.officer)
    if ending is some(how) { end_run(people.officer, how) }
    expect commits(["update report set siding_id = {branch.flat} where id = 1"])
      == (ending == :canceled)
    expect commits(["update report set bin_type_id = {branch.large} where id = 1"])
    expect commits([
      "update report set siding_id = {branch.spur}, bin_type_id = {branch.large} where id = 2",
    ])
  })
}

test "the database itself refuses to collect where no section follows" {
  with_line(people => {
    _ = propose(people.officer, [pass(line.creek), pass(line.flat)])
    expect not commits(["update stop set collects = true where position = 1"])
    expect commits(["update stop set collects = true where position = 0"])
  })
}

test "the database itself refuses a booked run with no locomotive" {
  with_line(people => {
    _ = propose(people.officer, line.to_the_mill)
    expect not commits(["update run set status = 'booked'"])
    expect not commits(["insert into run (status) values ('booked')"])
    expect not commits(["insert into run (status, collected_bins) values ('completed', 0)"])
    expect commits(["update run set status = 'booked', locomotive_id = 1"])
    expect not commits(["update run set locomotive_id = null"])
  })
}

// Each of these keeps the bins' totals right, so it isn't refused just for those.
test "the database itself refuses to edit a booked train, or to reopen a run" {
  with_line(people => {
    _ = report(people.grower, line.ridge, 8)
    for _ in 0..2 { _ = propose(people.officer, line.to_the_mill) }
    _ = book(people.officer, 1, line.tully, [(1, 5)])
    expect not commits(["update run set locomotive_id = 2 where id = 1"])
    expect not commits(["update pickup set bins = 6", "update report set booked = 6"])
    expect not commits([
      "update run set status = 'proposed' where id = 1",
      "update report set booked = 0",
    ])

    expect commits([
      "update run set status = 'completed', collected_bins = 5 where id = 1",
      "insert into collection values (1, 1, 5, 1, 1)",
      "update report set booked = 0, collected = 5",
    ])
    expect not commits([
      "update run set status = 'canceled', collected_bins = null where id = 1",
      "delete from collection",
      "update report set collected = 0",
    ])

    expect commits(["update run set status = 'canceled', locomotive_id = 2 where id = 2"])
    expect not commits(["update run set status = 'booked' where id = 2"])
  })
}

test "the database itself refuses to change what a completed run booked or brought in" {
  with_line(people => {
    for _ in 0..2 {
      _ = report(people.grower, line.ridge, 8)
      _ = propose(people.officer, line.to_the_mill)
    }

    _ = book(people.officer, 1, line.tully, [(1, 5)])
    _ = people.officer.post("/runs/1/complete", "")
    expect not commits(["delete from pickup"])
    expect not commits(["insert into pickup values (1, 2, 1, 1, 1)"])
    expect not commits(["update report set collected = 4 where id = 1"])
    expect not commits(["update pickup set siding_id = 2"])
    expect not commits(["update collection set siding_id = 2"])

    // Each of these keeps the reports' totals right.
    swap_totals: sql.Statement = "update report set collected = 5 - collected"
    expect not commits(["update collection set report_id = 2", swap_totals])
    expect not commits([
      "delete from collection",
      "insert into collection values (1, 2, 5, 1, 1)",
      swap_totals,
    ])

    one_more: sql.Statement = "update report set collected = 1 where id = 2"
    expect not commits(["insert into collection values (1, 2, 1, 1, 1)", one_more])
    expect not commits(["insert into collection values (2, 2, 1, 1, 1)", one_more])
    expect not commits([
      "insert into collection values (1, 2, 1, 1, 1)",
      "update run set collected_bins = 6 where id = 1",
      one_more,
    ])
  })
}

// ## The summary in database.stet

const source: Str = embed "../database.stet"

// The names that are between this prefix and a colon, on the summary's lines.
fn summarized(prefix: Str) -> List<Text> {
  names: List<Text> =
    source.lines().filter_map(each => each.strip_prefix(prefix)).map(rest => copy rest.cut(':').0)
  names.sorted()
}

fn names_from(query: Sql) -> List<Text> { test_db.rows(query).filter_map(row => row[0]).sorted() }

test "the summary of the database has each table, and just the named rules that are in force" {
  with_server(() => {
    // The server library's own tables are left out, as are the names that Postgres makes up.
    expect summarized("// Table ") == names_from("""
      select tablename::text from pg_tables
      where schemaname = current_schema and tablename !~ '^(st_|acted_once)'
      """)
    expect summarized("// - ") == names_from("""
      select substring(proname from '^st_rule_(.*)') from pg_proc where proname ~ '^st_rule_'
      union select conname::text from pg_constraint
        where connamespace = current_schema::regnamespace and conname !~ '_(check|key|fkey|pkey|not_null)$'
          and contype <> 't'
      union select indexname::text from pg_indexes
        where schemaname = current_schema and indexdef ~ 'UNIQUE' and indexname !~ '_(key|pkey)$'
      """)
  })
}
