// Starts today's server on databases that earlier releases wrote.
import keys
import sql
import time
import server/db { Schema }
import server/jobs_sql { Queue }
import server/scenarios { start, wait }
import server/test_db
import ./database { Migrations }
import ./ledger { Reratings }
import ./main
import ./scene {
  add_user, await_rerating, call_to, close_month, correct_terms, december, outdated_in, post_calls,
  priced, record, reopen_month, rerate_month, summary, test_keys, with_destinations, world,
  world_terms,
}
import ./statement { StatementKey }

with scenarios, Keys, keys.KeyChecks = test_keys()

// The migrations that come before the first to have these words in its SQL.
fn steps_before(words: Str) -> List<db.Step> {
  at = Migrations.steps.find_where(step => step.statement().with_placeholders().contains(words))
    else panic("no migration has those words")
  Migrations.steps[..at]
}

// ## From a release that didn't track outdated statements
const steps_before_outdated = steps_before("alter table plan add column revision")

// A call in November, which is closed, and one in December.
const rows_before_outdated: Sql = """
  insert into plan values ('flat', '\{"peak_price":1.2, "off_peak_price":1.2, "peak_windows":[],
    "minimum_seconds":0, "increment_seconds":1, "rounding":"half_up"}');
  insert into account values ('bob', 'Bob', 'UTC', 'flat');
  with added as (
    insert into statement select period, 'bob', 1, 60, 72000000, 'half_up', 1.20
    from unnest(array['2026-11', '2026-12']) period returning period)
  insert into rated_call select period, period, 'bob', (period || '-10')::timestamptz, 60, 60,
    '[\{"band":"off_peak","seconds":60}]', 1.2, 1.2, 72000000 from added;
  insert into closed_period values ('2026-11')
  """

test "statements from before they were tracked are outdated, unless their month stays closed" {
  test_db.run(main.main, steps_before_outdated, inserts: [rows_before_outdated], () => {
    ann = add_user("ann", "staff")
    _ = post_calls(ann, [record("late", "bob", "2026-12-10T13:00:00Z", 60)])
    expect december(ann) == "open 2.40 1"
    expect close_month(ann, "2026-12", expecting: [409]).text_at("code") == "period_outdated"
    rerate_month(ann, "2026-12")
    expect december(ann) == "open 2.40 0"

    expect summary(close_month(ann, "2026-11")) == "closed 1.20 0"
    expect summary(reopen_month(ann, "2026-11")) == "open 1.20 1"
  })
}

test "a re-rating that an earlier release began is finished" {
  test_db.run(
    main.main,
    steps_before_outdated,
    autostart: false,
    inserts: [rows_before_outdated],
    () => {
      key = StatementKey { period: time.YearMonth { year: 2026, month: 12 }, account_id: "bob" }
      with db.Pool = db.new_pool(), db.Db = test_db.of_scene() {
        db.transaction(tx => for _ in 0..2 { Reratings {}.add(edit tx, "2026-12", key) })
      }

      start([])
      wait(1m)  // for its migrations
      ann = add_user("ann", "staff")
      await_rerating(ann, "2026-12")
      expect december(ann) == "open 1.20 0"
    },
  )
}

// ## From a release that had no called numbers or destinations
const steps_before_numbers = steps_before("alter table rated_call add column called_number")

// A plan, and one call that's up to date.
const rows_before_numbers: Sql = """
  insert into plan values ('world', '\{"peak_price":0.120000, "off_peak_price":0.060000,
    "peak_windows":[\{"from":"08:00:00","until":"18:00:00"}], "minimum_seconds":60,
    "increment_seconds":30, "rounding":"half_up"}', 3);
  insert into account values ('acme', 'Acme', 'UTC', 'world');
  with added as (
    insert into statement values ('2026-12', 'acme', 1, 90, 10800000, 'half_up', 0.18))
  insert into rated_call values ('c6', '2026-12', 'acme', '2026-12-10T12:00:00Z', 70, 90,
    '[\{"band":"peak","seconds":90}]', 0.12, 0.06, 10800000);
  insert into rated_by values ('2026-12', 'acme', 'world', 3)
  """

test "calls and plans from before numbers keep their amounts, and aren't outdated" {
  test_db.run(main.main, steps_before_numbers, inserts: [rows_before_numbers], () => {
    ann = add_user("ann", "staff")
    expect priced(ann, "c6") == "null 90 0.000000 0.180000" and outdated_in(ann, "2026-12") == 0
    expect ann.get("/calls/c6").json_at("called_number") == "null"
    expect ann.get("/plans/world").json_at("terms.destinations") == "[]"
    expect post_calls(ann, [call_to("c6", none)]).int_at("duplicates") == 1

    for terms in [with_destinations(world_terms, []), copy world_terms] {
      correct_terms(ann, "world", terms)
      expect outdated_in(ann, "2026-12") == 0
    }

    expect close_month(ann, "2026-12").json_at("amount_due") == "0.18"
  })
}
