// What callers see if a re-rating stalls while it holds the ledger's lock.
import keys
import tasks
import server/db
import server/scenarios { TestClient, wait }
import server/test_db
import ../scene {
  add_user, admin, ask_to_rerate, await_rerating, close_month, correct_account, correct_terms,
  execute, night_terms, noon, outdated_in, post_calls, record, set_up, test_keys, totals,
  with_server,
}

with scenarios, Keys, keys.KeyChecks = test_keys()

// A job has the ledger's lock while it's saving. It's ending once it has committed.
type Stage = saving | ending

// Starts a re-rating, and keeps its first job at that stage for this long. `meanwhile` may outlast
// that.
fn stall_rerating(ann: TestClient, stage: Stage, span: Duration, meanwhile: concurrent fn()) {
  _ = post_calls(ann, [record("first", "berlin", noon, 60)])

  // This changes no charge at noon, but gives the re-rating a row to write.
  correct_terms(ann, "night", night_terms.replace("0.12", "0.24"))
  execute("""
    create function gate() returns trigger language plpgsql
    as 'begin perform pg_advisory_xact_lock_shared(1); return null; end'
    """)
  execute(match stage {
    :saving => "create trigger gate after update on rated_call for each row execute function gate()"
    :ending => "create trigger gate after delete on st_call for each row execute function gate()"
  })

  with db.Pool = db.new_pool(), db.Db = test_db.of_scene() {
    _ = tasks.all(
      () => db.snapshot(tx => {
        _ = tx.one<Text>("select set_config('idle_in_transaction_session_timeout', '0', true)")
        _ = tx.one<Text>("select pg_advisory_xact_lock(1)::text")
        _ = Timer.sleep(span)
      }),
      () => {
        wait(1s)
        ask_to_rerate(ann, "2027-01")
        wait(2s)
        expect test_db.rows("select 1 from st_jobs where status = 'running'").size == 1
        meanwhile()
      },
    )
  }
}

// This is more than a server has connections to its database.
const crowd = 20

test "batches that wait for the ledger don't hold up finance or the admin" {
  with_server(() => {
    (ann, fay) = (set_up().with_timeout(5m), add_user("fay", "finance"))
    close_month(ann, "2026-12")
    stall_rerating(ann, :saving, 90s, () => {
      _ = tasks.all(
        () => tasks.map_index(crowd, n => {
          expect post_calls(ann, [record("call-{n}", "acme", noon, 60)]).int_at("rated") == 1
        }),
        () => {
          wait(5s)
          expect fay.get("/periods/2026-12/sheet.csv").status() == 200
          expect admin().delete("/users/fay").status() == 204
        },
      )
    })

    expect totals() == ["2027-01 acme 20 1.20", "2027-01 berlin 1 0.06"]
  })
}

test "a write that can't get its turn in two minutes saves nothing, and can be sent again" {
  with_server(() => {
    (ann, late) = (set_up().with_timeout(5m), record("late", "acme", noon, 60))
    stall_rerating(ann, :saving, 3m, () => { expect post_calls(ann, [late]).status() == 503 })

    await_rerating(ann, "2027-01")
    expect totals() == ["2027-01 berlin 1 0.06"]
    expect post_calls(ann, [late]).int_at("rated") == 1
  })
}

test "a correction reaches the statement in hand, even if its job has saved it already" {
  with_server(() => {
    ann = set_up()
    _ = post_calls(ann, [record("second", "acme", noon, 60)])
    stall_rerating(ann, each(Stage.all), 10s, () => {
      correct_terms(ann, "night", night_terms.replace("0.06", "0.50"))
    })

    await_rerating(ann, "2027-01")
    expect totals() == ["2027-01 acme 1 0.50", "2027-01 berlin 1 0.50"]
  })
}

test "a new time zone reaches the statement in hand too" {
  with_server(() => {
    // Either account may be the one in hand. The other keeps the re-rating under way.
    (ann, (id, call_id)) = (set_up(), each(("acme", "second"), ("berlin", "first")))
    _ = post_calls(ann, [record("second", "acme", noon, 60)])
    stall_rerating(ann, each(Stage.all), 10s, () => {
      correct_account(ann, id, "time_zone", "Pacific/Auckland")
    })

    await_rerating(ann, "2027-01")
    expect ann.get("/calls/{call_id}").json_at("charge") == "0.240000"
    expect outdated_in(ann, "2027-01") == 0
  })
}
