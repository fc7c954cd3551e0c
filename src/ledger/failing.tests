// Which accounts a month lists as `failing`.
import json
import keys
import server/scenarios { TestClient, becomes_true, kill, move_clock, start, wait }
import server/test_db
import ../scene {
  ask_to_rerate, close_month, correct_terms, execute, flat_terms, jam, post_calls, record,
  reopen_month, set_up_december, test_keys, unjam, with_server,
}

with scenarios, Keys, keys.KeyChecks = test_keys()

fn failing(ann: TestClient, period: Str = "2026-12") -> Text {
  ann.get("/periods/{period}").json_at("failing")
}

// These are in the order of their statements.
table Customer | id: Str {
  acme         | "acme-1"
  bob          | "bob"
}

type Event = jam(Customer) | free(Customer) | rerate | crash

test "whatever happens, a month lists just the accounts that keep its re-rating from ending" (
  events: [Event; 8],
) {
  set_time_limit(5m)
  with_server(() => {
    ann = set_up_december()
    _ = post_calls(ann, [record("later", "bob", "2027-01-10T12:00:00Z", 60)])
    var jammed = Set<Customer>(), stuck = List<Customer>()
    for at, event in events {
      listed = failing(ann)
      match event {
        :jam(customer) => {
          jam(:statements(customer.id))
          jammed.add(customer)
        }
        :free(customer) => {
          unjam(:statements(customer.id))
          _ = jammed.swap_remove(customer)
        }
        :rerate => {
          expect ask_to_rerate(ann, "2026-12").json_at("failing") == listed

          // A jam only stops a re-rating that has a new price to save.
          correct_terms(ann, "flat", flat_terms("{at}"))
          ask_to_rerate(ann, "2026-12")
          stuck = Customer.all.map(customer => customer)
        }
        :crash => {
          kill()
          start([])
          expect failing(ann) == listed
        }
      }

      move_clock(1m)  // to each failed job's next try
      wait(5s)
      stuck.retain(customer => jammed.has(customer))
      expect failing(ann) == json.encode(stuck.map(customer => "{customer.id}"))
      expect (ann.get("/periods/2026-12").text_at("status") == "open") == stuck.is_empty()
      expect failing(ann, "2027-01") == "[]"
    }
  })
}

test "a month lists the first 100 that are failing, in the order of its statements" {
  set_time_limit(5m)
  with_server(() => {
    ann = set_up_december()
    execute("insert into account select n, 'A', 'UTC', 'flat' from generate_series(0, 99) n")
    _ = post_calls(ann, List.filled_by(100, n => record("{n}", "{n}", "2026-12-10T12:00:00Z", 60)))
    statements = ann.get("/periods/2026-12/statements")
    all_but_first = List.filled_by(101, n => statements.text_at("items.{n + 1}.account_id"))
    for id in all_but_first { jam(:statements(id)) }
    correct_terms(ann, "flat", flat_terms("0.12"))
    expect ask_to_rerate(ann, "2026-12").json_at("failing") == "[]"

    expect becomes_true(5m, () => {
      test_db.rows("select 1 from st_jobs where last_error is null").is_empty()
    })

    expect failing(ann) == json.encode(all_but_first[..100])
  })
}

test "a try that a crash cut short hasn't failed" {
  set_time_limit(5m)
  with_server(() => {
    ann = set_up_december()
    correct_terms(ann, "flat", flat_terms("0.12"))
    ask_to_rerate(ann, "2026-12")
    wait(100ms)
    kill()
    expect test_db.rows("select 1 from st_jobs where status = 'running'").size == 1
    start([])
    while ann.get("/periods/2026-12").text_at("status") == "rerating" {
      expect failing(ann) == "[]"
    }

    expect close_month(ann, "2026-12").json_at("failing") == "[]"
    expect reopen_month(ann, "2026-12").json_at("failing") == "[]"
  })
}
