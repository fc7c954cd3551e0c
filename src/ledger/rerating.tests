import keys
import tasks
import time
import server/db
import server/scenarios { TestClient, kill, move_clock, start, wait }
import server/test_db
import ../scene {
  admin, ask_to_rerate, await_rerating, close_month, correct_account, correct_terms, jam,
  move_account, night_terms, noon, post_account, post_calls, post_plan, record, reopen_month,
  rerate_month, set_up, test_keys, totals, unjam, with_server,
}
import ../statement { StatementKey }

with scenarios, Keys, keys.KeyChecks = test_keys()

// Rates a call for each account in January and one in February, and then corrects their plan.
fn set_up_correction() -> TestClient {
  ann = set_up()
  _ = post_calls(ann, [
    record("a", "acme", noon, 10),
    record("b", "berlin", noon, 10),
    record("c", "acme", "2027-02-10T12:00:00Z", 10),
  ])

  corrected =
    night_terms.replace("0.12", "0.104").replace("half_up", "up").replace("06:00", "12:30")
  correct_terms(ann, "night", corrected)
  ann
}

const before: List<Text> = ["2027-01 acme 1 0.06", "2027-01 berlin 1 0.06", "2027-02 acme 1 0.06"]
const after: List<Text> = ["2027-01 acme 1 0.11", "2027-01 berlin 1 0.06", "2027-02 acme 1 0.06"]

test "a correction reaches rated calls when their period is re-rated, and no other period" {
  with_server(() => {
    ann = set_up_correction()
    expect totals() == before
    for _ in 0..2 {
      rerate_month(ann, "2027-01")
      expect totals() == after
    }

    expect ann.get("/calls/a").json_at("pieces") == `[{"band":"peak","seconds":60}]`
    expect ann.get("/calls/b").json_at("peak_price") == "0.104000"
  })
}

test "a closed period isn't re-rated" {
  with_server(() => {
    ann = set_up_correction()
    close_month(ann, "2027-01", as_rated: true)
    expect ask_to_rerate(ann, "2027-01", expecting: [409]).text_at("code") == "period_closed"
    wait(10s)
    expect totals() == before
  })
}

test "a job that runs late leaves a period alone, whether it's closed or open" {
  with_server(() => {
    (ann, is_closed) = (set_up_correction(), each(true, false))
    if is_closed { close_month(ann, "2027-01", as_rated: true) }

    expect rerate_one_call()
    expect totals() == before
    expect reopen_month(ann, "2027-01").int_at("outdated") == 2
  })
}

test "a period doesn't close half re-rated, and a restart doesn't lose the work" {
  with_server(() => {
    ann = set_up_correction()
    jam(:statements("acme"))
    expect ask_to_rerate(ann, "2027-01").text_at("status") == "rerating"
    wait(5m)
    expect ann.get("/periods/2027-01").int_at("awaiting_rerating") == 1
    expect close_month(ann, "2027-01", expecting: [409]).text_at("code") == "period_rerating"

    kill()
    unjam(:statements("acme"))
    start([])
    await_rerating(ann, "2027-01")
    close_month(ann, "2027-01")
    expect totals() == after
  })
}

test "a re-rating that was accepted is finished, whatever fails" {
  set_time_limit(5m)
  with_server(() => {
    ann = set_up_correction()
    reply = simulate(() => {
      sent = ann.post("/periods/2027-01/rerate", "")  // This may get no reply at all.
      wait(2s)
      sent
    })

    await_rerating(ann, "2027-01")
    expect totals() == after or (totals() == before and reply.end is not :status(202))
  })
}

test "calls that are posted during a re-rating are all kept" {
  with_server(() => {
    (ann, rerater) = (set_up_correction(), each(0..3))
    _ = tasks.map_index(3, n => {
      if n == rerater { return ask_to_rerate(ann, "2027-01").status() }
      post_calls(ann, [record("new-{n}", "acme", noon, 10)]).status()
    })

    await_rerating(ann, "2027-01")
    expect totals()[0] == "2027-01 acme 3 0.32"
  })
}

// ## Changes while a re-rating is under way
// Gives two accounts the same call on one plan, doubles its price, and starts a re-rating. That's
// held halfway while `meanwhile` runs. Then it's let go, and the period is closed.
fn interrupt_rerating(meanwhile: fn(TestClient)) {
  ann = set_up()
  _ = post_calls(ann, [record("a", "acme", noon, 60), record("b", "berlin", noon, 60)])
  correct_terms(ann, "night", night_terms.replace("0.06", "0.12"))
  jam(:statements("berlin"))
  ask_to_rerate(ann, "2027-01")
  wait(5s)
  expect totals() == ["2027-01 acme 1 0.12", "2027-01 berlin 1 0.06"]

  meanwhile(ann)
  wait(5s)
  expect close_month(ann, "2027-01", expecting: [409]).text_at("code") == "period_rerating"
  unjam(:statements("berlin"))
  move_clock(1m)  // to the failed job's next try

  await_rerating(ann, "2027-01")
  close_month(ann, "2027-01")
}

const half_dollar_terms: Text = night_terms.replace("0.06", "0.50")

test "a correction during a re-rating reaches the statements that it had already done" {
  with_server(() => {
    interrupt_rerating(ann => { correct_terms(ann, "night", half_dollar_terms) })

    expect totals() == ["2027-01 acme 1 0.50", "2027-01 berlin 1 0.50"]
  })
}

test "a second re-rating during the first counts each statement once" {
  with_server(() => {
    interrupt_rerating(ann => {
      correct_terms(ann, "night", half_dollar_terms)
      expect ask_to_rerate(ann, "2027-01").int_at("awaiting_rerating") == 2
    })

    expect totals() == ["2027-01 acme 1 0.50", "2027-01 berlin 1 0.50"]
  })
}

// The most jobs that any one statement has, whether they're waiting or in hand.
fn most_jobs() -> Int {
  counts = test_db.rows("select count(*) from st_jobs where status <> 'done' group by value")
  counts.filter_map(row => row[0]?.to_int()).max() else 0
}

test "asking for a re-rating again doesn't queue a statement that's still waiting" {
  with_server(() => {
    interrupt_rerating(ann => {
      for _ in 0..5 { ask_to_rerate(ann, "2027-01") }

      wait(2s)
      expect most_jobs() == 1
    })
  })
}

test "a move to another plan during a re-rating is followed, as is a correction of that plan" {
  with_server(() => {
    is_corrected = each(false, true)
    interrupt_rerating(ann => {
      _ = post_plan(ann, "dear", half_dollar_terms)
      move_account(ann, "acme", "2027-01", "dear")
      wait(5s)
      if is_corrected {
        correct_terms(ann, "dear", night_terms.replace("0.06", "0.70"))
      }
    })

    due = if is_corrected { "0.70" } else { "0.50" }
    expect totals() == ["2027-01 acme 1 {due}", "2027-01 berlin 1 0.12"]
  })
}

test "a correction during a re-rating reaches the period's newest calls, and no other period" {
  with_server(() => {
    interrupt_rerating(ann => {
      _ = post_account(ann, "new", "night")
      _ = post_calls(ann, [
        record("c", "new", noon, 60),
        record("d", "acme", "2027-02-10T12:00:00Z", 60),
      ])
      correct_terms(ann, "night", half_dollar_terms)
    })

    expect totals() == [
      "2027-01 acme 1 0.50",
      "2027-01 berlin 1 0.50",
      "2027-01 new 1 0.50",
      "2027-02 acme 1 0.12",
    ]
  })
}

test "a new time zone during a re-rating reaches a statement that it had already done" {
  with_server(() => {
    interrupt_rerating(ann => correct_account(ann, "acme", "time_zone", "Pacific/Auckland"))
    expect admin().get("/calls/a").json_at("pieces") == `[{"band":"peak","seconds":60}]`
  })
}

test "a correction of another plan gives a re-rating no more to do" {
  with_server(() => {
    interrupt_rerating(ann => {
      _ = post_plan(ann, "unused", night_terms)
      correct_terms(ann, "unused", half_dollar_terms)
      expect ann.get("/periods/2027-01").int_at("awaiting_rerating") == 1
    })
  })
}

test "a correction that races a re-rating and a batch leaves like calls at one price" {
  set_time_limit(5m)
  with_server(() => {
    (ann, delay) = (set_up(), each(0ms, 500ms))
    _ = post_account(ann, "new", "night")
    _ = post_calls(ann, [record("a", "acme", noon, 60), record("b", "berlin", noon, 60)])
    correct_terms(ann, "night", night_terms.replace("0.06", "0.12"))
    statuses = simulate(only: [], () => {
      tasks.map_index(3, n => {
        if n == 0 { return ask_to_rerate(ann, "2027-01").status() }
        if n == 1 {
          return post_calls(ann, [record("c", "new", noon, 60)]).status()
        }

        wait(delay)
        correct_terms(ann, "night", half_dollar_terms).status()
      })
    })

    await_rerating(ann, "2027-01")
    expect statuses == [202, 200, 200]
    expect test_db.rows("select distinct amount_due from statement").size == 1
  })
}

// ## Any run of changes
type Customer = acme | berlin
type PlanName = night | other

// In cents. At 6, which the calls were first rated at, the held job would have nothing to write,
// and so would finish.
type Price = Int where 10 <= it <= 99

type Interruption = rerate | correct(PlanName, Price) | move(Customer, PlanName) | pause | crash

test "whatever interrupts a re-rating, its work doesn't pile up, and it ends at the newest terms" (
  interruptions: [Interruption; 8],
) {
  set_time_limit(5m)
  with_server(() => {
    var prices = [12, 9], plans = [PlanName.night, PlanName.night]  // by plan, and by customer
    interrupt_rerating(ann => {
      _ = post_plan(ann, "other", night_terms.replace("0.06", "0.09"))
      for at, interruption in interruptions {
        match interruption {
          :rerate => ask_to_rerate(ann, "2027-01")
          :correct(plan, price) => {
            correct_terms(ann, plan.name, night_terms.replace("0.06", "0.{price}"))
            prices[Int(plan)] = price
          }
          :move(customer, plan) => {
            move_account(ann, customer.name, "2027-01", plan.name)
            plans[Int(customer)] = plan
          }
          :pause => wait(2s)
          :crash => {
            kill()
            start([])
          }
        }

        // One may have saved its last page before the change, and so need another to follow it. One
        // that a crash cut short counts as running until its lease ends.
        expect most_jobs() <= 2 + interruptions[..at].count(earlier => earlier == :crash)
      }
    })

    expect totals() == Customer.all.map(
      customer => "2027-01 {customer.name} 1 0.{prices[Int(plans[Int(customer)])].zero_pad(2)}"
    )
  })
}

// ## Partway through a statement
const acme_january = StatementKey {
  period: time.YearMonth { year: 2027, month: 1 },
  account_id: "acme",
}

// Does a job's next page, and returns whether that was its last.
fn rerate_one_call() -> Bool {
  with db.Pool = db.new_pool(), db.Db = test_db.of_scene() {
    db.transaction(tx => rerate_page(edit tx, acme_january, limit: 1))
  }
}

// Gives acme four calls, doubles their price, and re-rates the first two. Its job fails on the
// last, so only `rerate_one_call` gets any further.
fn set_up_half_rerated() -> TestClient {
  ann = set_up()
  _ = post_calls(ann, ["a", "b", "c", "last"].map(id => record(id, "acme", noon, 60)))
  correct_terms(ann, "night", night_terms.replace("0.06", "0.12"))
  jam(:call("last"))
  ask_to_rerate(ann, "2027-01")
  for _ in 0..2 { expect not rerate_one_call() }
  expect totals() == ["2027-01 acme 4 0.36"]
  ann
}

fn finish_rerating(ann: TestClient) {
  unjam(:call("last"))
  move_clock(1m)  // to the failed job's next try
  await_rerating(ann, "2027-01")
  close_month(ann, "2027-01")
}

test "a restart doesn't send a statement back to its first call" {
  with_server(() => {
    ann = set_up_half_rerated()
    kill()
    start([])
    expect not rerate_one_call() and totals() == ["2027-01 acme 4 0.42"]
    finish_rerating(ann)
    expect totals() == ["2027-01 acme 4 0.48"]
  })
}

// The calls that are there already start on the 10th.
type Day = Int where 9 <= it <= 11

type Step =
  | page
  | post(Day)
  | rerate
  | correct(PlanName, Price)
  | move(PlanName)
  | other_zone
  | crash

test "whatever comes between a statement's pages, it adds up, and ends at the newest terms" (
  steps: [Step; 8],
) {
  set_time_limit(5m)
  with_server(() => {
    ann = set_up_half_rerated()
    _ = post_plan(ann, "other", night_terms.replace("0.06", "0.09"))
    var prices = [12, 9], plan = PlanName.night, is_in_auckland = false, calls = 4
    for step in steps {
      match step {
        :page => _ = rerate_one_call() catch _ { false }  // It fails if it comes to the last call.
        :post(day) => {
          started_at = "2027-01-{day.zero_pad(2)}T12:00:00Z"
          calls += post_calls(ann, [record("{calls}", "acme", started_at, 60)]).int_at("rated")
        }
        :rerate => ask_to_rerate(ann, "2027-01")
        :correct(corrected, price) => {
          correct_terms(ann, corrected.name, night_terms.replace("0.06", "0.{price}"))
          prices[Int(corrected)] = price
        }
        :move(next) => {
          move_account(ann, "acme", "2027-01", next.name)
          plan = next
        }
        :other_zone => {
          is_in_auckland = not is_in_auckland
          zone = if is_in_auckland { "Pacific/Auckland" } else { "UTC" }
          correct_account(ann, "acme", "time_zone", zone)
        }
        :crash => {
          kill()
          start([])
        }
      }

      january = ann.get("/periods/2027-01")
      expect january.int_at("awaiting_rerating") == 1 and january.int_at("outdated") == 1
      close_month(ann, "2027-01", as_rated: true, expecting: [409])
      expect totals()[0].starts_with("2027-01 acme {calls} ")
    }

    // Noon in UTC is peak time in Auckland.
    finish_rerating(ann)
    (band, cents) = if is_in_auckland { ("peak", 12) } else { ("off_peak", prices[Int(plan)]) }
    expect test_db.rows("""
      select concat_ws(' ', count(*), pieces -> 0 ->> 'band', charge_ticks)
      from rated_call group by pieces, charge_ticks
      """)
      == [[some("{calls} {band} {cents * 600_000}")]]
  })
}

test "a job saves each page as it goes, and one that's stuck doesn't hold up another month" {
  set_time_limit(5m)
  with_server(() => {
    ann = set_up()
    _ = post_calls(ann, List.filled_by(1000, n => record("{n}", "acme", noon, 60)))
    _ = post_calls(ann, [
      record("last", "acme", noon, 60),
      record("later", "acme", "2027-02-10T12:00:00Z", 60),
    ])
    correct_terms(ann, "night", half_dollar_terms)
    jam(:call("last"))
    for period in ["2027-01", "2027-02"] { ask_to_rerate(ann, period) }
    wait(5s)
    expect totals() == ["2027-01 acme 1001 500.06", "2027-02 acme 1 0.50"]
    finish_rerating(ann)
    expect totals()[0] == "2027-01 acme 1001 500.50"
  })
}
