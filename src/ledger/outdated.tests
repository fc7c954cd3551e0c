// Which statements are outdated, and what that means for closing their month.
import keys
import tasks
import server/scenarios { TestClient, wait }
import ../scene {
  add_december_caller, ask_to_rerate, await_rerating, call_to, close_month, correct_terms, december,
  flat_terms, jam, move_account, outdated_in, post_calls, post_plan, record, reopen_month,
  rerate_month, set_up_december, set_up_world, summary, test_keys, unjam, with_destinations,
  with_server, world, world_destinations, world_terms,
}

with scenarios, Keys, keys.KeyChecks = test_keys()

test "a correction outdates its plan's statements until they're re-rated" {
  with_server(() => {
    ann = set_up_december()
    expect december(ann) == "open 2.40 0"
    correct_terms(ann, "flat", flat_terms("0.12"))
    _ = post_calls(ann, [record("late", "acme-1", "2026-12-10T13:00:00Z", 60)])
    expect december(ann) == "open 2.52 2"
    expect close_month(ann, "2026-12", expecting: [409]).text_at("code") == "period_outdated"
    expect december(ann) == "open 2.52 2"

    expect summary(ask_to_rerate(ann, "2026-12")) == "rerating 2.52 2"
    await_rerating(ann, "2026-12")
    expect december(ann) == "open 0.36 0"
    expect summary(close_month(ann, "2026-12")) == "closed 0.36 0"
  })
}

test "any difference in the terms counts, even if it changes no charge" {
  with_server(() => {
    (field, corrected) = each(
      (`"peak_price":1.20`, `"peak_price":1.200001`),
      (`"off_peak_price":1.20`, `"off_peak_price":1.200001`),
      ("[]", `[{"from":"22:00","until":"06:00"}]`),
      (`"minimum_seconds":0`, `"minimum_seconds":1`),
      (`"increment_seconds":1`, `"increment_seconds":2`),
      ("half_up", "half_even"),
    )
    ann = set_up_december()
    correct_terms(ann, "flat", flat_terms("1.20").replace(field, corrected))
    expect december(ann) == "open 2.40 2"
  })
}

test "the same windows in another order are different terms" {
  with_server(() => {
    (early, late) = (`{"from":"01:00","until":"02:00"}`, `{"from":"22:00","until":"23:00"}`)
    ann = set_up_world(flat_terms("1.20").replace("[]", "[{early},{late}]"))
    _ = post_calls(ann, [call_to("c6", none)])
    correct_terms(ann, "world", flat_terms("1.20").replace("[]", "[{late},{early}]"))
    expect outdated_in(ann, "2026-12") == 1
  })
}

test "only a change to an account's terms for the month outdates its statement" {
  with_server(() => {
    ann = set_up_december()
    for price in ["1.20", "1.2"] { correct_terms(ann, "flat", flat_terms(price)) }
    correct_terms(ann, "dear", flat_terms("3.00"))
    move_account(ann, "bob", "2027-01", "dear")
    expect december(ann) == "open 2.40 0"
    move_account(ann, "bob", "2026-11", "dear")
    expect december(ann) == "open 2.40 1"
    rerate_month(ann, "2026-12")
    expect december(ann) == "open 4.20 0"
  })
}

test "a move to equal terms outdates nothing, and then only the new plan's corrections count" {
  with_server(() => {
    ann = set_up_december()
    _ = post_plan(ann, "twin", flat_terms("1.20"))
    move_account(ann, "bob", "2026-12", "twin")

    // December's own move outranks the first of these, and the second comes after it.
    for period in ["2026-11", "2027-01"] { move_account(ann, "bob", period, "dear") }
    correct_terms(ann, "dear", flat_terms("3.00"))
    expect december(ann) == "open 2.40 0"

    correct_terms(ann, "flat", flat_terms("0.12"))
    expect december(ann) == "open 2.40 1"
    correct_terms(ann, "twin", flat_terms("0.12"))
    expect december(ann) == "open 2.40 2"
  })
}

test "changing the terms back mends nothing, and a later statement isn't outdated" {
  with_server(() => {
    ann = set_up_december()
    for price in ["0.12", "1.20"] { correct_terms(ann, "flat", flat_terms(price)) }
    expect december(ann) == "open 2.40 2"
    add_december_caller(ann, "new", "New")
    expect december(ann) == "open 3.60 2"
    expect ann.get("/periods/2026-12").int_at("statements") == 3
  })
}

test "moving an account back mends nothing, and nor does moving it on to equal terms" {
  with_server(() => {
    ann = set_up_december()
    _ = post_plan(ann, "twin", flat_terms("1.20"))
    for plan_id in ["dear", "flat", "twin"] {
      move_account(ann, "bob", "2026-12", plan_id)
      expect december(ann) == "open 2.40 1"
    }

    correct_terms(ann, "flat", flat_terms("0.12"))
    rerate_month(ann, "2026-12")
    for price in ["0.60", "1.20"] { correct_terms(ann, "twin", flat_terms(price)) }
    move_account(ann, "bob", "2027-01", "dear")
    expect december(ann) == "open 1.32 1"
  })
}

test "a change while a month is closed counts once it's reopened" {
  with_server(() => {
    (ann, is_undone) = (set_up_december(), each(false, true))
    expect summary(close_month(ann, "2026-12")) == "closed 2.40 0"
    correct_terms(ann, "flat", flat_terms("1.20").replace("half_up", "up"))
    if is_undone { correct_terms(ann, "flat", flat_terms("1.20")) }
    expect december(ann) == "closed 2.40 0"
    expect summary(close_month(ann, "2026-12")) == "closed 2.40 0"
    expect summary(reopen_month(ann, "2026-12")) == "open 2.40 2"
    expect close_month(ann, "2026-12", expecting: [409]).text_at("code") == "period_outdated"
  })
}

test "staff can close a month as it's rated, and it shows how it was closed" {
  with_server(() => {
    ann = set_up_december()
    correct_terms(ann, "flat", flat_terms("0.12"))
    add_december_caller(ann, "new", "New")
    refused = ann.post("/periods/2026-12/close?as_rated=false", "")
    expect refused.status() == 409 and refused.text_at("code") == "period_outdated"
    expect summary(close_month(ann, "2026-12", as_rated: true)) == "closed 2.52 2"

    correct_terms(ann, "flat", flat_terms("0.60"))
    for as_rated in [false, true] {
      expect summary(close_month(ann, "2026-12", as_rated)) == "closed 2.52 2"
    }

    expect summary(reopen_month(ann, "2026-12")) == "open 2.52 3"
  })
}

test "as_rated is true or false, and nothing else" {
  with_server(() => {
    ann = set_up_december()
    value = each("=maybe", "=", "", "=1", "=0", "=on", "=TRUE", "=true%20", "=false&as_rated=true")
    expect ann.post("/periods/2026-12/close?as_rated{value}", "").status() == 400
    expect december(ann) == "open 2.40 0"
  })
}

test "a month can't close during a re-rating, even as it's rated" {
  with_server(() => {
    ann = set_up_december()
    correct_terms(ann, "flat", flat_terms("0.12"))
    jam(:statements("bob"))
    ask_to_rerate(ann, "2026-12")
    wait(5s)
    expect december(ann) == "rerating 1.32 1"
    for as_rated in [false, true] {
      expect close_month(ann, "2026-12", as_rated, expecting: [409]).text_at("code")
        == "period_rerating"
    }

    correct_terms(ann, "flat", flat_terms("0.60"))
    unjam(:statements("bob"))
    await_rerating(ann, "2026-12")
    expect december(ann) == "open 1.20 0"
    expect summary(close_month(ann, "2026-12")) == "closed 1.20 0"
  })
}

// Gives acme a call under the plan "world", and then these terms. Returns how many are outdated.
fn outdated_by(terms: Str, is_by_move: Bool) -> Int {
  ann = set_up_world()
  _ = post_calls(ann, [call_to("c6", none)])
  if is_by_move {
    expect post_plan(ann, "other", terms).status() == 201
    move_account(ann, "acme", "2026-11", "other")
  } else {
    correct_terms(ann, "world", terms)
  }

  outdated_in(ann, "2026-12")
}

test "any difference in the destinations counts, even in their order" {
  with_server(() => {
    terms = each(
      world.replace(`"uk"`, `"gb"`),
      world.replace("0.05", "0.050001"),
      world.replace("0.18", `0.18, "minimum_seconds":60`),
      world.replace(`"112","0800"`, `"0800","112"`),
      with_destinations(world_terms, world_destinations.reversed()),
      with_destinations(world_terms, []),
    )
    expect outdated_by(terms, is_by_move: each(false, true)) == 1
  })
}

test "the same destinations outdate nothing, however they're written" {
  with_server(() => {
    terms = world.replace("0.18", `0.180, "minimum_seconds":null, "connection_fee":0`)
    expect outdated_by(terms, is_by_move: each(false, true)) == 0
  })
}

// ## Requests at the same time
fn raise_bobs_price(ann: TestClient, is_by_move: Bool) {
  if is_by_move {
    move_account(ann, "bob", "2026-12", "dear")
  } else {
    correct_terms(ann, "flat", flat_terms("2.40"))
  }
}

test "a close that races a change of terms, a batch and a re-rating never has mixed prices" {
  set_time_limit(5m)
  with_server(() => {
    (ann, is_by_move, delay) = (set_up_december(), each(false, true), each(0ms, 5s))
    (closing, _, _) = simulate(only: [], () => {
      tasks.all(
        () => {
          wait(delay)
          close_month(ann, "2026-12", expecting: [200, 409])
        },
        () => {
          raise_bobs_price(ann, is_by_move)
          _ = post_calls(ann, [record("late", "bob", "2026-12-10T13:00:00Z", 60)])
        },
        () => ask_to_rerate(ann, "2026-12", expecting: [202, 409]),
      )
    })

    if closing.status() != 200 {
      expect closing.text_at("code") is "period_outdated" | "period_rerating"
      await_rerating(ann, "2026-12")
      rerate_month(ann, "2026-12")
      expect summary(close_month(ann, "2026-12"))
        == if is_by_move { "closed 6.00 0" } else { "closed 7.20 0" }
      return
    }

    // It closed before the change, or else with each call that it had by then at the new price.
    (one_call, two_calls) = if is_by_move { ("3.60", "6.00") } else { ("4.80", "7.20") }
    due = closing.json_at("amount_due")
    expect if closing.int_at("calls") == 3 {
      due == two_calls
    } else {
      due == "2.40" or due == one_call
    }

    expect december(ann) == "closed {due} 0"
  })
}

test "a first call that races a change of terms is outdated just if it got the old price" {
  set_time_limit(5m)
  with_server(() => {
    (ann, is_by_move, changer) = (set_up_december(), each(false, true), each(0..2))
    _ = simulate(only: [], () => {
      tasks.map_index(2, n => {
        if n == changer { return raise_bobs_price(ann, is_by_move) }
        _ = post_calls(ann, [record("first", "bob", "2027-01-05T12:00:00Z", 60)])
      })
    })

    expect summary(ann.get("/periods/2027-01")) is "open 1.20 1" | "open 2.40 0"
  })
}
