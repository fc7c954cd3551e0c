// Correcting an account's name and time zone.
import json
import keys
import tasks
import server/scenarios { TestClient, anonymous }
import ./scene {
  add_user, admin, close_month, correct_account, outdated_in, post_account, post_calls, post_plan,
  record, reopen_month, rerate_month, test_keys, totals, with_server, world_terms,
}

with scenarios, Keys, keys.KeyChecks = test_keys()

// Adds the plan "day", and the account "acme" with a misspelt name and no time zone. Returns a
// member of staff.
fn set_up_day() -> TestClient {
  ann = add_user("ann", "staff")
  expect post_plan(ann, "day", world_terms).status() == 201
  expect ann.post("/accounts", `{"id":"acme","name":"Acem Inc","plan_id":"day"}`).status() == 201
  ann
}

const new_york: Str = "America/New_York"

// This is off-peak in UTC, and peak in New York.
const evening: Str = "2026-12-10T20:00:00Z"

fn post_call(ann: TestClient, id: Str, started_at: Str = evening, seconds: Int = 120) {
  expect post_calls(ann, [record(id, "acme", started_at, seconds)]).int_at("rated") == 1
}

fn download(ann: TestClient, file: Str, period: Str = "2026-12") -> Text {
  ann.get("/periods/{period}/{file}").body.lines()[1..].join("\n")
}

fn charge(ann: TestClient, id: Str) -> Text { ann.get("/calls/{id}").json_at("charge") }

// ## The route
fn acme(name: Str, time_zone: Str) -> Text {
  """
    \{"id":"acme","name":"{name}","time_zone":"{time_zone}","plan_id":"day","current_plan_id":"day"}
    """
}

test "a correction changes the fields that it gives, and returns the whole account" {
  with_server(() => {
    ann = set_up_day()
    client = if each(false, true) { admin() } else { copy ann }
    other = post_account(ann, "bob", "day")
    longest = "株".repeat(200)
    for (body, expected) in [
      (`{"name": "Acme Inc"}`, acme("Acme Inc", "UTC")),
      (`{"name": "Acme Inc"}`, acme("Acme Inc", "UTC")),
      (`{"time_zone": "America/New_York"}`, acme("Acme Inc", new_york)),
      (`{}`, acme("Acme Inc", new_york)),
      (`{"name": null}`, acme("Acme Inc", new_york)),
      (`{"time_zone": null}`, acme("Acme Inc", new_york)),
      ("\{\"name\": \"{longest}\", \"time_zone\": \"UTC\"}", acme(longest, "UTC")),
    ] {
      reply = client.patch("/accounts/acme", body)
      expect reply.status() == 200 and reply.body == expected
      expect ann.get("/accounts/acme").body == expected
      expect ann.get("/accounts").json_at("items") == "[{expected},{other.body}]"
    }
  })
}

test "a correction that's refused changes neither field" {
  with_server(() => {
    (ann, fay) = (set_up_day(), add_user("fay", "finance"))
    for body in [
      `{"name": "Acme Inc", "time_zone": "Mars/Olympus"}`,
      `{"name": "Acme Inc", "time_zone": ""}`,
      `{"name": ""}`,
      json.object().text("name", "a".repeat(201)).finish(),
      `{"name": "a\u0000", "time_zone": "America/New_York"}`,
      `{"name": 1, "time_zone": "America/New_York"}`,
      `{"name": "Acme Inc", "plan_id": "day"}`,
      `{"name": "Acme Inc", "plan_id": null}`,
      `{"name": "Acme Inc", "id": "acme"}`,
    ] {
      expect ann.patch("/accounts/acme", body).status() == 400
    }

    good = `{"name": "Acme Inc", "time_zone": "America/New_York"}`
    expect fay.patch("/accounts/acme", good).status() == 403
    expect anonymous().patch("/accounts/acme", good).status() == 401
    for body in [good, `{"name": "Acme Inc"}`, `{}`] {
      expect ann.patch("/accounts/nobody", body).status() == 404
    }

    expect ann.patch("/accounts/nobody", `{"time_zone": "Mars/Olympus"}`).status() == 400
    expect ann.get("/accounts/acme").body == acme("Acem Inc", "UTC")
  })
}

// ## Time zones
test "a new zone prices new calls at once, and rated ones when they're re-rated" {
  with_server(() => {
    ann = set_up_day()
    post_call(ann, "c1")
    expect charge(ann, "c1") == "0.120000"
    correct_account(ann, "acme", "time_zone", new_york)
    expect totals() == ["2026-12 acme 1 0.12"]
    post_call(ann, "c2")
    expect charge(ann, "c1") == "0.120000" and charge(ann, "c2") == "0.240000"
    expect totals() == ["2026-12 acme 2 0.36"]

    rerate_month(ann, "2026-12")
    expect charge(ann, "c1") == "0.240000" and charge(ann, "c2") == "0.240000"
    expect totals() == ["2026-12 acme 2 0.48"]
  })
}

test "re-rating splits a call by the new zone's clock" {
  with_server(() => {
    ann = set_up_day()
    post_call(ann, "c3", "2026-12-10T22:59:20Z", 70)
    expect ann.get("/calls/c3").json_at("pieces") == `[{"band":"off_peak","seconds":90}]`
    expect charge(ann, "c3") == "0.090000"

    correct_account(ann, "acme", "time_zone", new_york)
    rerate_month(ann, "2026-12")
    expect ann.get("/calls/c3").json_at("pieces")
      == `[{"band":"peak","seconds":40},{"band":"off_peak","seconds":50}]`
    expect charge(ann, "c3") == "0.130000"
  })
}

test "a rated call stays in its month, even if it's re-rated or posted again" {
  with_server(() => {
    (ann, new_year) = (set_up_day(), "2027-01-01T02:00:00Z")
    post_call(ann, "c4", new_year)
    correct_account(ann, "acme", "time_zone", new_york)
    post_call(ann, "c5", new_year)
    expect post_calls(ann, [record("c4", "acme", new_year, 120)]).int_at("duplicates") == 1

    for period in ["2026-12", "2027-01"] { rerate_month(ann, period) }
    expect ann.get("/calls/c4").text_at("period") == "2027-01"
    expect ann.get("/calls/c5").text_at("period") == "2026-12"
    expect totals() == ["2026-12 acme 1 0.12", "2027-01 acme 1 0.12"]
  })
}

test "a new zone outdates all of the account's months, and a closed one once it's reopened" {
  with_server(() => {
    (ann, is_undone) = (set_up_day(), each(false, true))
    _ = post_account(ann, "bob", "day")
    post_call(ann, "c1")
    post_call(ann, "c2", "2027-01-10T20:00:00Z")
    _ = post_calls(ann, [record("c3", "bob", evening, 120)])
    close_month(ann, "2027-01")

    correct_account(ann, "acme", "time_zone", new_york)
    if is_undone { correct_account(ann, "acme", "time_zone", "UTC") }
    expect outdated_in(ann, "2026-12") == 1
    expect close_month(ann, "2026-12", expecting: [409]).text_at("code") == "period_outdated"
    rerate_month(ann, "2026-12")
    close_month(ann, "2026-12")

    expect outdated_in(ann, "2027-01") == 0
    expect download(ann, "plain.csv", "2027-01") == "acme,Acem Inc,1,120,0.120000,half_up,0.12"
    expect reopen_month(ann, "2027-01").int_at("outdated") == 1
  })
}

test "a zone that's sent again outdates nothing" {
  with_server(() => {
    ann = set_up_day()
    correct_account(ann, "acme", "time_zone", new_york)
    post_call(ann, "c1")
    correct_account(ann, "acme", "time_zone", new_york)
    close_month(ann, "2026-12")
  })
}

// ## Names
test "a month that closes after a correction has the new name" {
  with_server(() => {
    ann = set_up_day()
    post_call(ann, "c1")
    correct_account(ann, "acme", "name", `Acme, "Inc"`)
    close_month(ann, "2026-12")
    expect download(ann, "sheet.csv").contains(`"Acme, ""Inc"""`)
    expect download(ann, "plain.csv") == `acme,"Acme, ""Inc""",1,120,0.120000,half_up,0.12`
  })
}

test "each closed month keeps the names that it closed with, until it's reopened" {
  with_server(() => {
    (ann, file) = (set_up_day(), each("sheet.csv", "plain.csv"))
    _ = post_account(ann, "bob", "day")
    post_call(ann, "c1")
    post_call(ann, "c2", "2027-01-10T20:00:00Z")
    _ = post_calls(ann, [record("c3", "bob", evening, 120)])
    figures = "1,120,0.120000,half_up,0.12"

    close_month(ann, "2026-12")
    correct_account(ann, "acme", "name", "Acme")
    close_month(ann, "2027-01")
    correct_account(ann, "acme", "name", "Acme Inc")
    close_month(ann, "2026-12")
    expect download(ann, file) == "acme,Acem Inc,{figures}\nbob,bob Ltd,{figures}"
    expect download(ann, file, "2027-01") == "acme,Acme,{figures}"

    reopen_month(ann, "2026-12")
    close_month(ann, "2026-12")
    expect download(ann, file) == "acme,Acme Inc,{figures}\nbob,bob Ltd,{figures}"
    expect download(ann, file, "2027-01") == "acme,Acme,{figures}"
  })
}

// ## Requests at the same time
test "two corrections of different fields are both kept" {
  with_server(() => {
    ann = set_up_day()
    _ = simulate(only: [], () => {
      tasks.all(
        () => correct_account(ann, "acme", "name", "Acme Inc"),
        () => correct_account(ann, "acme", "time_zone", new_york),
      )
    })

    expect ann.get("/accounts/acme").body == acme("Acme Inc", new_york)
  })
}

test "a first call that races a new zone is outdated just if it got the old price" {
  set_time_limit(5m)
  with_server(() => {
    (ann, corrector) = (set_up_day(), each(0..2))
    _ = simulate(only: [], () => {
      tasks.map_index(2, n => {
        if n == corrector { return correct_account(ann, "acme", "time_zone", new_york) }
        post_call(ann, "c1")
      })
    })

    outdated = outdated_in(ann, "2026-12")
    expect "{charge(ann, "c1")} {outdated}" is "0.120000 1" | "0.240000 0"
  })
}

test "a close that races a correction comes wholly before it or after it" {
  set_time_limit(5m)
  with_server(() => {
    (ann, corrector) = (set_up_day(), each(0..2))
    post_call(ann, "c1")
    statuses = simulate(only: [], () => {
      tasks.map_index(2, n => {
        if n != corrector {
          return close_month(ann, "2026-12", expecting: [200, 409]).status()
        }

        ann.patch("/accounts/acme", `{"name":"Acme Inc","time_zone":"America/New_York"}`).status()
      })
    })

    expect statuses[corrector] == 200
    if statuses[1 - corrector] == 200 {
      expect download(ann, "plain.csv") == "acme,Acem Inc,1,120,0.120000,half_up,0.12"
    } else {
      expect close_month(ann, "2026-12", expecting: [409]).text_at("code") == "period_outdated"
    }
  })
}

test "a correction is saved whole or not at all, whatever fails" {
  set_time_limit(5m)
  with_server(() => {
    ann = set_up_day()
    post_call(ann, "c1")
    reply = simulate(() => {
      ann.patch("/accounts/acme", `{"name":"Acme Inc","time_zone":"America/New_York"}`)
    })

    found = (ann.get("/accounts/acme").body, outdated_in(ann, "2026-12"))
    expect found == (acme("Acme Inc", new_york), 1)
      or (found == (acme("Acem Inc", "UTC"), 0) and reply.end is not :status(200))
    expect totals() == ["2026-12 acme 1 0.12"]
  })
}
