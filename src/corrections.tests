// Correcting an account's name and time zone.
import keys
import server/scenarios { TestClient }
import ./scene {
  add_user, correct_account, post_account, post_calls, post_plan, record, test_keys, with_server,
  world_terms,
}

with scenarios, Keys, keys.KeyChecks = test_keys()

// Adds the plan "day", and the account "acme" with a misspelt name and no time zone. Returns a
// member of staff.
fn set_up_day() -> TestClient {
  ann = add_user("ann", "staff")
  expect post_plan(ann, "day", world_terms).status() == 201
  expect ann.post("/accounts", `{"id":"acme","name":"Acem Inc","plan_id":"day"}`).status() == 201
  ann
}

// This is off-peak in UTC, and peak in New York.
const evening: Str = "2026-12-10T20:00:00Z"

fn post_call(ann: TestClient, id: Str, started_at: Str = evening, seconds: Int = 120) {
  expect post_calls(ann, [record(id, "acme", started_at, seconds)]).int_at("rated") == 1
}

fn close(ann: TestClient, period: Str = "2026-12") {
  expect ann.post("/periods/{period}/close", "").status() == 200
}

fn download(ann: TestClient, file: Str, period: Str = "2026-12") -> Text {
  ann.get("/periods/{period}/{file}").body.lines()[1..].join("\n")
}

// ## Names
test "a month that closes after a correction has the new name" {
  with_server(() => {
    ann = set_up_day()
    post_call(ann, "c1")
    correct_account(ann, "acme", "name", `Acme, "Inc"`)
    close(ann)
    expect download(ann, "sheet.csv").contains(`"Acme, ""Inc"""`)
    expect download(ann, "plain.csv") == `acme,"Acme, ""Inc""",1,120,0.120000,half_up,0.12`
  })
}

test "each closed month keeps the names that it closed with, until it's reopened" {
  with_server(() => {
    (ann, file) = (set_up_day(), each("sheet.csv", "plain.csv"))
    _ = post_account(ann, "bob", "day")
    post_call(ann, "c1")
    post_call(ann, "c2", "2027-01-10T20:00:00Z")
    _ = post_calls(ann, [record("c3", "bob", evening, 120)])
    figures = "1,120,0.120000,half_up,0.12"

    close(ann)
    correct_account(ann, "acme", "name", "Acme")
    close(ann, "2027-01")
    correct_account(ann, "acme", "name", "Acme Inc")
    close(ann)
    expect download(ann, file) == "acme,Acem Inc,{figures}\nbob,bob Ltd,{figures}"
    expect download(ann, file, "2027-01") == "acme,Acme,{figures}"

    expect ann.post("/periods/2026-12/reopen", "").status() == 200
    close(ann)
    expect download(ann, file) == "acme,Acme Inc,{figures}\nbob,bob Ltd,{figures}"
    expect download(ann, file, "2027-01") == "acme,Acme,{figures}"
  })
}
