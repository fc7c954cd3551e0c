// Helpers for the tests that run the real server beside an empty database, on a simulated network
// and clock.
import json
import keys { FakeKeys }
import sql
import server/db { Schema }
import server/scenarios { Reply, TestClient, as_user, becomes_true }
import server/test_db
import ./database
import ./main

// ## The server and its users
const admin_token: Str = "the admin's token for tests"

// The test database accepts any client, so its password is empty.
pub fn test_keys() -> FakeKeys {
  FakeKeys.with_keys([("DATABASE_URL", "".bytes), ("ADMIN_TOKEN", admin_token.bytes)])
}

pub fn with_server(scene: fn()) { test_db.run(main.main, database.Migrations.steps, scene) }

fn with_token(name: Str, token: Str) -> TestClient {
  as_user(name).with_header("authorization", "Bearer {token}")
}

pub fn admin() -> TestClient { with_token("admin", admin_token) }

pub fn add_user(name: Str, role: Str) -> TestClient {
  reply = admin().put("/users/{name}", json.object().text("role", role).finish())
  with_token(name, reply.text_at("token"))
}

// ## Plans and accounts
pub const night_terms: Str = """
  \{"peak_price":0.12, "off_peak_price":0.06, "peak_windows":[\{"from":"22:00","until":"06:00"}],
  "minimum_seconds":60, "increment_seconds":30, "rounding":"half_up"}
  """

pub fn post_plan(client: TestClient, id: Str, terms: Str) -> Reply {
  client.post("/plans", "\{\"id\":{json.quote(id)},\"terms\":{terms}}")
}

pub fn post_account(client: TestClient, id: Str, plan_id: Str, time_zone: Str = "UTC") -> Reply {
  account = json.object().text("id", id).text("name", "{id} Ltd").text("plan_id", plan_id)
  client.post("/accounts", account.text("time_zone", time_zone).finish())
}

// Adds the plan "night", and two accounts on it. Returns a member of staff.
pub fn set_up() -> TestClient {
  ann = add_user("ann", "staff")
  expect post_plan(ann, "night", night_terms).status() == 201
  expect post_account(ann, "acme", "night").status() == 201
  expect post_account(ann, "berlin", "night", "Europe/Berlin").status() == 201
  ann
}

// Terms that bill each second at one price.
pub fn flat_terms(price: Str) -> Text {
  """
    \{"peak_price":{price}, "off_peak_price":{price}, "peak_windows":[], "minimum_seconds":0,
    "increment_seconds":1, "rounding":"half_up"}
    """
}

// Adds the plans "flat" and "dear", and two accounts on "flat", each with a minute's call in
// December 2026. Returns a member of staff.
pub fn set_up_december() -> TestClient {
  ann = add_user("ann", "staff")
  expect post_plan(ann, "flat", flat_terms("1.20")).status() == 201
  expect post_plan(ann, "dear", flat_terms("2.40")).status() == 201
  add_december_caller(ann, "acme-1", "Acme")
  add_december_caller(ann, "bob", "Bob")
  ann
}

pub fn add_december_caller(client: TestClient, id: Str, name: Str) {
  account = json.object().text("id", id).text("name", name).text("plan_id", "flat")
  expect client.post("/accounts", account.finish()).status() == 201
  expect post_calls(client, [record(id, id, "2026-12-10T12:00:00Z", 60)]).int_at("rated") == 1
}

// Adds `destinations`, each of which is JSON, to some terms.
pub fn with_destinations(terms: Str, listed: [Text]) -> Text {
  "{terms.trim_suffix("}")},\"destinations\":[{listed.join(",")}]}"
}

pub const world_terms: Str = """
  \{"peak_price":0.12, "off_peak_price":0.06, "peak_windows":[\{"from":"08:00","until":"18:00"}],
  "minimum_seconds":60, "increment_seconds":30, "rounding":"half_up"}
  """

pub const world_destinations: List<Text> = [
  `{"id":"abroad", "prefixes":["+"], "peak_price":2.40, "off_peak_price":2.40, "increment_seconds":60}`,
  `{"id":"uk", "prefixes":["+44"], "peak_price":0.30, "off_peak_price":0.18}`,
  """
    \{"id":"uk-mobile", "prefixes":["+447"], "peak_price":0.90, "off_peak_price":0.60,
    "minimum_seconds":0, "increment_seconds":1, "connection_fee":0.05}
    """,
  `{"id":"free", "prefixes":["112","0800"], "peak_price":0, "off_peak_price":0}`,
]

pub const world: Text = with_destinations(world_terms, world_destinations)

// Adds the plan "world", and the account "acme" on it. Returns a member of staff.
pub fn set_up_world(terms: Str = world) -> TestClient {
  ann = add_user("ann", "staff")
  expect post_plan(ann, "world", terms).status() == 201
  expect post_account(ann, "acme", "world").status() == 201
  ann
}

// ## Calls
// This is off-peak under `night_terms`, in UTC and in Berlin.
pub const noon: Str = "2027-01-10T12:00:00Z"

pub fn record(id: Str, account_id: Str, started_at: Str, seconds: Int) -> Text {
  json.object()
    .text("id", id)
    .text("account_id", account_id)
    .text("started_at", started_at)
    .int("duration_seconds", seconds)
    .finish()
}

// Adds a `called_number`, which is any JSON, to a record.
pub fn with_number(plain: Str, number: Str) -> Text {
  "{plain.trim_suffix("}")},\"called_number\":{number}}"
}

// A call of acme's on 10 December 2026.
pub fn call_to(id: Str, number: Str?, seconds: Int = 70, time: Str = "12:00:00") -> Text {
  plain = record(id, "acme", "2026-12-10T{time}Z", seconds)
  with_number(plain, json.quote(number else return plain))
}

pub fn six_calls() -> List<Text> {
  [
    call_to("c1", "+442071234567"),
    call_to("c2", "+447700900123"),
    call_to("c3", "+881612345678"),
    call_to("c4", "0800123456"),
    call_to("c5", "00442071234567"),
    call_to("c6", none),
  ]
}

pub fn post_calls(client: TestClient, records: [Text]) -> Reply {
  client.post("/calls", "\{\"records\":[{records.join(",")}]}")
}

// ## What staff do next
// The `post_` helpers above leave the reply to the test. These fail it, unless the request succeeds
// or has a status that the test says it's `expecting`.
fn checked(take reply: Reply, expecting: [Int]) -> ignorable Reply {
  expect expecting.has(reply.status())
  reply
}

pub fn correct_terms(
  client: TestClient,
  plan_id: Str,
  terms: Str,
  expecting: [Int] = [200],
) -> ignorable Reply {
  checked(client.put("/plans/{plan_id}/terms", terms), expecting)
}

pub fn move_account(
  client: TestClient,
  id: Str,
  first_period: Str,
  plan_id: Str,
  expecting: [Int] = [200],
) {
  body = json.object().text("plan_id", plan_id).finish()
  checked(client.put("/accounts/{id}/plan-changes/{first_period}", body), expecting)
}

// Corrects one of an account's fields.
pub fn correct_account(client: TestClient, id: Str, field: Str, value: Str) {
  expect client.patch("/accounts/{id}", json.object().text(field, value).finish()).status() == 200
}

pub fn ask_to_rerate(client: TestClient, period: Str, expecting: [Int] = [202]) -> ignorable Reply {
  checked(client.post("/periods/{period}/rerate", ""), expecting)
}

pub fn await_rerating(client: TestClient, period: Str) {
  expect becomes_true(5m, () => client.get("/periods/{period}").text_at("status") == "open")
}

pub fn rerate_month(client: TestClient, period: Str) {
  ask_to_rerate(client, period)
  await_rerating(client, period)
}

pub fn close_month(
  client: TestClient,
  period: Str,
  as_rated: Bool = false,
  expecting: [Int] = [200],
) -> ignorable Reply {
  query = if as_rated { "?as_rated=true" } else { "" }
  checked(client.post("/periods/{period}/close{query}", ""), expecting)
}

pub fn reopen_month(client: TestClient, period: Str, expecting: [Int] = [200]) -> ignorable Reply {
  checked(client.post("/periods/{period}/reopen", ""), expecting)
}

// ## What staff see
// A period's status, amount due and count of outdated statements.
pub fn summary(period: Reply) -> Text {
  "{period.text_at("status")} {period.json_at("amount_due")} {period.int_at("outdated")}"
}

pub fn december(client: TestClient) -> Text { summary(client.get("/periods/2026-12")) }

pub fn outdated_in(client: TestClient, period: Str) -> Int {
  client.get("/periods/{period}").int_at("outdated")
}

// A call's destination, billed seconds, fee and charge.
pub fn priced(client: TestClient, id: Str) -> Text {
  call = client.get("/calls/{id}")
  ["destination", "billed_seconds", "connection_fee", "charge"]
    .map(field => call.json_at(field).replace(`"`, ""))
    .join(" ")
}

// ## Reaching into the database
// Lists each stored statement's period, account, count of calls and amount due. It first has the
// database check that every statement's totals are the sums over its calls.
pub fn totals() -> List<Text> {
  expect test_db.rows("""
    (select period, account_id, calls, billed_seconds, total_ticks from statement)
    except (select period, account_id, count(*), sum(billed_seconds), sum(charge_ticks)
      from rated_call group by 1, 2)
    """)
    .is_empty()
  test_db.rows("select period, account_id, calls, amount_due from statement order by 1, 2")
    .map(row => row.map(cell => cell else "null").join(" "))
}

// Sends a statement straight to the scene's database.
pub fn execute(statement: sql.Statement) {
  with db.Pool = db.new_pool(), db.Db = test_db.of_scene() { _ = db.execute(statement) }
}

// An account's statements, or the call that has this id.
pub type Jam = statements(Text) | call(Text)

fn Jam.key(self) -> Text {
  match self {
    :statements(account_id) => "statements/{account_id}"
    :call(id) => "call/{id}"
  }
}

// Has the database refuse to save these rows until `unjam`. A re-rating that would change them then
// keeps failing, which is how a test holds one partway.
pub fn jam(rows: Jam) {
  set_up_jams()
  execute("insert into jammed values ({rows.key()})")
}

pub fn unjam(rows: Jam) {
  set_up_jams()
  execute("delete from jammed where key = {rows.key()}")
}

fn set_up_jams() {
  if test_db.rows("select 1 from pg_tables where tablename = 'jammed'").size == 1 { return }
  execute("create table jammed (key text)")
  execute("""
    create function is_free(text) returns boolean language sql
    as 'select $1 not in (select key from jammed)'
    """)
  execute("alter table statement add constraint jam check (is_free('statements/' || account_id))")
  execute("alter table rated_call add constraint jam check (is_free('call/' || id))")
}
