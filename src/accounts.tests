import keys
import server/scenarios { Reply, TestClient, move_clock }
import ./scene {
  add_user, flat_terms, move_account, night_terms, post_account, post_calls, post_plan, record,
  rerate_month, set_up, test_keys, totals, with_server, world_terms,
}

with scenarios, Keys, keys.KeyChecks = test_keys()

test "an account needs a new id, a known plan and a known time zone" {
  with_server(() => {
    ann = add_user("ann", "staff")
    expect post_account(ann, "acme", "night").text_at("field") == "plan_id"
    expect post_plan(ann, "night", night_terms).status() == 201
    expect post_account(ann, "acme", "night", "Mars/Olympus").text_at("field") == "time_zone"
    expect post_account(ann, "acme", "night", "Europe/Berlin").status() == 201
    expect post_account(ann, "acme", "night").text_at("code") == "id_taken"
    expect ann.get("/accounts/acme").text_at("time_zone") == "Europe/Berlin"

    expect ann.post("/accounts", `{"id":"a","name":"A","plan_id":"night"}`).status() == 201
    expect ann.get("/accounts").text_at("items.0.time_zone") == "UTC"
    expect ann.get("/accounts/b").status() == 404
  })
}

test "a change of plan applies from its period on, to new calls and to re-rating" {
  with_server(() => {
    ann = set_up()
    _ = post_plan(ann, "dear", night_terms.replace("0.06", "0.50"))
    _ = post_calls(ann, [record("early", "acme", "2027-01-10T12:00:00Z", 60)])
    for (period, plan) in [("2027-03", "dear"), ("2027-03", "night"), ("2027-01", "dear")] {
      move_account(ann, "acme", period, plan)
    }

    months = ["2026-12", "2027-02", "2027-03"]
    _ = post_calls(ann, months.map(month => record(month, "acme", "{month}-10T12:00:00Z", 60)))
    expect totals() == [
      "2026-12 acme 1 0.06",
      "2027-01 acme 1 0.06",
      "2027-02 acme 1 0.50",
      "2027-03 acme 1 0.06",
    ]

    for period in ["2026-12", "2027-01"] { rerate_month(ann, period) }

    expect totals()[..2] == ["2026-12 acme 1 0.06", "2027-01 acme 1 0.50"]
    expect ann.get("/accounts/acme/plan-changes").int_at("items.size") == 2
    move_account(ann, "acme", "2027-01", "x", expecting: [400])
    move_account(ann, "x", "2027-01", "dear", expecting: [404])
  })
}

// ## The current plan
// An account's first plan and its current one.
fn plans_in(reply: Reply, at: Str = "") -> Text {
  "{reply.text_at("{at}plan_id")} {reply.text_at("{at}current_plan_id")}"
}

test "an account shows its first plan and its current one, which no request may give" {
  with_server(() => {
    ann = add_user("ann", "staff")
    for id in ["p", "new", "later"] { _ = post_plan(ann, id, night_terms) }
    expect plans_in(post_account(ann, "acme", "p")) == "p p"
    move_account(ann, "acme", "2020-01", "new")
    move_account(ann, "acme", "8999-01", "later")
    expect plans_in(ann.get("/accounts/acme")) == "p new"
    expect plans_in(ann.get("/accounts"), "items.0.") == "p new"
    expect plans_in(ann.patch("/accounts/acme", `{"name":"Acme"}`)) == "p new"

    for value in [`"new"`, "null"] {
      added = "\{\"id\":\"a\",\"name\":\"A\",\"plan_id\":\"new\",\"current_plan_id\":{value}}"
      expect ann.post("/accounts", added).status() == 400
      expect ann.patch("/accounts/acme", "\{\"current_plan_id\":{value}}").status() == 400
    }
  })
}

test "each page of accounts has their own current plans" {
  with_server(() => {
    ann = add_user("ann", "staff")
    for id in ["p", "new"] { _ = post_plan(ann, id, world_terms) }
    for id in ["acme", "bob", "cat"] { _ = post_account(ann, id, "p") }
    move_account(ann, "cat", "2020-01", "new")

    first = ann.get("/accounts?limit=2")
    rest = ann.get("/accounts?limit=2&after={first.text_at("next")}")
    expect first.int_at("items.size") == 2 and rest.int_at("items.size") == 1
    expect first.text_at("items.0.id") == "acme" and plans_in(first, "items.0.") == "p p"
    expect first.text_at("items.1.id") == "bob" and plans_in(first, "items.1.") == "p p"
    expect rest.text_at("items.0.id") == "cat" and plans_in(rest, "items.0.") == "p new"
  })
}

fn moment(text: Str) -> Moment { time.parse(text) else panic("it's a time") }

test "a move begins at midnight on the account's own clock" {
  with_server(() => {
    ann = add_user("ann", "staff")
    for id in ["p", "new"] { _ = post_plan(ann, id, night_terms) }
    _ = post_account(ann, "acme", "p", "America/New_York")
    move_account(ann, "acme", "2027-02", "new")
    move_clock(moment("2027-02-01T04:59:59Z") - Clock.now())
    expect plans_in(ann.get("/accounts/acme")) == "p p"
    move_clock(1s)
    expect plans_in(ann.get("/accounts/acme")) == "p new"
    expect plans_in(ann.patch("/accounts/acme", `{"time_zone":"America/Chicago"}`)) == "p p"
  })
}

type Month = Int where 2 <= it <= 5
type Hours = Int where -15 <= it <= 15
type PlanName = a | b | c

table Place  | zone: Str {
  utc        | "UTC"
  new_york   | "America/New_York"
  kiritimati | "Pacific/Kiritimati"
}

test "the current plan is the one that rates a call starting now" (
  moves: [(Month, PlanName); 3],
  from_april: Hours,
) {
  set_time_limit(5m)
  with_server(() => {
    ann = add_user("ann", "staff")
    for plan in PlanName.all { _ = post_plan(ann, plan.name, flat_terms("{Int(plan)}")) }
    now = moment("2027-04-01T00:00:00Z") + 1h * from_april
    move_clock(now - Clock.now())
    for place in Place.all {
      _ = post_account(ann, place.name, "a", place.zone)
      for (month, plan) in moves { move_account(ann, place.name, "2027-0{month}", plan.name) }
      _ = post_calls(ann, [record(place.name, place.name, "{now}", 60)])

      shown = ann.get("/accounts/{place.name}").text_at("current_plan_id")
      plan = PlanName.from_name(shown) else panic("it's one of the plans")
      expect ann.get("/calls/{place.name}").json_at("charge") == "{Int(plan)}.000000"
    }
  })
}
