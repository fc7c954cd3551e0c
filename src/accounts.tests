import keys
import server/scenarios
import ./scene { add_user, night_terms, post_account, post_plan, test_keys, with_server }

with scenarios, Keys, keys.KeyChecks = test_keys()

test "an account needs a new id, a known plan and a known time zone" {
  with_server(() => {
    ann = add_user("ann", "staff")
    expect post_account(ann, "acme", "night").text_at("field") == "plan_id"
    expect post_plan(ann, "night", night_terms).status() == 201
    expect post_account(ann, "acme", "night", "Mars/Olympus").text_at("field") == "time_zone"
    expect post_account(ann, "acme", "night", "Europe/Berlin").status() == 201
    expect post_account(ann, "acme", "night").text_at("code") == "id_taken"
    expect ann.get("/accounts/acme").text_at("time_zone") == "Europe/Berlin"

    expect ann.post("/accounts", `{"id":"a","name":"A","plan_id":"night"}`).status() == 201
    expect ann.get("/accounts").text_at("items.0.time_zone") == "UTC"
    expect ann.get("/accounts/b").status() == 404
  })
}
