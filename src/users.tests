import keys
import server/scenarios { anonymous }
import ./scene {
  add_user, admin, ask_to_rerate, close_month, correct_terms, move_account, night_terms,
  post_account, post_calls, post_plan, record, reopen_month, set_up, test_keys, with_server,
}

with scenarios, Keys, keys.KeyChecks = test_keys()

test "only the admin hands out tokens, and a new token ends the last one" {
  with_server(() => {
    (ann, grant) = (add_user("ann", "staff"), `{"role":"staff"}`)
    expect anonymous().put("/users/bo", grant).status() == 401
    expect ann.put("/users/bo", grant).status() == 403
    expect admin().put("/users/ann", grant).status() == 200
    expect ann.put("/users/bo", grant).status() == 401
  })
}

test "a user who is removed can't sign in" {
  with_server(() => {
    ann = add_user("ann", "staff")
    expect admin().get("/users").json_at("items") == `[{"name":"ann","role":"staff"}]`
    expect ann.get("/users").status() == 403 and ann.delete("/users/ann").status() == 403
    expect admin().delete("/users/ann").status() == 204
    expect ann.get("/plans").status() == 401 and admin().delete("/users/ann").status() == 404
  })
}

test "finance may read everything and write nothing, and a stranger may do neither" {
  with_server(() => {
    (ann, fay) = (set_up(), add_user("fay", "finance"))
    _ = post_calls(ann, [record("a", "acme", "2027-01-10T12:00:00Z", 60)])
    close_month(ann, "2027-01")
    for (client, read_status, write_status) in [(fay, 200, 403), (anonymous(), 401, 401)] {
      for path in [
        "/plans", "/plans/night", "/accounts", "/accounts/acme", "/accounts/acme/plan-changes",
        "/calls/a", "/periods/2027-01", "/periods/2027-01/sheet.csv", "/periods/2027-01/statements",
        "/periods/2027-01/statements/acme", "/periods/2027-01/statements/acme/calls",
        "/periods/2027-01/plain.csv",
      ] {
        expect client.get(path).status() == read_status
      }

      for reply in [
        post_plan(client, "day", night_terms),
        post_account(client, "new", "night"),
        client.patch("/accounts/acme", `{"name":"Acme"}`),
        post_calls(client, []),
      ] {
        expect reply.status() == write_status
      }

      correct_terms(client, "night", night_terms, expecting: [write_status])
      move_account(client, "acme", "2027-02", "night", expecting: [write_status])
      ask_to_rerate(client, "2027-02", expecting: [write_status])
      close_month(client, "2027-02", expecting: [write_status])
      reopen_month(client, "2027-01", expecting: [write_status])
    }
  })
}
