import keys
import server/scenarios
import ./scene {
  noon, post_calls, record, set_up, set_up_world, test_keys, with_server, world_terms,
}

with scenarios, Keys, keys.KeyChecks = test_keys()

test "a call shows its pieces on the account's clock" {
  with_server(() => {
    ann = set_up()
    _ = post_calls(ann, [record("a", "berlin", "2027-01-10T20:59:20Z", 70)])
    call = ann.get("/calls/a")
    expect call.json_at("pieces")
      == `[{"band":"off_peak","seconds":40},{"band":"peak","seconds":50}]`
    expect call.int_at("duration_seconds") == 70 and call.int_at("billed_seconds") == 90
    expect call.json_at("peak_price") == "0.120000" and call.json_at("off_peak_price") == "0.060000"
    expect call.json_at("charge") == "0.140000" and call.text_at("charge_ticks") == "8400000"
    expect ann.get("/calls/b").status() == 404
  })
}

test "a start's fraction of a second is ignored in rating" {
  with_server(() => {
    ann = set_up_world(world_terms)
    _ = post_calls(ann, [record("a", "acme", "2026-09-10T17:59:59.900Z", 2)])
    call = ann.get("/calls/a")
    expect call.json_at("pieces")
      == `[{"band":"peak","seconds":1},{"band":"off_peak","seconds":59}]`
    expect call.json_at("charge") == "0.061000"
  })
}

test "a statement's total is the sum of the calls that are listed for it" {
  with_server(() => {
    ann = set_up()
    _ = post_calls(ann, [
      record("later", "acme", "2027-01-11T21:59:59Z", 60),
      record("earlier", "acme", "2027-01-10T12:00:00Z", 60),
      record("february", "acme", "2027-02-10T12:00:00Z", 60),
      record("other", "berlin", "2027-01-10T12:00:00Z", 60),
    ])

    path = "/periods/2027-01/statements/acme"
    first = ann.get("{path}/calls?limit=1")
    rest = ann.get("{path}/calls?after={first.text_at("next")}")
    expect first.text_at("items.0.charge_ticks") == "3600000"
    expect rest.text_at("items.0.charge_ticks") == "7140000" and rest.int_at("items.size") == 1

    shown = ann.get(path)
    expect shown.text_at("total_ticks") == "10740000" and shown.json_at("total") == "0.179000"
    expect shown.json_at("amount_due") == "0.18" and shown.int_at("billed_seconds") == 120
    expect ann.get("/periods/2027-01/statements").int_at("items.size") == 2
    expect ann.get("/periods/2027-02/statements/berlin").status() == 404
    expect ann.get("/periods/2027-13/statements").status() == 404
  })
}

test "a statement's calls are listed by their starts, and then by their ids" {
  with_server(() => {
    ann = set_up()
    _ = post_calls(ann, [
      record("c2", "acme", noon, 120),
      record("c1", "acme", noon, 120),
      record("c3", "acme", "2027-01-10T11:00:00Z", 120),
    ])

    path = "/periods/2027-01/statements/acme/calls?limit=2"
    first = ann.get(path)
    rest = ann.get("{path}&after={first.text_at("next")}")
    expect first.text_at("items.0.id") == "c3" and first.text_at("items.1.id") == "c1"
    expect rest.text_at("items.0.id") == "c2" and rest.int_at("items.size") == 1
  })
}
