import keys
import tasks
import server/scenarios
import ./scene {
  ask_to_rerate, close_month, noon, post_calls, record, reopen_month, set_up, set_up_world,
  test_keys, totals, with_server, world_terms,
}

with scenarios, Keys, keys.KeyChecks = test_keys()

test "a closed period refuses late calls until it's reopened" {
  with_server(() => {
    (ann, early, late) = (set_up(), record("a", "acme", noon, 60), record("b", "acme", noon, 60))
    _ = post_calls(ann, [early])
    expect ann.get("/periods/2027-01").text_at("status") == "open"
    for _ in 0..2 {
      expect close_month(ann, "2027-01").text_at("status") == "closed"
    }

    reply = post_calls(ann, [early, late, record("c", "berlin", "2027-01-31T23:30:00Z", 60)])
    expect reply.int_at("duplicates") == 1 and reply.int_at("rated") == 1
    expect reply.json_at("refused") == `[{"index":1,"id":"b","reason":"period_closed"}]`
    expect totals() == ["2027-01 acme 1 0.06", "2027-02 berlin 1 0.12"]

    expect reopen_month(ann, "2027-01").text_at("status") == "open"
    expect post_calls(ann, [late]).int_at("rated") == 1
    expect ann.get("/periods/2027-01").json_at("amount_due") == "0.12"
  })
}

test "a call that only ends in a closed period is still rated" {
  with_server(() => {
    ann = set_up_world(world_terms)
    close_month(ann, "2027-01")
    expect post_calls(ann, [record("a", "acme", "2026-12-31T23:59:00Z", 120)]).int_at("rated") == 1
    expect ann.get("/periods/2026-12").json_at("amount_due") == "0.12"
    expect ann.get("/periods/2027-01").int_at("calls") == 0
  })
}

test "re-rating a period with no calls is done at once" {
  with_server(() => {
    ann = set_up_world(world_terms)
    period = ask_to_rerate(ann, "2026-01")
    expect period.text_at("status") == "open" and period.int_at("statements") == 0
    expect period.int_at("awaiting_rerating") == 0 and period.json_at("failing") == "[]"
    close_month(ann, "2026-01")
  })
}

test "a batch that races a close is either in the closed period or refused" {
  with_server(() => {
    (ann, closer) = (set_up(), each(0..4))
    counts = tasks.map_index(4, n => {
      if n == closer { return close_month(ann, "2027-01").int_at("calls") }

      post_calls(ann, [record("call-{n}", "acme", noon, 60)]).int_at("rated")
    })

    expect counts.sum() - counts[closer] == counts[closer]
    expect ann.get("/periods/2027-01").int_at("calls") == counts[closer]
  })
}
