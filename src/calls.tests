import keys
import tasks
import server/scenarios
import ./scene {
  call_to, noon, post_calls, record, set_up, set_up_world, test_keys, totals, with_number,
  with_server, world_terms,
}

with scenarios, Keys, keys.KeyChecks = test_keys()

test "each call is added to its account's period" {
  with_server(() => {
    reply = post_calls(set_up(), [
      record("a", "acme", noon, 61),
      record("b", "acme", "2027-01-31T23:30:00Z", 60),
      record("c", "berlin", "2027-01-31T23:30:00Z", 60),
      record("d", "nobody", noon, 60),
    ])

    expect reply.int_at("rated") == 3
    expect reply.json_at("refused") == `[{"index":3,"id":"d","reason":"unknown_account"}]`
    expect totals() == ["2027-01 acme 2 0.21", "2027-02 berlin 1 0.12"]
  })
}

test "an id that's already rated changes nothing, whatever else its record says" {
  with_server(() => {
    (ann, first) = (set_up(), record("a", "acme", "2027-01-10T12:00:00.123456789Z", 60))
    twice = post_calls(ann, [first, first])
    expect twice.int_at("rated") == 1 and twice.int_at("duplicates") == 1

    again = post_calls(ann, [
      first,
      record("a", "acme", noon, 600),
      record("a", "berlin", noon, 60),
      record("a", "acme", "2027-02-10T12:00:00Z", 60),
    ])

    expect again.int_at("duplicates") == 1 and again.int_at("refused.size") == 3
    expect again.text_at("refused.0.reason") == "conflict"
    expect totals() == ["2027-01 acme 1 0.06"]
  })
}

test "a start is compared as a moment, whichever offset it's written with" {
  with_server(() => {
    ann = set_up_world(world_terms)
    _ = post_calls(ann, [record("c1", "acme", "2026-11-10T12:00:00Z", 120)])
    same = post_calls(ann, [record("c1", "acme", "2026-11-10T13:00:00+01:00", 120)])
    other = post_calls(ann, [record("c1", "acme", "2026-11-10T12:00:00+01:00", 120)])
    expect same.int_at("duplicates") == 1 and other.text_at("refused.0.reason") == "conflict"
    expect ann.get("/periods/2026-11").json_at("amount_due") == "0.24"
  })
}

test "of the records that share an id in a batch, the first good one is rated" {
  with_server(() => {
    (ann, good) = (set_up(), record("a", "acme", noon, 60))
    reply = post_calls(ann, [
      record("a", "nobody", noon, 60),
      good,
      record("a", "berlin", noon, 60),
      good,
    ])
    expect reply.int_at("rated") == 1 and reply.int_at("duplicates") == 1
    expect reply.json_at("refused")
      == `[{"index":0,"id":"a","reason":"unknown_account"},{"index":2,"id":"a","reason":"conflict"}]`
    expect totals() == ["2027-01 acme 1 0.06"]
  })
}

test "a malformed record refuses its whole batch" {
  with_server(() => {
    ann = set_up()
    for bad in [
      record("b", "acme", noon, -1),
      record("b", "acme", noon, 604_801),
      record("b", "acme", "2027-01-10T12:00:00", 60),
      record("b", "acme", "9999-12-31T23:59:59Z", 60),
      record("", "acme", noon, 60),
    ] {
      expect post_calls(ann, [record("a", "acme", noon, 60), bad]).status() == 400
    }

    expect post_calls(ann, []).int_at("rated") == 0 and totals().is_empty()
  })
}

test "a batch has at most 1,000 records" {
  set_time_limit(5m)
  with_server(() => {
    ann = set_up_world(world_terms)
    records = List.filled_by(1001, n => record("{n}", "acme", "2026-10-10T12:00:00Z", 120))
    expect post_calls(ann, records).status() == 400
    expect ann.get("/periods/2026-10").int_at("calls") == 0
    expect post_calls(ann, records[..1000]).int_at("rated") == 1000
    expect ann.get("/periods/2026-10").json_at("amount_due") == "240.00"
  })
}

test "a call's number is shown as it was written, and is one of its record's details" {
  with_server(() => {
    (ann, c1, c6) = (set_up(), call_to("c1", "+442071234567"), call_to("c6", none))
    expect post_calls(ann, [c1, c6]).int_at("rated") == 2
    expect ann.get("/calls/c1").text_at("called_number") == "+442071234567"
    expect ann.get("/calls/c6").json_at("called_number") == "null"
    expect post_calls(ann, [c1, c6, with_number(c6, "null")]).int_at("duplicates") == 3

    for other in [
      call_to("c1", "+442071234568"),
      call_to("c1", "00442071234567"),
      call_to("c1", none),
      call_to("c6", "112"),
    ] {
      expect post_calls(ann, [other]).text_at("refused.0.reason") == "conflict"
    }

    expect totals() == ["2026-12 acme 2 0.18"]
  })
}

test "a number is 1 to 20 digits, with or without a plus" {
  with_server(() => {
    (ann, longest) = (set_up(), "12345678901234567890")
    for bad in ["+44 20", "+", "", "{longest}1", "+{longest}1", "++44", "44+", "-1", "٤٤", "1\n"] {
      expect post_calls(ann, [call_to("a", "112"), call_to("b", bad)]).status() == 400
    }

    for bad in ["112", "false", `["112"]`] {
      expect post_calls(ann, [with_number(call_to("a", none), bad)]).status() == 400
    }

    expect totals().is_empty()
    for at, good in ["0", "+0", longest, "+{longest}"] {
      expect post_calls(ann, [call_to("{at}", good)]).int_at("rated") == 1
    }
  })
}

test "batches that overlap and arrive at once rate each id once" {
  with_server(() => {
    ann = set_up()
    counts = tasks.map_index(4, n => {
      records = [record("both", "acme", noon, 60), record("own-{n}", "acme", noon, 60)]
      post_calls(ann, records).int_at("rated")
    })

    expect counts.sum() == 5 and totals() == ["2027-01 acme 5 0.30"]
  })
}

test "a batch is saved whole or not at all, and a retry charges nothing twice" {
  set_time_limit(5m)
  with_server(() => {
    (ann, records) = (set_up(), [record("a", "acme", noon, 60), record("b", "berlin", noon, 60)])
    whole: List<Text> = ["2027-01 acme 1 0.06", "2027-01 berlin 1 0.06"]
    _ = simulate(() => post_calls(ann, records))
    expect totals().is_empty() or totals() == whole
    expect post_calls(ann, records).int_at("refused.size") == 0 and totals() == whole
  })
}
