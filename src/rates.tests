// Calls are priced by their destinations.
import keys
import tasks
import server/scenarios
import ./scene {
  call_to, close_month, correct_terms, move_account, outdated_in, post_account, post_calls,
  post_plan, priced, record, rerate_month, set_up_world, six_calls, test_keys, totals,
  with_destinations, with_number, with_server, world, world_destinations, world_terms,
}

with scenarios, Keys, keys.KeyChecks = test_keys()

test "a call has the destination with its longest prefix, whichever is listed first" {
  with_server(() => {
    listed = each(copy world_destinations, world_destinations.reversed())
    ann = set_up_world(with_destinations(world_terms, listed))
    expect post_calls(ann, six_calls()).int_at("rated") == 6
    expect priced(ann, "c1") == "uk 90 0.000000 0.450000"
    expect priced(ann, "c2") == "uk-mobile 70 0.050000 1.100000"
    expect priced(ann, "c3") == "abroad 120 0.000000 4.800000"
    expect priced(ann, "c4") == "free 90 0.000000 0.000000"
    expect priced(ann, "c5") == "null 90 0.000000 0.180000"
    expect priced(ann, "c6") == "null 90 0.000000 0.180000"

    path = "/periods/2026-12/statements/acme"
    expect ann.get(path).int_at("billed_seconds") == 550 and totals() == ["2026-12 acme 6 6.71"]
    expect ann.get("{path}/calls").json_at("items.1") == ann.get("/calls/c2").body

    again = post_calls(ann, six_calls() + [call_to("c1", "+442071234568"), call_to("c6", "112")])
    expect again.int_at("duplicates") == 6 and again.int_at("refused.size") == 2
    expect totals() == ["2026-12 acme 6 6.71"]
  })
}

test "a call to a destination is split at the plan's windows, and pays its fee once" {
  with_server(() => {
    ann = set_up_world()
    _ = post_calls(ann, [
      call_to("mobile", "+447700900123", time: "17:59:20"),
      call_to("bare", "+44", time: "17:59:20"),
    ])
    expect priced(ann, "mobile") == "uk-mobile 70 0.050000 0.950000"
    expect priced(ann, "bare") == "uk 90 0.000000 0.350000"
    for (id, off_peak) in [("mobile", 30), ("bare", 50)] {
      expect ann.get("/calls/{id}").json_at("pieces")
        == "[\{\"band\":\"peak\",\"seconds\":40},\{\"band\":\"off_peak\",\"seconds\":{off_peak}}]"
    }

    shown = ann.get("/calls/mobile")
    expect shown.json_at("peak_price") == "0.900000"
      and shown.json_at("off_peak_price") == "0.600000"
  })
}

test "a call of no seconds pays no fee, even if it's billed a minimum" {
  with_server(() => {
    ann = set_up_world()
    _ = post_calls(ann, [call_to("mobile", "+447700900123", 0), call_to("short", "+4", 0)])
    expect priced(ann, "mobile") == "uk-mobile 0 0.000000 0.000000"
    expect priced(ann, "short") == "abroad 60 0.000000 2.400000"

    correct_terms(ann, "world", world.replace(`"minimum_seconds":0`, `"minimum_seconds":10`))
    rerate_month(ann, "2026-12")
    expect priced(ann, "mobile") == "uk-mobile 10 0.000000 0.150000"
  })
}

test "a fee isn't rounded" {
  with_server(() => {
    ann = set_up_world(world.replace(`"id":"free",`, `"id":"free", "connection_fee":0.004,`))
    _ = post_calls(ann, ["a", "b", "c"].map(id => call_to(id, "112")))
    for id in ["a", "b", "c"] { expect priced(ann, id) == "free 90 0.004000 0.004000" }
    expect ann.get("/periods/2026-12/statements/acme").json_at("total") == "0.012000"
    expect totals() == ["2026-12 acme 3 0.01"]
  })
}

test "the longest number can be a prefix" {
  with_server(() => {
    longest = "+44207123456789012345"
    ann = set_up_world(world.replace("0800", longest))
    _ = post_calls(ann, [call_to("all", longest), call_to("most", longest[..20])])
    expect priced(ann, "all").starts_with("free ") and priced(ann, "most").starts_with("uk ")
  })
}

test "each call in a batch is matched in the plan of its own account and month" {
  with_server(() => {
    ann = set_up_world()
    _ = post_plan(ann, "other", world.replace(`"uk"`, `"gb"`).replace("+447", "+448"))
    _ = post_account(ann, "bob", "other")
    move_account(ann, "acme", "2027-01", "other")
    _ = post_calls(ann, [
      call_to("own", "+447"),
      with_number(record("moved", "acme", "2027-01-10T12:00:00Z", 70), `"+447"`),
      with_number(record("bobs", "bob", "2026-12-10T12:00:00Z", 70), `"+447"`),
    ])
    expect priced(ann, "own") == "uk-mobile 70 0.050000 1.100000"
    for id in ["moved", "bobs"] { expect priced(ann, id) == "gb 90 0.000000 0.450000" }

    move_account(ann, "acme", "2026-12", "other")
    rerate_month(ann, "2026-12")
    expect priced(ann, "own") == "gb 90 0.000000 0.450000"
  })
}

test "a call keeps its destination until it's re-rated, which matches its number afresh" {
  with_server(() => {
    ann = set_up_world()
    _ = post_calls(ann, six_calls())
    others = world_destinations.filter(destination => not destination.contains("uk-mobile"))
    correct_terms(ann, "world", with_destinations(world_terms, others))
    expect priced(ann, "c2") == "uk-mobile 70 0.050000 1.100000"
      and outdated_in(ann, "2026-12") == 1
    expect close_month(ann, "2026-12", expecting: [409]).text_at("code") == "period_outdated"

    rerate_month(ann, "2026-12")
    expect priced(ann, "c2") == "uk 90 0.000000 0.450000" and totals() == ["2026-12 acme 6 6.06"]
    correct_terms(ann, "world", world_terms, expecting: [400])
    expect outdated_in(ann, "2026-12") == 0

    correct_terms(ann, "world", with_destinations(world_terms, []))
    rerate_month(ann, "2026-12")
    expect priced(ann, "c2") == "null 90 0.000000 0.180000" and totals() == ["2026-12 acme 6 1.08"]
    expect ann.get("/calls/c2").text_at("called_number") == "+447700900123"

    correct_terms(ann, "world", world)
    rerate_month(ann, "2026-12")
    expect totals() == ["2026-12 acme 6 6.71"]
  })
}

test "a minimum or an increment that a destination leaves out follows the plan's" {
  with_server(() => {
    ann = set_up_world()
    own = world_terms.replace(":60", ":130").replace(":30", ":50")
    correct_terms(ann, "world", with_destinations(own, world_destinations))
    _ = post_calls(ann, six_calls() + [call_to("uk", "+44", 131), call_to("abroad", "+1", 131)])
    billed =
      ["c1", "c2", "c3", "uk", "abroad"].map(id => ann.get("/calls/{id}").int_at("billed_seconds"))
    expect billed == [130, 70, 130, 150, 180]
  })
}

test "a batch that races a correction gets all of the old terms or all of the new" {
  set_time_limit(5m)
  with_server(() => {
    (ann, poster) = (set_up_world(world_terms), each(0..3))
    statuses = simulate(only: [], () => {
      tasks.map_index(3, n => {
        if n == poster { return post_calls(ann, six_calls()).status() }
        if n == (poster + 1) % 3 {
          return correct_terms(ann, "world", world.replace("0.12", "0.24")).status()
        }

        correct_terms(ann, "world", world_terms, expecting: [200, 400]).status()
      })
    })

    // The correction that has no destinations either came first and changed nothing, or was
    // refused.
    expect statuses[poster] == 200 and statuses[(poster + 1) % 3] == 200
    expect statuses[(poster + 2) % 3] is 200 | 400
    expect "{totals()[0]} {outdated_in(ann, "2026-12")}" is "2026-12 acme 6 1.08 1"
      | "2026-12 acme 6 7.07 0"
    rerate_month(ann, "2026-12")
    expect totals() == ["2026-12 acme 6 7.07"]
  })
}
