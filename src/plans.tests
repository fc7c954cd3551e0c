// Adding, showing and correcting plans. What a correction does to calls that are already rated is
// in ledger/outdated.tests and ledger/rerating.tests.
import keys
import server/scenarios
import ./scene {
  add_user, correct_terms, night_terms, post_plan, set_up_world, test_keys, with_destinations,
  with_server, world, world_terms,
}

with scenarios, Keys, keys.KeyChecks = test_keys()

test "staff define a plan and correct it" {
  with_server(() => {
    ann = add_user("ann", "staff")
    expect post_plan(ann, "night", night_terms).status() == 201
    expect post_plan(ann, "night", night_terms).text_at("code") == "id_taken"
    expect ann.get("/plans/night").text_at("terms.peak_windows.0.until") == "06:00:00"

    corrected = night_terms.replace("0.12", "0.123456")
    correct_terms(ann, "night", corrected)
    expect ann.get("/plans").json_at("items.0.terms.peak_price") == "0.123456"
    correct_terms(ann, "day", corrected, expecting: [404])
    expect ann.get("/plans/day").status() == 404
  })
}

test "terms that make no sense are refused" {
  with_server(() => {
    ann = add_user("ann", "staff")
    for (good, bad) in [
      ("0.12", "-0.12"),
      ("0.12", "0.1234567"),
      ("0.12", "1000.01"),
      ("06:00", "22:00"),
      ("06:00", "25:00"),
      ("06:00", "06:00:00.500"),
      (`"increment_seconds":30`, `"increment_seconds":0`),
      (`"minimum_seconds":60`, `"minimum_seconds":-1`),
      ("half_up", "sideways"),
      (`"rounding"`, `"destination":[], "rounding"`),
    ] {
      expect post_plan(ann, "night", night_terms.replace(good, bad)).status() == 400
    }

    for id in ["", "..", "a/b"] { expect post_plan(ann, id, night_terms).status() == 400 }
    expect ann.get("/plans").int_at("items.size") == 0
  })
}

// Terms whose peak time is the first half of each of this many hours.
fn half_hour_terms(count: Size) -> Text {
  listed = List.filled_by(count, hour => {
    "\{\"from\":\"{hour.zero_pad(2)}:00\",\"until\":\"{hour.zero_pad(2)}:30\"}"
  })

  world_terms.replace(`{"from":"08:00","until":"18:00"}`, listed.join(","))
}

test "a plan has at most 12 windows" {
  with_server(() => {
    ann = set_up_world(world_terms)
    expect post_plan(ann, "other", half_hour_terms(13)).status() == 400
    correct_terms(ann, "world", half_hour_terms(13), expecting: [400])
    expect ann.get("/plans/world").int_at("terms.peak_windows.size") == 1
    expect post_plan(ann, "other", half_hour_terms(12)).status() == 201
  })
}

// ## Destinations
test "a plan shows its destinations, and what it shows can be sent back" {
  with_server(() => {
    ann = set_up_world()
    shown = ann.get("/plans/world")
    expect shown.json_at("terms.destinations.3")
      == `{"id":"free","prefixes":["112","0800"],"peak_price":0.000000,"off_peak_price":0.000000,`
        + `"connection_fee":0.000000}`
    expect shown.int_at("terms.destinations.2.minimum_seconds") == 0
    expect ann.get("/plans").json_at("items.0.terms") == shown.json_at("terms")
    expect correct_terms(ann, "world", shown.json_at("terms")).body == shown.body
    expect post_plan(ann, "night", night_terms).json_at("terms.destinations") == "[]"
  })
}

test "a correction only removes a plan's destinations if it says so" {
  with_server(() => {
    ann = set_up_world()
    before = ann.get("/plans/world").body
    for silent in [night_terms, with_destinations(night_terms, []).replace("[]", "null")] {
      correct_terms(ann, "world", silent, expecting: [400])
      expect ann.get("/plans/world").body == before
    }

    for terms in [with_destinations(night_terms, []), copy world_terms] {
      expect correct_terms(ann, "world", terms).json_at("terms.destinations") == "[]"
      expect ann.get("/plans/world").json_at("terms.destinations") == "[]"
    }
  })
}

// Terms with this many destinations, among which this many prefixes of 20 digits are shared out.
fn large_terms(count: Size, prefixes: Size) -> Text {
  with_destinations(world_terms, List.filled_by(count, n => {
    var own = List<Text>()
    for at in 0..prefixes {
      if at % count == n { own.push("+{at.zero_pad(20)}") }
    }

    "\{\"id\":\"{n.zero_pad(128)}\",\"prefixes\":{json.encode(own)},\"peak_price\":1,\"off_peak_price\":1}"
  }))
}

test "destinations that make no sense, or are too many, are refused and change nothing" {
  with_server(() => {
    ann = set_up_world()
    before = ann.get("/plans").body
    faults: List<(Text, Text)> = [
      (`"112"`, `"+44"`),
      (`"+44"`, `"+44","+44"`),
      (`"free"`, `"uk"`),
      (`"free"`, `"a/b"`),
      (`["+44"]`, "[]"),
      (`"prefixes":["+44"],`, ""),
      (`"+44"`, `""`),
      (`"+44"`, `"++"`),
      (`"+44"`, `"+44 7"`),
      (`"+44"`, `"+123456789012345678901"`),
      (`"peak_price":0.30,`, ""),
      ("0.30", "1000.01"),
      ("0.18", "-0.18"),
      (`"minimum_seconds":0`, `"minimum_seconds":86401`),
      (`"increment_seconds":1`, `"increment_seconds":0`),
      ("0.05", "-0.05"),
      ("0.05", "1000.01"),
      ("0.05", "0.0000001"),
      ("0.05", "null"),
      ("connection_fee", "fee"),
    ]
    too_large = [large_terms(501, 501), large_terms(500, 5001), large_terms(1, 5001)]
    for terms in faults.map(((good, bad)) => world.replace(good, bad)) + too_large {
      expect post_plan(ann, "other", terms).status() == 400
      correct_terms(ann, "world", terms, expecting: [400])
    }

    expect ann.get("/plans").body == before
  })
}

test "a plan can have 500 destinations and 5,000 prefixes" {
  with_server(() => {
    (ann, terms) = (set_up_world(), large_terms(500, 5000))
    expect post_plan(ann, "other", terms).status() == 201
    correct_terms(ann, "world", terms)
    for id in ["other", "world"] {
      shown = ann.get("/plans/{id}")
      expect shown.int_at("terms.destinations.size") == 500
      expect shown.text_at("terms.destinations.499.prefixes.9") == "+00000000000000004999"
    }
  })
}
