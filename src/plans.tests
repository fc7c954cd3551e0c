import keys
import server/scenarios
import ./scene { post_plan, add_user, night_terms, test_keys, with_server }

with scenarios, Keys, keys.KeyChecks = test_keys()

test "staff define a plan and correct it" {
  with_server(() => {
    ann = add_user("ann", "staff")
    expect post_plan(ann, "night", night_terms).status() == 201
    expect post_plan(ann, "night", night_terms).text_at("code") == "id_taken"
    expect ann.get("/plans/night").text_at("terms.peak_windows.0.until") == "06:00:00"

    corrected = night_terms.replace("0.12", "0.123456")
    expect ann.put("/plans/night/terms", corrected).status() == 200
    expect ann.get("/plans").json_at("items.0.terms.peak_price") == "0.123456"
    expect ann.put("/plans/day/terms", corrected).status() == 404
    expect ann.get("/plans/day").status() == 404
  })
}

test "terms that make no sense are refused" {
  with_server(() => {
    ann = add_user("ann", "staff")
    for (good, bad) in [
      ("0.12", "-0.12"),
      ("0.12", "0.1234567"),
      ("0.12", "1000.01"),
      ("06:00", "22:00"),
      ("06:00", "25:00"),
      ("06:00", "06:00:00.500"),
      (`"increment_seconds":30`, `"increment_seconds":0`),
      (`"minimum_seconds":60`, `"minimum_seconds":-1`),
      ("half_up", "sideways"),
    ] {
      expect post_plan(ann, "night", night_terms.replace(good, bad)).status() == 400
    }

    for id in ["", "..", "a/b"] { expect post_plan(ann, id, night_terms).status() == 400 }
    expect ann.get("/plans").int_at("items.size") == 0
  })
}
