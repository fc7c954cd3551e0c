// What was spent where, on a statement and in the month's download.
import keys
import tasks
import server/scenarios { TestClient, anonymous }
import ./scene {
  add_user, ask_to_rerate, call_to, close_month, correct_terms, post_account, post_calls, record,
  set_up_world, six_calls, test_keys, with_number, with_server, world,
}

with scenarios, Keys, keys.KeyChecks = test_keys()

const acmes_statement: Str = "/periods/2026-12/statements/acme"

// Each item of acme's statement, with commas between its fields.
fn items(client: TestClient) -> List<Text> {
  shown = client.get(acmes_statement)
  List.filled_by(Size(shown.int_at("destinations.size")), at => {
    ["destination", "calls", "billed_seconds", "total", "total_ticks"]
      .map(field => shown.json_at("destinations.{at}.{field}").replace(`"`, ""))
      .join(",")
  })
}

test "a statement has an item for each destination that its calls were rated with" {
  with_server(() => {
    ann = set_up_world()
    _ = post_calls(ann, six_calls())
    correct_terms(ann, "world", world.replace(`"uk"`, `"gb"`))
    expect items(ann) == [
      "null,2,180,0.360000,21600000",
      "abroad,1,120,4.800000,288000000",
      "free,1,90,0.000000,0",
      "uk,1,90,0.450000,27000000",
      "uk-mobile,1,70,1.100000,66000000",
    ]
    expect ann.get(acmes_statement).json_at("destinations.0")
      == `{"destination":null,"calls":2,"billed_seconds":180,"total":0.360000,"total_ticks":"21600000"}`

    _ = post_calls(ann, [call_to("later", "+44")])
    expect items(ann).size == 6 and items(ann)[3] == "gb,1,90,0.450000,27000000"
  })
}

test "a statement's items add up to it, even while calls are posted and re-rated" {
  set_time_limit(5m)
  with_server(() => {
    (ann, fay) = (set_up_world(), add_user("fay", "finance"))
    _ = post_calls(ann, six_calls()[..2])
    correct_terms(ann, "world", world.replace("+447", "+448"))
    _ = simulate(
      only: [],
      () => tasks.all(
        () => post_calls(ann, six_calls()),
        () => ask_to_rerate(ann, "2026-12"),
        () => for _ in 0..6 {
          shown = fay.get(acmes_statement)
          count = Size(shown.int_at("destinations.size"))
          for field in ["calls", "billed_seconds", "total_ticks"] {
            parts = List.filled_by(count, at => number_at(shown, "destinations.{at}.{field}"))
            expect parts.sum() == number_at(shown, field)
          }
        },
      ),
    )
  })
}

fn number_at(reply: scenarios.Reply, path: Str) -> Int {
  reply.json_at(path).replace(`"`, "").to_int() else panic("it isn't a whole number")
}

// ## The download
const download: Str = "/periods/2026-12/destinations.csv"
const header: Str = "account_id,destination,calls,billed_seconds,total,total_ticks"

test "finance downloads a closed month's items, under the names that they were rated with" {
  with_server(() => {
    (ann, fay) = (set_up_world(), add_user("fay", "finance"))
    _ = post_calls(ann, six_calls())
    early = fay.get(download)
    expect early.status() == 409 and early.text_at("code") == "period_open"

    close_month(ann, "2026-12")
    correct_terms(ann, "world", world.replace(`"uk"`, `"gb"`))
    lines: List<Text> = [
      header,
      "acme,,2,180,0.360000,21600000",
      "acme,abroad,1,120,4.800000,288000000",
      "acme,free,1,90,0.000000,0",
      "acme,uk,1,90,0.450000,27000000",
      "acme,uk-mobile,1,70,1.100000,66000000",
    ]
    sent = fay.get(download)
    expect sent.bytes() == "{lines.join("\r\n")}\r\n".bytes
    expect sent.header("content-type") == "text/csv; charset=utf-8"
    expect items(fay).map(item => "acme,{item.trim_prefix("null")}") == lines[1..]
    expect anonymous().get(download).status() == 401
  })
}

test "the download has just its own month, by account and then by id, with no marks" {
  with_server(() => {
    ann = set_up_world(world.replace(`"uk"`, `"+44"`).replace(`"free"`, `"Zero"`))
    _ = post_account(ann, "007", "world")
    _ = post_calls(ann, [
      call_to("a", "+1"),
      call_to("b", "112"),
      with_number(record("c", "007", "2026-12-10T12:00:00Z", 70), `"+44"`),
      record("d", "007", "2027-01-10T12:00:00Z", 70),
    ])
    for period in ["2026-11", "2026-12"] { close_month(ann, period) }
    expect ann.get("/periods/2026-11/destinations.csv").body.lines() == [header]
    expect ann.get(download).body.lines() == [
      header,
      "007,+44,1,90,0.450000,27000000",
      "acme,Zero,1,90,0.000000,0",
      "acme,abroad,1,120,4.800000,288000000",
    ]
  })
}
