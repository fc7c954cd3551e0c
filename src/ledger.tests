// Runs generated actions on the real server and on a plain list of calls, and compares them after
// each. The model is written from SPEC.md, README.md and NOTES.md. Its calls last whole minutes and
// cross no window's edge, since rating itself is proved.
import json
import keys
import server/scenarios { TestClient, kill, start }
import ./scene {
  add_user, ask_to_rerate, close_month, correct_terms, move_account, post_account, post_calls,
  post_plan, record, reopen_month, rerate_month, test_keys, totals, with_destinations, with_number,
  with_server,
}

with scenarios, Keys, keys.KeyChecks = test_keys()

// There are few of each thing, so that actions often meet.
type CallName = a | b | c | d | e | f
type Customer = acme | berlin | nobody
type PlanName = first | second
type Name = ace | apex
type Minutes = Int where 0 <= it <= 2

table Month | period: Str {
  january   | "2027-01"
  february  | "2027-02"
}

table Zone | id: Str {
  utc      | "UTC"
  berlin   | "Europe/Berlin"
}

table Start      | moment: Str            | in_utc: Month | in_berlin: Month {
  mid_january    | "2027-01-10T12:00:00Z" | :january      | :january
  end_of_january | "2027-01-31T23:30:00Z" | :january      | :february
  mid_february   | "2027-02-10T12:00:00Z" | :february     | :february
}

fn Start.month(self, zone: Zone) -> Month {
  if zone == :berlin { @in_berlin } else { @in_utc }
}

// Peak time is from midnight to 06:00, and costs double.
fn Start.is_peak(self, zone: Zone) -> Bool { self == :end_of_january and zone == :berlin }

table Number | digits: Str {
  london     | "+442"
  mobile     | "+447"
  paris      | "+331"
  unprefixed | "447"
}

// Prices and fees are in mills, which are tenths of a cent. These are in order of id.
table Place | prefixes: [Str] | mills: Int | fee: Int {
  abroad    | ["+"]           | 240        | 0
  mobile    | ["+447", "44"]  | 90         | 4
  uk        | ["+44"]         | 31         | 1
}

table Offer | mills: Int | rounding: Str | places: [Place] {
  cheap     | 13         | "up"          | []
  cheap_uk  | 13         | "up"          | [:uk]
  fair      | 27         | "down"        | [:abroad, :uk, :mobile]
  reordered | 27         | "down"        | [:mobile, :uk, :abroad]
  dear      | 501        | "up"          | [:mobile]
}

fn decimal(mills: Int) -> Text { "{mills / 1000}.{(mills % 1000).zero_pad(3)}000" }

fn Offer.terms(self) -> Text {
  own = """
    \{"peak_price":{decimal(2 * @mills)}, "off_peak_price":{decimal(@mills)},
    "peak_windows":[\{"from":"00:00","until":"06:00"}], "minimum_seconds":0,
    "increment_seconds":60, "rounding":"{@rounding}"}
    """
  with_destinations(own, @places.map(place => """
    \{"id":"{place.name}", "prefixes":["{place.prefixes.join(`","`)}"],
    "peak_price":{decimal(2 * place.mills)}, "off_peak_price":{decimal(place.mills)},
    "connection_fee":{decimal(place.fee)}}
    """))
}

// Drops digits from the end of the number until what's left is a prefix.
fn Offer.place_of(self, number: Number?) -> Place? {
  digits = (try number).digits
  for size in reverse 1..=digits.size {
    for place in @places {
      if place.prefixes.has(digits[..size]) { return place }
    }
  }

  none
}

fn Offer.charge(self, call: Call, month: Month, zone: Zone) -> Charge {
  units = if call.start.is_peak(zone) { 2 * call.minutes } else { call.minutes }
  place = @place_of(call.number)
    else return Charge { call, month, place: none, mills: @mills * units }
  fee = if call.minutes == 0 { 0 } else { place.fee }
  Charge { call, month, place, mills: place.mills * units + fee }
}

data Call { name: CallName, customer: Customer, number: Number?, start: Start, minutes: Minutes }

fn Call.record(self) -> Text {
  plain = record(@name.name, @customer.name, @start.moment, 60 * @minutes)
  with_number(plain, json.quote(@number?.digits else return plain))
}

data Charge { call: Call, month: Month, place: Place?, mills: Int }

data Model {
  offers: [Offer; 2] = [:fair, :cheap],      // by plan
  zones: [Zone; 3] = [:utc, :berlin, :utc],  // by customer, as are the names
  names: [Text; 3] = ["acme Ltd", "berlin Ltd", ""],
  moves: Map<(Customer, Month), PlanName> = Map(),
  charges: List<Charge> = [],
  roundings: Map<(Customer, Month), Text> = Map(),
  outdated: Set<(Customer, Month)> = Set(),
  closed: Map<Month, Closing> = Map(),
}

// How things stood when a month closed.
data Closing { outdated: Int, rows: List<List<Text>> }

fn Model.offer_for(self, customer: Customer, month: Month) -> Offer {
  plan =
    @moves.get((customer, month)) else @moves.get((customer, Month.january)) else PlanName.first
  @offers[Int(plan)]
}

fn Model.post(edit self, call: Call) -> Text {
  if @charges.first_where(charge => charge.call.name == call.name) is some(earlier) {
    return if earlier.call == call { "duplicate" } else { "conflict" }
  }

  if call.customer == :nobody { return "unknown_account" }
  zone = @zones[Int(call.customer)]
  month = call.start.month(zone)
  if @closed.has(month) { return "period_closed" }
  offer = @offer_for(call.customer, month)
  @charges.push(offer.charge(call, month, zone))
  _ = @roundings.get_or_insert((call.customer, month), offer.rounding)
  "rated"
}

fn Model.rerate(edit self, month: Month) {
  for at in 0..@charges.size {
    call = @charges[at].call
    if @charges[at].month != month { continue }
    offer = @offer_for(call.customer, month)
    @charges[at] = offer.charge(call, month, @zones[Int(call.customer)])
    @roundings[(call.customer, month)] = offer.rounding
    _ = @outdated.swap_remove((call.customer, month))
  }
}

// Makes a change, and outdates each statement whose terms or time zone it alters.
fn Model.change_terms(edit self, change: fn(edit Model)) {
  earlier = copy self
  change(edit self)
  for Charge { call, month, .. } in earlier.charges {
    customer = call.customer
    if @offer_for(customer, month) != earlier.offer_for(customer, month)
        or @zones[Int(customer)] != earlier.zones[Int(customer)] {
      @outdated.add((customer, month))
    }
  }
}

fn Model.count_outdated(self, month: Month) -> Int {
  @closed.get(month)?.outdated else @outdated.count(key => key.1 == month)
}

fn Model.close(edit self, month: Month) {
  if @closed.has(month) { return }
  @closed[month] = Closing { outdated: @count_outdated(month), rows: @rows(month) }
}

// A month's rows in finance's sheet.
fn Model.rows(self, month: Month) -> List<List<Text>> {
  Customer.all.filter_map(customer => {
    rounding = try @roundings.get((customer, month))
    own = @charges.filter(charge => charge.call.customer == customer and charge.month == month)
    mills = own.sum(charge => charge.mills)
    cents = if rounding == "up" { (mills + 9) / 10 } else { mills / 10 }
    row: List<Text> = [
      customer.name,
      @names[Int(customer)],
      "{own.size}",
      "{own.sum(charge => 60 * charge.call.minutes)}",
      decimal(mills),
      rounding,
      "{cents / 100}.{(cents % 100).zero_pad(2)}",
    ]
    row
  })
}

// A month's lines in destinations.csv.
fn Model.spending(self, month: Month) -> List<Text> {
  places: List<Place?> = [none] + Place.all.map(place => some(place))
  Customer.all.flat_map(customer => places.filter_map(place => {
    own = @charges.filter(
      charge => (charge.call.customer, charge.month, charge.place) == (customer, month, place)
    )
    if own.is_empty() { return none }
    (seconds, mills) =
      (own.sum(charge => 60 * charge.call.minutes), own.sum(charge => charge.mills))
    "{customer.name},{place?.name else ""},{own.size},{seconds},{decimal(mills)},{mills * 60_000}"
  }))
}

type Action =
  | post([Call; 3])
  | correct(PlanName, Offer)
  | move(Customer, Month, PlanName)
  | correct_account(Customer, Name?, Zone?)
  | rerate(Month)
  | close(Month)
  | close_as_rated(Month)
  | reopen(Month)
  | crash

fn post_to_both(ann: TestClient, edit model: Model, calls: [Call]) {
  receipt = post_calls(ann, calls.map(call => call.record()))
  var rated = 0, duplicates = 0, refused = List<Text>()
  for index, call in calls {
    match model.post(call) {
      "rated" => rated += 1
      "duplicate" => duplicates += 1
      reason =>
        refused.push("\{\"index\":{index},\"id\":\"{call.name.name}\",\"reason\":\"{reason}\"}")
    }
  }

  expect receipt.int_at("rated") == rated and receipt.int_at("duplicates") == duplicates
  expect receipt.json_at("refused") == "[{refused.join(",")}]"
}

fn act_on_both(ann: TestClient, edit model: Model, action: Action) {
  match action {
    :post(calls) => post_to_both(ann, edit model, calls)
    :correct(plan, offer) => {
      correct_terms(ann, plan.name, offer.terms())
      model.change_terms(changed => changed.offers[Int(plan)] = offer)
    }
    :move(customer, month, plan) => {
      status = if customer == :nobody { 404 } else { 200 }
      move_account(ann, customer.name, month.period, plan.name, expecting: [status])
      model.change_terms(changed => changed.moves[(customer, month)] = plan)
    }
    :correct_account(customer, name, zone) => {
      var body = json.object()
      if name is some(given) { body = body.text("name", given.name) }
      if zone is some(given) { body = body.text("time_zone", given.id) }
      reply = ann.patch("/accounts/{customer.name}", body.finish())
      expect reply.status() == if customer == :nobody { 404 } else { 200 }
      if name is some(given) { model.names[Int(customer)] = given.name }
      if zone is some(given) {
        model.change_terms(changed => changed.zones[Int(customer)] = given)
      }
    }
    :rerate(month) => {
      if model.closed.has(month) {
        ask_to_rerate(ann, month.period, expecting: [409])
      } else {
        rerate_month(ann, month.period)
        model.rerate(month)
      }
    }
    :close(month) => {
      reply = close_month(ann, month.period, expecting: [200, 409])
      if reply.status() == 200 and not model.closed.has(month) {
        // Whatever counts as outdated, nobody is invoiced at old prices.
        var rerated = copy model
        rerated.rerate(month)
        expect rerated.charges == model.charges and rerated.rows(month) == model.rows(month)
      }

      is_allowed = model.closed.has(month) or model.count_outdated(month) == 0
      expect reply.status() == if is_allowed { 200 } else { 409 }
      if is_allowed { model.close(month) }
    }
    :close_as_rated(month) => {
      close_month(ann, "{month.period}", as_rated: true)
      model.close(month)
    }
    :reopen(month) => {
      reopen_month(ann, "{month.period}")
      _ = model.closed.swap_remove(month)
    }
    :crash => {
      kill()
      start([])
    }
  }
}

fn compare(ann: TestClient, model: Model) {
  var expected = List<Text>()
  for month in Month.all {
    rows = model.rows(month)
    for row in rows { expected.push("{month.period} {row[0]} {row[2]} {row[6]}") }
    expect ann.get("/periods/{month.period}").int_at("outdated") == model.count_outdated(month)
    sheet = ann.get("/periods/{month.period}/sheet.csv")
    expect sheet.status() == if model.closed.has(month) { 200 } else { 409 }
    if model.closed.get(month) is some(closing) {
      expect sheet.body.lines()[1..].join(";") == closing.rows.map(row => row.join(",")).join(";")
      spent = ann.get("/periods/{month.period}/destinations.csv")
      expect spent.body.lines()[1..].join(";") == model.spending(month).join(";")
    }
  }

  expect totals() == expected
}

test "the server agrees with a plain list of calls" (opening: [Call; 3], actions: [Action; 16]) {
  set_time_limit(5m)
  with_server(() => {
    ann = add_user("ann", "staff")
    var model = Model {}
    for plan in PlanName.all {
      _ = post_plan(ann, plan.name, model.offers[Int(plan)].terms())
    }

    _ = post_account(ann, "acme", "first")
    _ = post_account(ann, "berlin", "first", "Europe/Berlin")

    post_to_both(ann, edit model, opening)
    for action in actions {
      act_on_both(ann, edit model, action)
      compare(ann, model)
    }

    for month in Month.all {
      act_on_both(ann, edit model, :close(month))
      act_on_both(ann, edit model, :close_as_rated(month))
    }

    compare(ann, model)
  })
}
