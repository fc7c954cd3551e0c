// Looks up what some accounts' calls are rated by.
import json
import sql { Row }
import time { YearMonth }
import zone { Zone }
import server/db { Tx }
import ./ids { Id }
import ./local_time { CallStart }
import ./rating { Terms }
import ./statement { Record, Tariff }

data Account is Row { id: Text, time_zone: Text, plan_id: Text, terms: json.AsText<Terms> }

data PlanChange is Row {
  account_id: Text,
  first_period: YearMonth,
  plan_id: Text,
  terms: json.AsText<Terms>,
}

pub type Tariffs {
  accounts: Map<Text, Account>,
  changes: Map<Text, List<PlanChange>>,  // by account
  zones: Map<Text, Zone>,
}

// An id that's no account's is left out.
pub fn load(edit tx: Tx, account_ids: [Id]) -> Tariffs {
  found = tx.all<Account>("""
    select account.id, time_zone, plan_id, terms from account join plan on plan.id = account.plan_id
    where account.id = any({account_ids})
    """)
  changes = tx.all<PlanChange>("""
    select account_id, first_period, plan_id, terms
    from plan_change join plan on plan.id = plan_change.plan_id
    where account_id = any({account_ids})
    """)
  zone_names = Set.of(found.map(account => copy account.time_zone)).keys()
  Tariffs {
    accounts: Map.of(found, account => (account.id, account)),
    changes: changes.group_by(change => copy change.account_id),
    zones: Map.of(zone_names, name => (name, local_time.zone_named(name))),
  }
}

fn Tariffs.zone_of(self, account: Account) -> read Zone {
  @zones.get(account.time_zone) else panic("each account's zone was loaded with it")
}

// Returns none if the record's account is unknown.
pub fn Tariffs.period_of(self, record: Record) -> YearMonth? {
  claim (result is none) == not @accounts.has(record.account_id)
  claim if result is some(period) {
    @accounts.get(record.account_id) is some(account)
      and @zones.get(account.time_zone) is some(local)
      and period == local_time.period_of(local, record.started_at)
  }

  account = try @accounts.get(record.account_id)
  local_time.period_of(@zone_of(account), record.started_at)
}

pub fn Tariffs.tariff(self, account_id: Str, period: YearMonth) -> Tariff {
  claim @accounts.get(account_id) is some(account)
    and @zones.get(account.time_zone) is some(local)
    and identical(result.local, local)
    and is_in_force(result, account, @changes.get(account_id) else [], period)

  account = @accounts.get(account_id) else panic("a statement's account was loaded")
  change = latest_change(@changes.get(account_id) else [], period)
  Tariff {
    plan_id: change?.plan_id else account.plan_id,
    terms: change?.terms.value else account.terms.value,
    local: @zone_of(account),
  }
}

// The plan that would rate the account's call, if it started then.
pub fn Tariffs.plan_at(self, account_id: Str, start: CallStart) -> Text {
  account = @accounts.get(account_id) else panic("the account was loaded")
  @tariff(account_id, local_time.period_of(@zone_of(account), start)).plan_id
}

// The plan is that of the last change to have begun by this period, whatever order they're listed
// in, or the account's first plan if none has.
spec fn is_in_force(
  tariff: Tariff,
  account: Account,
  changes: [PlanChange],
  period: YearMonth,
) -> Bool {
  if every change in changes { month_number(period) < month_number(change.first_period) } {
    return tariff.plan_id == account.plan_id and tariff.terms == account.terms.value
  }

  any change in changes {
    tariff.plan_id == change.plan_id
      and tariff.terms == change.terms.value
      and month_number(change.first_period) <= month_number(period)
      and every other in changes {
        not (month_number(change.first_period)
          < month_number(other.first_period)
          <= month_number(period))
      }
  }
}

spec fn month_number(period: YearMonth) -> Int { 12 * period.year + period.month }

fn latest_change(changes: [PlanChange], period: YearMonth) -> PlanChange? {
  changes.filter(change => change.first_period <= period).max_by(change => change.first_period)
}
