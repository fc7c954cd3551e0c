// Looks up what some accounts' calls are rated by.
import json
import sql { Row }
import time { YearMonth }
import zone { Zone }
import server/db { Tx }
import ./ids { Id }
import ./local_time
import ./rating { Terms }
import ./statement { Record, Tariff }

data Account is Row { id: Text, time_zone: Text, terms: json.AsText<Terms> }

pub type Tariffs { accounts: Map<Text, Account>, zones: Map<Text, Zone> }

// An id that's no account's is left out.
pub fn load(edit tx: Tx, account_ids: [Id]) -> Tariffs {
  found = tx.all<Account>("""
    select account.id, time_zone, terms from account join plan on plan.id = account.plan_id
    where account.id = any({account_ids})
    """)
  zone_names = Set.of(found.map(account => copy account.time_zone)).keys()
  Tariffs {
    accounts: Map.of(found, account => (account.id, account)),
    zones: Map.of(zone_names, name => (name, local_time.zone_named(name))),
  }
}

fn Tariffs.zone_of(self, account: Account) -> read Zone {
  @zones.get(account.time_zone) else panic("each account's zone was loaded with it")
}

// Returns none if the record's account is unknown.
pub fn Tariffs.period_of(self, record: Record) -> YearMonth? {
  account = try @accounts.get(record.account_id)
  local_time.period_of(@zone_of(account), record.started_at)
}

pub fn Tariffs.tariff(self, account_id: Str) -> Tariff {
  account = @accounts.get(account_id) else panic("a statement's account was loaded")
  Tariff { terms: account.terms.value, local: @zone_of(account) }
}
