// The tables. The tests check every statement in the program against them.
import server/db

pub type Migrations {}

// At startup the server runs any of these that it hasn't run before. To change a table, add a step
// at the end, and never edit one that has run.
pub Migrations is db.Schema {
  steps = [
    db.app_id("9067df57d1273678"),
    db.step(
      "create_app_user",
      """
        create table app_user (
          name text primary key,
          role text not null,
          token_hash bytea not null unique)
        """,
    ),
    db.step(
      "create_plan",
      """
        create table plan (id text primary key, terms jsonb not null)
        """,
    ),
    db.step(
      "create_account",
      """
        create table account (
          id text primary key,
          name text not null,
          time_zone text not null,
          plan_id text not null references plan)
        """,
    ),
  ]
}
