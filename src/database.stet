// The tables, and the rules that the database keeps whichever route writes.
import server/db
import server/idempotency_sql

pub type Migrations {}

// At startup the server runs any of these that it hasn't run before. To change a table, add a step
// at the end, and never edit one that has run.
pub Migrations is db.Schema {
  steps = [
    // Another app has another id, so neither starts on the other's database.
    db.app_id("acacbc74f0134218"),
    idempotency_sql.create_table,
    db.step(
      "create_client",
      """
        create table client (
          id bigserial primary key,
          name text not null,
          days_to_pay integer not null check (days_to_pay >= 0))
        """,
    ),
    db.step(
      "create_director",
      """
        create table director (
          id bigserial primary key,
          client_id bigint not null references client,
          name text not null,
          token_hash bytea unique)
        """,
    ),
    db.step(
      "create_catalog",
      """
        create table picture (id bigserial primary key, title text not null);
        create table medium (
          name text primary key,
          country_year numeric(15, 2) not null check (country_year >= 0),
          world_year numeric(15, 2) not null check (world_year >= 0))
        """,
    ),
  ]
}
