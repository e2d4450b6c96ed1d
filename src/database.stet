// The tables.
import server/db
import server/db_rules
import server/idempotency_sql

pub type Migrations {}

// At startup the server runs any of these that it hasn't run before. To change a table, add a step
// at the end, and never edit one that has run.
pub Migrations is db.Schema {
  steps = [
    db.app_id("72968138019f9d73"),
    idempotency_sql.create_table,
    db.step(
      "create_account",
      """
        create table account (
          id bigserial primary key,
          name text not null,
          role text not null,
          token_hash bytea unique);
        insert into account (name, role) values ('admin', 'coordinator')
        """,
    ),
    db.step(
      "create_food",
      """
        create table food (
          id bigserial primary key,
          name text not null unique,
          food_group text not null,
          servings numeric(7, 2) not null check (servings > 0),
          keeps_days integer check (keeps_days >= 0))
        """,
    ),
    db.step(
      "create_lot",
      """
        create table lot (
          id bigserial primary key,
          food_id bigint not null references food,
          source text not null,
          packages integer not null check (packages > 0),
          remaining integer not null check (remaining between 0 and packages),
          received_on date not null,
          use_by date,
          cost numeric(8, 2) check (cost >= 0));
        create index lot_in_stock on lot (food_id) where remaining > 0;
        create index lot_by_day on lot (received_on)
        """,
    ),
    db.step(
      "create_loss",
      """
        create table loss (
          id bigserial primary key,
          lot_id bigint not null references lot,
          packages integer not null check (packages > 0),
          day date not null);
        create index loss_by_lot on loss (lot_id)
        """,
    ),
    db.step(
      "create_opening",
      """
        create table opening (
          day date primary key,
          expected_households integer check (expected_households > 0))
        """,
    ),
    db.step(
      "create_visit",
      """
        create table visit (
          id bigserial primary key,
          day date not null references opening,
          household_size integer not null check (household_size > 0));
        create index visit_by_day on visit (day, id);
        create table taking (
          id bigserial primary key,
          visit_id bigint not null references visit,
          lot_id bigint not null references lot,
          packages integer not null check (packages > 0));
        create index taking_by_visit on taking (visit_id);
        create index taking_by_lot on taking (lot_id)
        """,
    ),
    db_rules.always(
      "every_package_is_accounted_for",
      "lot",
      """
        packages = remaining
          + (select coalesce(sum(taking.packages), 0) from taking where lot_id = lot.id)
          + (select coalesce(sum(loss.packages), 0) from loss where lot_id = lot.id)
        """,
    ),
    db.step(
      "create_pledge",
      """
        create table pledge (
          id bigserial primary key,
          food_id bigint not null references food,
          packages integer not null check (packages > 0),
          due_on date not null,
          percent_likely integer not null check (percent_likely between 1 and 100));
        create index pledge_by_day on pledge (due_on, id)
        """,
    ),
    db.step("add_price", "alter table food add column price numeric(8, 2) check (price > 0)"),
    db.step(
      "add_use_by_is_estimate",
      "alter table lot add column use_by_is_estimate boolean not null default false",
    ),
    db.step(
      "create_split",
      """
        create table split (
          food_group text primary key,
          spread integer not null check (spread between 2 and 10))
        """,
    ),
    db.step("add_set_aside_until", "alter table lot add column set_aside_until date"),
  ]
}
