// The tables, and the rules that the database keeps whichever route writes.
import server/db
import server/db_rules
import server/idempotency_sql

pub type Migrations {}

// At startup the server runs any of these that it hasn't run before. To change a table, add a step
// at the end, and never edit one that has run.
pub Migrations is db.Schema {
  steps = [
    // Another app has another id, so neither starts on the other's database.
    db.app_id("acacbc74f0134218"),
    idempotency_sql.create_table,
    db.step(
      "create_client",
      """
        create table client (
          id bigserial primary key,
          name text not null,
          days_to_pay integer not null check (days_to_pay >= 0))
        """,
    ),
    db.step(
      "create_director",
      """
        create table director (
          id bigserial primary key,
          client_id bigint not null references client,
          name text not null,
          token_hash bytea unique)
        """,
    ),
    db.step(
      "create_catalog",
      """
        create table picture (id bigserial primary key, title text not null);
        create table medium (
          name text primary key,
          country_year numeric(15, 2) not null check (country_year >= 0),
          world_year numeric(15, 2) not null check (world_year >= 0))
        """,
    ),
    db.step(
      "create_quote",
      """
        create table quote (
          id bigserial primary key,
          picture_id bigint not null references picture,
          client_id bigint not null references client,
          status text not null default 'draft',
          creation jsonb);
        create index on quote (picture_id, client_id);
        create index on quote (client_id, id);
        create table permission (
          id bigserial primary key,
          quote_id bigint not null references quote on delete cascade,
          medium text not null references medium,
          territory text not null,
          starts_on date not null,
          ends_on date not null check (starts_on <= ends_on),
          is_exclusive boolean not null,
          fee numeric(15, 2) not null check (fee >= 0));
        create index on permission (quote_id)
        """,
    ),

    // A client accepts exactly what they were sent.
    db_rules.on_update("permission_is_fixed", "permission", "false"),
    db_rules.on_insert(
      "permission_joins_a_draft",
      "permission",
      "exists (select 1 from quote where id = new.quote_id and status = 'draft')",
    ),
    db_rules.on_delete(
      "permission_leaves_a_draft",
      "permission",
      "not exists (select 1 from quote where id = old.quote_id and status <> 'draft')",
    ),
    db_rules.on_update(
      "sent_quote_is_fixed",
      "quote",
      """
        old.status = 'draft'
        or old.status = 'sent' and new.status <> 'draft'
          and new.creation is not distinct from old.creation
        """,
    ),
    db.step(
      "create_bill",
      """
        create table bill (
          id bigserial primary key,
          picture_id bigint not null references picture,
          client_id bigint not null references client,
          terms jsonb,
          stage text check ((stage is null) = (terms is null)),
          canceled_on date check (canceled_on is null or terms is not null),
          refund_due numeric(18, 2) not null default 0 check (refund_due >= 0),
          refunded numeric(18, 2) not null default 0 check (refunded >= 0),
          unique (picture_id, client_id));
        create unique index one_commission on bill (picture_id)
          where terms is not null and canceled_on is null;
        create index on bill (client_id, id);
        create table line (
          bill_id bigint not null references bill,
          number integer not null,
          kind text not null,
          permission_id bigint unique references permission,
          amount numeric(15, 2) not null check (amount >= 0),
          credited numeric(15, 2) not null default 0 check (credited between 0 and amount),
          due_on date,
          is_void boolean not null default false,
          primary key (bill_id, number))
        """,
    ),

    // A territory is the countries that are listed, or else the world without them.
    db.step(
      "split_territory",
      """
        alter table permission
          add is_worldwide boolean generated always as (territory like 'world%') stored,
          add listed text[] generated always as (
            string_to_array(regexp_replace(territory, '^world( except )?', ''), ',')) stored
        """,
    ),
    db_rules.on_insert(
      "exclusive_rights",
      "line",
      """
        not exists (
          select 1
          from bill own_bill
            join permission own on own.id = new.permission_id
            join bill other_bill on other_bill.picture_id = own_bill.picture_id
            join line other_line on other_line.bill_id = other_bill.id
            join permission other on other.id = other_line.permission_id
          where own_bill.id = new.bill_id and other_bill.client_id <> own_bill.client_id
            and not other_line.is_void
            and (own.is_exclusive or other.is_exclusive) and own.medium = other.medium
            and own.starts_on <= other.ends_on and other.starts_on <= own.ends_on
            and case
              when own.is_worldwide and other.is_worldwide then true
              when own.is_worldwide then not other.listed <@ own.listed
              when other.is_worldwide then not own.listed <@ other.listed
              else own.listed && other.listed
            end)
        """,
    ),
    db.step(
      "create_payment",
      """
        alter table line
          add paid numeric(15, 2) not null default 0 check (paid between 0 and amount - credited);
        create table payment (
          id bigserial primary key,
          bill_id bigint not null,
          line integer not null,
          amount numeric(15, 2) not null check (amount > 0),
          reference text,
          status text not null default 'reported',
          reported_on date not null,
          foreign key (bill_id, line) references line (bill_id, number));
        create index on payment (bill_id, id);
        create index on payment (status, id)
        """,
    ),
    db_rules.always(
      "money_adds_up",
      "bill",
      """
        refund_due + refunded + (select coalesce(sum(paid), 0) from line where bill_id = bill.id)
        = (select coalesce(sum(amount), 0) from payment
          where bill_id = bill.id and status = 'confirmed')
        """,
    ),
    db_rules.always(
      "canceled_total",
      "bill",
      """
        canceled_on is null
        or (select sum(amount - credited) from line where bill_id = bill.id)
          = round(
            (terms ->> 'fee')::numeric * (terms -> 'canceled_percent' ->> stage)::numeric * 0.01, 2)
        """,
    ),
    db.step(
      "index_unpaid_lines",
      "create index on line (due_on, bill_id, number) where paid < amount - credited",
    ),
    db.step(
      "create_declared_use",
      """
        create table declared_use (
          id bigserial primary key,
          picture_id bigint not null references picture,
          client_id bigint not null references client,
          description text,
          medium text not null references medium,
          territory text not null,
          starts_on date not null,
          ends_on date not null check (starts_on <= ends_on),
          withdrawn_on date);
        create index on declared_use (picture_id, client_id);
        create index on declared_use (client_id, id)
        """,
    ),

    // exclusive_rights only looks at a new line, so no update may give a client a right. Builds
    // from before these rules keep them too.
    db_rules.on_update("void_line_stays_void", "line", "new.is_void or not old.is_void")
      .ignorable(),
    db_rules.on_update(
      "line_is_fixed",
      "line",
      """
        new.bill_id = old.bill_id and new.number = old.number and new.kind = old.kind
        and new.permission_id is not distinct from old.permission_id and new.amount = old.amount
        and (old.due_on is null or new.due_on = old.due_on)
        """,
    ).ignorable(),
    db_rules.on_update(
      "bill_is_fixed",
      "bill",
      """
        new.picture_id = old.picture_id and new.client_id = old.client_id
        and new.terms is not distinct from old.terms
        and (old.canceled_on is null or new.canceled_on = old.canceled_on and new.stage = old.stage)
        """,
    ).ignorable(),
    db_rules.on_insert(
      "line_is_as_quoted",
      "line",
      """
        new.kind <> 'permission' and new.permission_id is null
        or new.kind = 'permission' and exists (
          select 1
          from permission
            join quote on quote.id = permission.quote_id
            join bill on bill.id = new.bill_id
          where permission.id = new.permission_id and permission.fee = new.amount
            and quote.status = 'accepted' and bill.canceled_on is null
            and quote.picture_id = bill.picture_id and quote.client_id = bill.client_id)
        """,
    ).ignorable(),

    // This only judges the update that cancels, so bills that are canceled already stay so.
    db_rules.on_update(
      "canceled_before_use",
      "bill",
      """
        old.canceled_on is not null or new.canceled_on is null
        or not exists (
          select 1 from line join permission on permission.id = line.permission_id
          where line.bill_id = new.id and line.due_on is not null
            and permission.starts_on <= new.canceled_on)
        """,
    ),
    db.step(
      "add_to_repay",
      """
        alter table bill
          add to_repay numeric(18, 2) not null default 0 check (to_repay between 0 and refunded)
        """,
    ),
    db_rules.always(
      "money_balances",
      "bill",
      """
        refund_due + refunded - to_repay
          + (select coalesce(sum(paid), 0) from line where bill_id = bill.id)
        = (select coalesce(sum(amount), 0) from payment
          where bill_id = bill.id and status = 'confirmed')
        and (to_repay = 0
          or refund_due = 0 and not exists (select 1 from line where bill_id = bill.id and paid > 0))
        """,
    ),
    db_rules.drop("money_adds_up"),
    db.step(
      "create_transfer",
      """
        create table transfer (
          id bigserial primary key,
          client_id bigint not null references client,
          amount numeric(15, 2) not null check (amount > 0),
          reference text,
          bill_ids bigint[] not null,
          status text not null default 'reported',
          reported_on date not null,
          credit numeric(15, 2) not null default 0 check (credit >= 0),
          refunded numeric(15, 2) not null default 0 check (refunded >= 0),
          repaid numeric(15, 2) not null default 0 check (repaid >= 0));
        create index on transfer (client_id, id);
        create index on transfer (status, id)
        """,
    ),
    db.step("index_credit", "create index on transfer (client_id, id) where credit > 0"),
    db.step(
      "add_transfer_id",
      """
        alter table payment add transfer_id bigint references transfer;
        create index on payment (transfer_id, id) where transfer_id is not null
        """,
    ),
    db_rules.always(
      "transfer_adds_up",
      "transfer",
      """
        not exists (
          select 1 from payment where transfer_id = transfer.id and status <> transfer.status)
        and case status
          when 'confirmed' then amount = credit + refunded + repaid
            + (select coalesce(sum(amount), 0) from payment where transfer_id = transfer.id)
          when 'rejected' then credit + repaid = 0
          else credit + refunded + repaid = 0
            and not exists (select 1 from payment where transfer_id = transfer.id)
        end
        """,
    ),

    // A client's money never pays another's debt, and no update makes it.
    db_rules.on_insert(
      "transfer_pays_own_bills",
      "payment",
      """
        new.transfer_id is null or exists (
          select 1 from transfer join bill on bill.id = new.bill_id
          where transfer.id = new.transfer_id and transfer.client_id = bill.client_id)
        """,
    ),
    db_rules.on_update(
      "payment_is_fixed",
      "payment",
      "new.bill_id = old.bill_id and new.transfer_id is not distinct from old.transfer_id",
    ),
    db_rules.on_update("transfer_is_fixed", "transfer", "new.client_id = old.client_id"),

    // starts_on and ends_on are the dates that are held now. The quoted ones are null until a move.
    db.step(
      "add_quoted_dates",
      "alter table permission add quoted_starts_on date, add quoted_ends_on date",
    ),
    db_rules.on_update(
      "permission_only_moves",
      "permission",
      """
        new.id = old.id and new.quote_id = old.quote_id and new.medium = old.medium
        and new.territory = old.territory and new.is_exclusive = old.is_exclusive
        and new.fee = old.fee
        and new.quoted_starts_on = coalesce(old.quoted_starts_on, old.starts_on)
        and new.quoted_ends_on = coalesce(old.quoted_ends_on, old.ends_on)
        and exists (select 1 from line where permission_id = new.id and not is_void)
        """,
    ),
    db_rules.on_update(
      "moved_exclusive_rights",
      "permission",
      """
        not exists (
          select 1
          from line own_line
            join bill own_bill on own_bill.id = own_line.bill_id
            join bill other_bill on other_bill.picture_id = own_bill.picture_id
            join line other_line on other_line.bill_id = other_bill.id
            join permission other on other.id = other_line.permission_id
          where own_line.permission_id = new.id and other_bill.client_id <> own_bill.client_id
            and not other_line.is_void
            and (new.is_exclusive or other.is_exclusive) and new.medium = other.medium
            and new.starts_on <= other.ends_on and other.starts_on <= new.ends_on
            and case
              when new.is_worldwide and other.is_worldwide then true
              when new.is_worldwide then not other.listed <@ new.listed
              when other.is_worldwide then not new.listed <@ other.listed
              else new.listed && other.listed
            end)
        """,
    ),
    db_rules.drop("permission_is_fixed"),

    // A permission was in use if it had been billed and had started by the time of a move.
    db.step(
      "add_was_in_use",
      "alter table permission add was_in_use boolean not null default false",
    ),
    db_rules.on_update("use_is_never_undone", "permission", "new.was_in_use or not old.was_in_use"),
    db_rules.on_update(
      "canceled_before_any_use",
      "bill",
      """
        old.canceled_on is not null or new.canceled_on is null
        or not exists (
          select 1 from line join permission on permission.id = line.permission_id
          where line.bill_id = new.id and line.due_on is not null
            and (permission.starts_on <= new.canceled_on or permission.was_in_use))
        """,
    ),
    db_rules.drop("canceled_before_use"),

    // A unique index won't do, since repeats from before this rule stay as they are.
    db_rules.on_insert(
      "transfer_counts_once",
      "transfer",
      """
        not exists (
          select 1 from transfer other
          where other.client_id = new.client_id and other.id <> new.id
            and other.amount = new.amount and other.reference = new.reference
            and other.reference <> '' and other.status <> 'rejected')
        """,
    ),
  ]
}
