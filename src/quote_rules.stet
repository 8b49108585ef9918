// The rules for sending and answering a quote. A quote with a creation fee is a commission, and one
// without is a license.
import error
import server/db { Tx }
import server/row
import ./access { Party }
import ./billing
import ./quotes { Permission, Quote }
import ./rights { Right }
import ./scope { Spot }

// ## What can be offered

// Sending a quote reserves nothing, so this is checked again when it's accepted. A quote that
// breaks several of these rules is refused for the first.
pub fn check_available(edit tx: Tx, party: Party, quote: Quote) {
  claim if succeeds {
    last access.rights_held(_, picture_id) returned held
      and picture_id == quote.picture_id
      and every permission in quote.permissions {
        rights.is_free_for(quote.client_id, permission.scope, permission.is_exclusive, held)
      }
      and every permission in quote.permissions {
        permission.fee == 0 or is_new_to(quote.client_id, permission, held)
      }
  }

  check_not_canceled(edit tx, party, quote)
  held = access.rights_held(edit tx, quote.picture_id)
  check_rights_are_free(quote, held)
  check_can_commission(edit tx, party, quote)
  check_not_already_held(quote, held)
}

// Whether it gives the client some place and day that they don't have, or don't have to themselves.
spec fn is_new_to(client_id: Int, permission: Permission, held: [Right]) -> Bool {
  any spot: Spot {
    permission.scope.includes(spot) and every own in held {
      if own.client_id == client_id and own.scope.includes(spot) {
        permission.is_exclusive and not own.is_exclusive
      }
    }
  }
}

fn check_not_canceled(edit tx: Tx, party: Party, quote: Quote) {
  if billing.has_canceled(edit tx, party, quote.picture_id, quote.client_id) {
    fail billing.as_error(:canceled)
  }
}

fn check_rights_are_free(quote: Quote, held: [Right]) {
  if not rights.can_grant(quote.permissions.map(each => right_of(quote.client_id, each)), held) {
    fail error.conflict("some of those rights are no longer available", code: "rights_taken")
  }
}

// A picture has one commission at a time, and that has to open its client's bill.
fn check_can_commission(edit tx: Tx, party: Party, quote: Quote) {
  if quote.creation is none { return }
  if access.is_commissioned(edit tx, quote.picture_id) {
    fail error.conflict("the picture has been commissioned already", code: "already_commissioned")
  }

  if billing.find(edit tx, party, quote.picture_id, quote.client_id) is not none {
    fail error.conflict("this client already has a bill for the picture", code: "already_billed")
  }
}

// A quote's permissions aren't compared with each other, so one that's repeated is charged again.
fn check_not_already_held(quote: Quote, held: [Right]) {
  for permission in quote.permissions {
    if permission.fee > 0 and rights.is_held(right_of(quote.client_id, permission), held) {
      fail error.conflict(
        "that charges for a permission that the client already holds",
        code: "already_held",
      )
    }
  }
}

fn right_of(client_id: Int, permission: Permission) -> Right {
  Right { client_id, scope: permission.scope, is_exclusive: permission.is_exclusive }
}

// ## A creation fee can't be skipped
// Until a client has a bill for the picture, a license that's on offer beside a commission depends
// on it. The license can't be accepted first, and doesn't stay on offer without it.

// Call this before `quote` is accepted.
pub fn check_commission_goes_first(edit tx: Tx, party: Party, quote: Quote, has_bill: Bool) {
  if quote.creation is none and not has_bill and has_commission_on_offer(edit tx, party, quote) {
    fail error.conflict("answer the quote with the creation fee first", code: "commission_first")
  }
}

// Call this once `quote` has been declined or withdrawn.
pub fn withdraw_licenses_left_alone(edit tx: Tx, party: Party, quote: Quote) {
  if quote.creation is not none
      and billing.find(edit tx, party, quote.picture_id, quote.client_id) is none
      and not has_commission_on_offer(edit tx, party, quote) {
    tx.execute("""
      update {access.quotes(party)} set status = 'withdrawn'
      where picture_id = {quote.picture_id} and client_id = {quote.client_id} and status = 'sent'
      """)
  }
}

// Whether one is on offer to this quote's client, for its picture.
fn has_commission_on_offer(edit tx: Tx, party: Party, quote: Quote) -> Bool {
  count = row.required(tx.one<Int>("""
    select count(*) from {access.quotes(party)}
    where picture_id = {quote.picture_id} and client_id = {quote.client_id}
      and status = 'sent' and creation is not null
    """))
  count > 0
}
