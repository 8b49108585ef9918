// Drafts a quote for the parts of a use that nothing covers. The client sees nothing of it until
// the illustrator has looked it over and sent it.
import server/db { Tx }
import ./access { Illustrator }
import ./billing
import ./catalog
import ./quotes { NewPermission, NewQuote, Quote }
import ./scope { Scope }

// Returns none if there's nothing left that could be offered.
pub fn draft_quote(
  edit tx: Tx,
  illustrator: Illustrator,
  picture_id: Int,
  client_id: Int,
  wanted: Scope,
) -> Quote? {
  // Having some of a use already never makes the rest cost more than all of it.
  claim before quotes.add_quote(_, _, new) {
    last catalog.rates_for(_, _, medium) returned rates
      and medium == wanted.medium
      and new.permissions.sum(each => each.fee) <= rates.price(wanted)
  }

  party = illustrator.party
  if billing.has_canceled(edit tx, party, picture_id, client_id) { return none }

  // Leave out what the client has or is being offered, and what's another's alone.
  spoken_for = tx.all<Scope>("""
    select medium, territory, starts_on, ends_on
    from {access.quotes(party)} join {access.permissions(party)} on quote_id = quote.id
    where picture_id = {picture_id} and client_id = {client_id}
      and status in ('draft', 'sent', 'accepted')
    order by permission.id
    """)
  exclusives = access.rights_held(edit tx, picture_id)
    .filter(right => right.is_exclusive)
    .map(right => right.scope)
  missing = scope.gaps(wanted, spoken_for + exclusives)
  if missing.is_empty() { return none }

  fees = catalog.rates_for(edit tx, illustrator, wanted.medium).fees(wanted, missing)
  permissions = List.filled_by(missing.size, at => NewPermission {
    scope: missing[at],
    is_exclusive: false,
    fee: fees[at],
  })

  quotes.add_quote(illustrator, edit tx, NewQuote { picture_id, client_id, permissions }).value
}
