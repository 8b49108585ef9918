// Reads the permissions on a bill, each with the line that charges for it. A cancellation leaves
// its lines there, void. Only `standing` leaves those out.
import sql
import server/db { Tx }
import ./access { Party }
import ./bill { PermissionLine }
import ./scope { Medium }

fn joined(party: Party) -> sql.Rows<PermissionLine> {
  """
    select bill_id, number, medium, territory, starts_on, ends_on, is_exclusive, was_in_use,
      kind, permission_id, amount, credited, paid, due_on, is_void
    from {access.lines(party)} join {access.permissions(party)} on permission.id = permission_id
    """
}

// Returns none if there's no such line, or if it isn't a permission's.
pub fn find(edit tx: Tx, party: Party, bill_id: Int, number: Int) -> PermissionLine? {
  tx.one<PermissionLine>(
    "select * from {joined(party)} where bill_id = {bill_id} and number = {number}"
  )
}

pub fn standing(edit tx: Tx, party: Party, bill_id: Int) -> List<PermissionLine> {
  tx.all<PermissionLine>(
    "select * from {joined(party)} where bill_id = {bill_id} and not is_void order by number"
  )
}

// Those for one medium, on the client's bill for a picture.
pub fn in_medium(
  edit tx: Tx,
  party: Party,
  picture_id: Int,
  client_id: Int,
  medium: Medium,
) -> List<PermissionLine> {
  tx.all<PermissionLine>("""
    select found.* from {access.bills(party)} join {joined(party)} found on bill_id = bill.id
    where picture_id = {picture_id} and client_id = {client_id} and medium = {medium}
    order by number
    """)
}
