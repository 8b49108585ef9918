// What payments and transfers have in common. Either counts only once the illustrator confirms that
// it has arrived, so that nobody can clear a use just by saying that they've paid.
import error
import json { Json }
import sql { Row }
import ./money { Amount }

pub type Kind = payment | transfer

pub type Status = reported | confirmed | rejected
pub Status is Json
pub Status is Row

pub type Part = Amount where it > 0
pub type Reference = Text where it.char_count() <= 200

pub data Refund is Json { amount: Part }

// The refusal of an answer that comes too late.
pub fn already(kind: Kind, status: Status) -> error.Error {
  error.conflict("the {kind} has been {status} already", code: "wrong_status")
}
