// Corrected spellings.
import json { Json }
import sql { Row }
import ./access { AccountId }
import ./names { Name }
import ./parts { Kind }

// A secretary's word that `from` was only a misspelling of `to`.
pub data Correction {
  kind: Kind,
  from: Name,
  to: Name,
  recorded_by: AccountId,
  recorded_at: Moment,
}

pub Correction is Json

pub Correction is Row {
  from as "from_name"
  to as "to_name"
}
