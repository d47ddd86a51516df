// A limit on all that one guardian records. Batches don't help a departure list if it's all for one
// child, and a limit for each trip wouldn't, since trips are combined.
import error
import sql
import server/db { Tx }
import server/row
import ./access { Signer }

const max_papers = 10_000
const max_bytes = 8_000_000

data Spent is sql.Row { papers: Int, bytes: Int }

pub fn check_room(edit tx: Tx, signer: Signer) {
  spent = row.required(tx.one<Spent>("""
    select count(*) as papers, coalesce(sum(octet_length(concat(parts, others))), 0) as bytes from (
      select accepted as parts, null::jsonb as others from {signer.all_slips()}
      union all select parts, other_spellings from {signer.all_withdrawals()}
      union all select parts, other_spellings from {signer.all_refusals()}
    ) paper
    """))

  if spent.papers >= max_papers or spent.bytes >= max_bytes {
    fail error.conflict(
      "That guardian has recorded too much, and can now only withdraw everything.",
      code: "too_much_recorded",
    )
  }
}
