// The papers of a whole roster may not fit in a request's memory, or be read before the database
// gives up on the transaction. So the departure list and the chase list read them in batches.
import sql
import server/db { Tx }
import ./access { ChildId, User }
import ./backgrounds { Background }
import ./children { Child }

// A batch has up to this many, or else one child's.
const papers_at_once = 200

pub fn split(roster: [Child], papers: Map<ChildId, Int>) -> List<List<Child>> {
  claim result.flat_map(batch => batch) == roster

  var batches = List<List<Child>>(), batch = List<Child>(), load = 0
  for child in roster {
    own = papers.get(child.id) else 0
    if load + own > papers_at_once and not batch.is_empty() {
      batches.push(replace(edit batch, []))
      load = 0
    }

    batch.push(child)
    load += own
  }

  batches + [batch]
}

data PaperCount is sql.Row { child_id: ChildId, papers: Int }

// The most papers that `records.load` would read, for each child who has any.
pub fn count_papers(
  edit tx: Tx,
  user: User,
  background: Background,
  children: [ChildId],
) -> Map<ChildId, Int> {
  linked = background.graph.trips()
  counts = tx.all<PaperCount>("""
    select child_id, count(*) as papers from (
      select child_id from {user.slips()} where trip_id = any({linked})
      union all select child_id from {user.withdrawals()} where trip_ids && {linked}::bigint[]
      union all select child_id from {user.refusals()}
        where (trip_id || reached) && {linked}::bigint[]
    ) paper
    where child_id = any({children}) group by child_id
    """)

  Map.of(counts, count => (count.child_id, count.papers))
}
