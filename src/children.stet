// The school's children, and who their guardians are.
import error
import json { Json }
import sql { Row }
import server/db { Page, Tx }
import server/http { Created }
import server/owned
import server/row
import server/verbs { Verbs }
import ./access { AccountId, ChildId, Secretary, User }
import ./names { Name }

pub fn add_routes(edit router: http.Router<Text>) {
  router.read("GET /children", list_children)
  router.change("POST /children", add_child)
  router.change("PATCH /children/:id", edit_child)
}

pub data Child { id: ChildId, name: Name, class: Name, guardians: List<AccountId> }
pub Child is Json
pub Child is Row

pub fn seen_by(user: User) -> sql.Rows<Child> {
  """
    select id, name, class, array(
      select guardian_id from {user.guardianships()} where child_id = child.id order by guardian_id
    ) as guardians
    from {user.children()}
    """
}

pub fn find(edit tx: Tx, user: User, id: ChildId) -> Child {
  error.found(tx.find<Child>(seen_by(user), id))
}

data Filter is http.Query { class: Name? = none }

fn list_children(user: User, filter: Filter, paging: owned.Wanted<100>) -> Page<Child> {
  var rows = seen_by(user)
  if filter.class is some(class) { rows = rows.where("class = {class}") }
  db.page<Child>(rows, "id", paging.page())
}

type Guardians = List<AccountId> where it.size <= 10
data Details is Json { name: Name, class: Name, guardians: Guardians }

fn add_child(secretary: Secretary, edit tx: Tx, new: Details) -> Created<Child> {
  id = row.required(tx.execute_one<ChildId>("""
    insert into {secretary.children()} (name, class) values ({new.name}, {new.class}) returning id
    """))

  set_guardians(edit tx, secretary, id, new.guardians)
  Created(find(edit tx, secretary.user, id))
}

fn edit_child(secretary: Secretary, edit tx: Tx, id: ChildId, patch: http.Patch<Details>) -> Child {
  child = find(edit tx, secretary.user, id)
  new = patch.applied_to(Details {
    name: child.name,
    class: child.class,
    guardians: child.guardians,
  })

  tx.must_change(
    "update {secretary.children()} set name = {new.name}, class = {new.class} where id = {id}"
  )

  set_guardians(edit tx, secretary, id, new.guardians)
  find(edit tx, secretary.user, id)
}

fn set_guardians(edit tx: Tx, secretary: Secretary, id: ChildId, guardians: [AccountId]) {
  tx.execute("delete from {secretary.guardianships()} where child_id = {id}")
  added = tx.execute_and_count("""
    insert into {secretary.guardianships()} (child_id, guardian_id)
    select {id}, account.id from {secretary.accounts()} where account.id = any({guardians})
    """)

  if added != Set.of(guardians).size {
    fail error.bad_request("One of those guardians has no account.", code: "unknown_guardian")
  }
}
