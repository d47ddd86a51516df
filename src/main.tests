// Tests the whole server against a plain model of the school office. There each trip has a folder
// of papers, which goes with it when it's combined or divided.
import json
import keys
import server/scenarios { kill, start }
import ./school { Person, add_trip, draft, secretary, with_server }

with scenarios
with Keys, keys.KeyChecks = school.fake_keys()

type Kid = ann | bo

table Adult | role: Str {
  mom       | "guardian"
  dad       | "guardian"
  tess      | "teacher"
}

// Bits choose some of these words, of which each kind of part has two.
type Choice = u8

const words: List<Text> = [
  "2027-05-03", "2027-05-04", "Lake", "Zoo", "Bus", "Train", "Hike", "Swim",
]

fn chosen(choice: Choice, first: Int = 0, end: Int = 8) -> List<Text> {
  var found = List<Text>()
  for bit in first..end {
    if ((choice >> bit) & 1) == 1 { found.push(words[bit]) }
  }

  found
}

fn as_json(choice: Choice) -> Text {
  json.object()
    .put("dates", chosen(choice, 0, 2))
    .put("destinations", chosen(choice, 2, 4))
    .put("transportation", chosen(choice, 4, 6))
    .put("activities", chosen(choice, 6, 8))
    .finish()
}

// Adds a date and a destination, if it has none.
fn as_plan(choice: Choice) -> Choice {
  choice
    | (if (choice & 0b11) == 0 { 0b1 } else { 0 })
    | (if (choice & 0b1100) == 0 { 0b100 } else { 0 })
}

// Whose word a paper is, and about whom. If it's on paper, the secretary records it.
data Sender { kid: Kid, adult: Adult, is_on_paper: Bool = false }

// A slip, or a note that says no to some things.
data Paper { from: Sender, is_yes: Bool, choice: Choice, is_torn_up: Bool = false }

fn Paper.is_from(self, kid: Kid, adult: Adult) -> Bool { @from.kid == kid and @from.adult == adult }

// `past` is the original trips that it comes from, and `folder` has positions in `Office.papers`.
data Outing { id: Int, plan: Choice, kids: Set<Kid>, past: Set<Int>, folder: Set<Int> = Set() }

// `people` is in the order of Adult, and `kid_ids` in that of Kid.
data Office {
  people: List<Person>,
  kid_ids: List<Int>,
  links: Set<(Kid, Adult)> = Set(),
  outings: List<Outing> = [],
  papers: List<Paper> = [],
}

type Action =
  | replan(Choice)
  | add_or_remove(Kid)
  | link_or_unlink(Kid, Adult)
  | sign(Sender, Choice)
  | sign_the_rest(Sender)
  | withdraw(Sender, Choice)
  | withdraw_all(Sender)
  | combine(Choice?)
  | divide(Kid, Choice)
  | turn_to_the_next
  | crash

// ## What the office knows

// Reads one adult's papers in the folder, from the oldest to the newest.
fn Office.allowed_by(self, outing: Outing, kid: Kid, adult: Adult) -> Choice {
  var allowed: Choice = 0
  for at, paper in @papers {
    if not paper.is_from(kid, adult) or paper.is_torn_up or not outing.folder.has(at) { continue }
    allowed = if paper.is_yes { allowed | paper.choice } else { allowed & ~paper.choice }
  }

  allowed
}

fn Office.guardians(self, kid: Kid) -> List<Adult> {
  Adult.all.filter(adult => @links.has((kid, adult)))
}

fn Office.lacks(self, outing: Outing, kid: Kid) -> Choice {
  var lacking = outing.plan
  for adult in @guardians(kid) { lacking &= ~@allowed_by(outing, kid, adult) }
  lacking
}

fn Office.ever_accepted(self, from: Sender) -> Choice {
  var accepted: Choice = 0
  for at in @outings[0].folder {
    paper = @papers[at]
    if paper.is_yes and paper.is_from(from.kid, from.adult) { accepted |= paper.choice }
  }

  accepted
}

// How a paper is refused if it's in the name of someone who isn't the child's guardian. Only staff
// may learn that the child is on the trip.
fn Office.stranger_status(self, from: Sender) -> Int {
  if from.is_on_paper or from.adult == :tess { 403 } else { 404 }
}

// ## Doing things, both here and on the server

// A slip goes in the first outing's folder. A no also goes to each that has a past in common.
fn Office.file(edit self, paper: Paper) {
  past = copy @outings[0].past
  for at in 0..@outings.size {
    if at == 0 or (not paper.is_yes and @outings[at].past.has_any(past)) {
      @outings[at].folder.add(@papers.size)
    }
  }

  @papers.push(paper)
}

fn Office.ids(self, kids: Set<Kid>) -> List<Int> { kids.map(kid => @kid_ids[Int(kid)]) }

fn Office.path(self, outing: Outing, kid: Kid) -> Text {
  "/trips/{outing.id}/children/{@kid_ids[Int(kid)]}"
}

// Returns the reply's status. Another adult first tries to send the same, in this one's name.
fn Office.send(self, from: Sender, outing: Outing, kind: Str, fields: [Text]) -> Int {
  (path, person) = ("{@path(outing, from.kid)}/{kind}", @people[Int(from.adult)])
  in_their_name = "\{{(["\"guardian_id\":{person.id}"] + fields).join(",")}}"
  forger = @people[(Int(from.adult) + 1) % @people.size]
  expect 400 <= forger.client.post(path, in_their_name).status() < 500

  if from.is_on_paper { return secretary().post(path, in_their_name).status() }
  person.client.post(path, "\{{fields.join(",")}}").status()
}

fn Office.sign(edit self, from: Sender, choice: Choice) {
  outing = @outings[0]
  status = @send(from, outing, "slips", ["\"accepts\":{as_json(choice)}"])
  expect status
    == if choice == 0 {
      400
    } else if not outing.kids.has(from.kid) {
      404
    } else if not @links.has((from.kid, from.adult)) {
      @stranger_status(from)
    } else {
      201
    }

  if status == 201 { @file(Paper { from, is_yes: true, choice }) }
}

// With no `named` parts, it withdraws everything.
fn Office.withdraw(edit self, from: Sender, named: Choice?) {
  outing = @outings[0]
  if named == 0 or not outing.kids.has(from.kid) or not @links.has((from.kid, from.adult)) {
    return
  }

  fields: List<Text> = if named is some(choice) { ["\"parts\":{as_json(choice)}"] } else { [] }
  status = @send(from, outing, "withdrawals", fields)
  expect status == if @ever_accepted(from) == 0 { 409 } else { 204 }
  if named is some(choice) { return @file(Paper { from, is_yes: false, choice }) }
  for at in outing.folder {
    if @papers[at].is_yes and @papers[at].is_from(from.kid, from.adult) {
      @papers[at].is_torn_up = true
    }
  }
}

// What's done to a trip is done to the first outing.
fn Office.apply(edit self, action: Action) {
  first = @outings[0]
  match action {
    :replan(choice) => {
      @outings[0].plan = as_plan(choice)
      school.set_plan(first.id, as_json(as_plan(choice)))
    }
    :add_or_remove(kid) => {
      if not @outings[0].kids.add(kid) { @outings[0].kids.retain(other => other != kid) }
      school.edit_trip(first.id, json.object().put("children", @ids(@outings[0].kids)).finish())
    }
    :link_or_unlink(kid, adult) => {
      if not @links.add((kid, adult)) { @links.retain(other => other != (kid, adult)) }
      guardians = @guardians(kid).map(guardian => @people[Int(guardian)].id)
      school.set_guardians(@kid_ids[Int(kid)], guardians)
    }
    :sign(from, choice) => @sign(from, choice)
    :sign_the_rest(from) => @sign(from, @lacks(first, from.kid))
    :withdraw(from, wanted) => @withdraw(from, wanted & @ever_accepted(from))
    :withdraw_all(from) => @withdraw(from, none)
    :combine(choice) => if @outings.size > 1 {
      second = @outings.remove(1)
      plan = as_plan(choice else first.plan)
      @outings[0] = Outing {
        id: school.combine([first.id, second.id], as_json(plan)).int_at("id"),
        plan,
        kids: first.kids.union(second.kids),
        past: first.past.union(second.past),
        folder: first.folder.union(second.folder),
      }
    }
    :divide(leaver, choice) => {
      staying = Set.of(first.kids.keys().filter(kid => kid != leaver))
      (leaving, plan) = (first.kids.difference(staying), as_plan(choice))
      drafts = [draft(as_json(first.plan), @ids(staying)), draft(as_json(plan), @ids(leaving))]
      made = school.divide(first.id, drafts)
      @outings[0] = Outing { ..first, id: made.int_at("trips.0.id"), kids: staying }
      @outings.push(Outing { ..first, id: made.int_at("trips.1.id"), plan, kids: leaving })
    }
    :turn_to_the_next => {
      _ = @outings.remove(0)
      @outings.push(first)
    }
    :crash => {
      kill()
      start([])
    }
  }
}

// ## Comparing the two

fn Office.departure(self, outing: Outing) -> Text {
  var cleared = List<Text>(), others = List<Text>()
  for kid in Kid.all {
    if not outing.kids.has(kid) { continue }
    missing = chosen(@lacks(outing, kid)).join(" ")
    if missing.is_empty() { cleared.push(kid.name) } else { others.push("{kid} lacks {missing}") }
  }

  (cleared + others).join("; ")
}

// Each child has two guardians, and Dad is one of both. There are two trips, each with some slips.
fn open_office() -> Office {
  var office = Office {
    people: Adult.all.map(adult => school.add_person(adult.name, adult.role)),
    kid_ids: Kid.all.map(kid => school.add_child(kid.name, [])),
  }

  for plan in [Choice(0b1101_0101), 0b1001_1010] {
    kids = Set.of(Kid.all)
    id = add_trip(as_json(plan), office.ids(kids))
    office.outings.insert(0, Outing { id, plan, kids, past: Set.of([id]) })
  }

  for (kid, adult) in [(Kid.ann, Adult.mom), (:ann, :dad), (:bo, :dad), (:bo, :tess)] {
    office.apply(:link_or_unlink(kid, adult))
  }

  for adult in [Adult.dad, :tess] {
    office.apply(:sign_the_rest(Sender { kid: :ann, adult: :mom }))
    office.sign(Sender { kid: :bo, adult }, 0b1111_0011)
    office.apply(:turn_to_the_next)
  }

  office
}

fn agrees_after(actions: [Action]) {
  with_server(() => {
    var office = open_office()
    for action in actions {
      office.apply(action)
      for outing in office.outings {
        expect school.departure(outing.id) == office.departure(outing)
      }
    }
  })
}

type Actions = List<Action> where it.size <= 30

test "every departure list agrees with the office's folders" (actions: Actions) {
  set_time_limit(5m)
  agrees_after(actions)
}
