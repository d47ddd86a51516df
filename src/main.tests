// Tests the whole server against a plain model of the school office. There each trip has a folder
// of papers, which goes with it when it's combined or divided.
import json
import keys
import server/scenarios { kill, start }
import ./school { Family, add_family, add_trip, draft, with_server }

with scenarios
with Keys, keys.KeyChecks = school.fake_keys()

type Kid = ann | bo

// Bits choose some of these words, of which each kind of part has two.
type Choice = u8

const words: List<Text> = [
  "2027-05-03", "2027-05-04", "Lake", "Zoo", "Bus", "Train", "Hike", "Swim",
]

fn chosen(choice: Choice, first: Int = 0, end: Int = 8) -> List<Text> {
  var found = List<Text>()
  for bit in first..end {
    if ((choice >> bit) & 1) == 1 { found.push(words[bit]) }
  }

  found
}

fn as_json(choice: Choice) -> Text {
  json.object()
    .put("dates", chosen(choice, 0, 2))
    .put("destinations", chosen(choice, 2, 4))
    .put("transportation", chosen(choice, 4, 6))
    .put("activities", chosen(choice, 6, 8))
    .finish()
}

// Adds a date and a destination, if it has none.
fn as_plan(choice: Choice) -> Choice {
  choice
    | (if (choice & 0b11) == 0 { 0b1 } else { 0 })
    | (if (choice & 0b1100) == 0 { 0b100 } else { 0 })
}

// A slip, or a note that says no to some things.
data Paper { kid: Kid, is_yes: Bool, choice: Choice, is_torn_up: Bool = false }

// `past` is the original trips that it comes from, and `folder` has positions in `Office.papers`.
data Outing { id: Int, plan: Choice, kids: Set<Kid>, past: Set<Int>, folder: Set<Int> = Set() }
data Office { families: List<Family>, outings: List<Outing>, papers: List<Paper> = [] }

type Action =
  | replan(Choice)
  | add_or_remove(Kid)
  | sign(Kid, Choice)
  | sign_the_rest(Kid)
  | withdraw(Kid, Choice)
  | withdraw_all(Kid)
  | combine(Choice?)
  | divide(Kid, Choice)
  | turn_to_the_next
  | crash

// Reads the folder from the oldest paper to the newest.
fn Office.lacks(self, outing: Outing, kid: Kid) -> Choice {
  var allowed: Choice = 0
  for at, paper in @papers {
    if paper.kid != kid or paper.is_torn_up or not outing.folder.has(at) { continue }
    allowed = if paper.is_yes { allowed | paper.choice } else { allowed & ~paper.choice }
  }

  outing.plan & ~allowed
}

fn Office.ever_accepted(self, kid: Kid) -> Choice {
  var accepted: Choice = 0
  for at in @outings[0].folder {
    if @papers[at].kid == kid and @papers[at].is_yes { accepted |= @papers[at].choice }
  }

  accepted
}

// A slip goes in the first outing's folder. A no also goes to each that has a past in common.
fn Office.file(edit self, paper: Paper) {
  past = copy @outings[0].past
  for at in 0..@outings.size {
    if at == 0 or (not paper.is_yes and @outings[at].past.has_any(past)) {
      @outings[at].folder.add(@papers.size)
    }
  }

  @papers.push(paper)
}

fn Office.ids(self, kids: Set<Kid>) -> List<Int> { kids.map(kid => @families[Int(kid)].child) }

// Does it to the first outing, both here and on the server.
fn Office.apply(edit self, action: Action) {
  first = @outings[0]
  match action {
    :replan(choice) => {
      @outings[0].plan = as_plan(choice)
      school.set_plan(first.id, as_json(as_plan(choice)))
    }
    :add_or_remove(kid) => {
      if not @outings[0].kids.add(kid) { @outings[0].kids.retain(other => other != kid) }
      school.edit_trip(first.id, json.object().put("children", @ids(@outings[0].kids)).finish())
    }
    :sign(kid, choice) => {
      status = @families[Int(kid)].sign(first.id, as_json(choice)).status()
      expect status == if choice == 0 { 400 } else if first.kids.has(kid) { 201 } else { 404 }
      if status == 201 { @file(Paper { kid, is_yes: true, choice }) }
    }
    :sign_the_rest(kid) => @apply(:sign(kid, @lacks(first, kid)))
    :withdraw(kid, wanted) => {
      choice = wanted & @ever_accepted(kid)
      if choice == 0 or not first.kids.has(kid) { return }
      expect @families[Int(kid)].withdraw(first.id, as_json(choice)).status() == 204
      @file(Paper { kid, is_yes: false, choice })
    }
    :withdraw_all(kid) => if first.kids.has(kid) {
      status = @families[Int(kid)].withdraw(first.id).status()
      expect status == if @ever_accepted(kid) == 0 { 409 } else { 204 }
      for at in first.folder {
        if @papers[at].kid == kid and @papers[at].is_yes { @papers[at].is_torn_up = true }
      }
    }
    :combine(choice) => if @outings.size > 1 {
      second = @outings.remove(1)
      plan = as_plan(choice else first.plan)
      @outings[0] = Outing {
        id: school.combine([first.id, second.id], as_json(plan)).int_at("id"),
        plan,
        kids: first.kids.union(second.kids),
        past: first.past.union(second.past),
        folder: first.folder.union(second.folder),
      }
    }
    :divide(leaver, choice) => {
      staying = Set.of(first.kids.keys().filter(kid => kid != leaver))
      (leaving, plan) = (first.kids.difference(staying), as_plan(choice))
      drafts = [draft(as_json(first.plan), @ids(staying)), draft(as_json(plan), @ids(leaving))]
      made = school.divide(first.id, drafts)
      @outings[0] = Outing { ..first, id: made.int_at("trips.0.id"), kids: staying }
      @outings.push(Outing { ..first, id: made.int_at("trips.1.id"), plan, kids: leaving })
    }
    :turn_to_the_next => {
      _ = @outings.remove(0)
      @outings.push(first)
    }
    :crash => {
      kill()
      start([])
    }
  }
}

fn Office.departure(self, outing: Outing) -> Text {
  var cleared = List<Text>(), others = List<Text>()
  for kid in Kid.all {
    if not outing.kids.has(kid) { continue }
    missing = chosen(@lacks(outing, kid)).join(" ")
    if missing.is_empty() { cleared.push(kid.name) } else { others.push("{kid} lacks {missing}") }
  }

  (cleared + others).join("; ")
}

fn agrees_after(actions: [Action]) {
  with_server(() => {
    var office = Office { families: Kid.all.map(kid => add_family(kid.name)), outings: [] }
    for plan in [Choice(0b1101_0101), 0b1001_1010] {
      kids = Set.of(Kid.all)
      id = add_trip(as_json(plan), office.ids(kids))
      office.outings.insert(0, Outing { id, plan, kids, past: Set.of([id]) })
      office.apply(:sign_the_rest(:ann))
    }

    for action in actions {
      office.apply(action)
      for outing in office.outings {
        expect school.departure(outing.id) == office.departure(outing)
      }
    }
  })
}

type Actions = List<Action> where it.size <= 30

test "every departure list agrees with the office's folders" (actions: Actions) {
  set_time_limit(5m)
  agrees_after(actions)
}
