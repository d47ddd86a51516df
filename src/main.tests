// Tests the whole server against a plain model of the school office. There each trip has a folder
// of papers, which goes with it when it's combined or divided.
import json
import keys
import random
import server/scenarios { Reply, kill, start }
import ./school { Person, add_trip, draft, secretary, with_server }

with scenarios
with Keys, keys.KeyChecks = school.fake_keys()

type Kid = ann | bo

table Adult | role: Str {
  mom       | "guardian"
  dad       | "guardian"
  tess      | "teacher"
}

// Bits choose some of these words, of which each kind of part has two.
type Choice = u8

const words: List<Text> = [
  "2027-05-03", "2027-05-04", "Lake", "Zoo", "Bus", "Train", "Hike", "Swim",
]

fn chosen(choice: Choice, first: Int = 0, end: Int = 8) -> List<Text> {
  var found = List<Text>()
  for bit in first..end {
    if ((choice >> bit) & 1) == 1 { found.push(words[bit]) }
  }

  found
}

fn as_json(choice: Choice) -> Text {
  json.object()
    .put("dates", chosen(choice, 0, 2))
    .put("destinations", chosen(choice, 2, 4))
    .put("transportation", chosen(choice, 4, 6))
    .put("activities", chosen(choice, 6, 8))
    .finish()
}

// Adds a date and a destination, if it has none.
fn as_plan(choice: Choice) -> Choice {
  choice
    | (if (choice & 0b11) == 0 { 0b1 } else { 0 })
    | (if (choice & 0b1100) == 0 { 0b100 } else { 0 })
}

// Whose word a paper is, and about whom. If it's on paper, the secretary records it.
data Sender { kid: Kid, adult: Adult, is_on_paper: Bool = false }

type Kind = slip | withdrawal | refusal

// `trip` is the one that it was sent to, and `meant_for` is what that had become by then. A
// withdrawal of everything has no `choice`, and is stapled to the slips that it takes back. The
// office writes in a no's margin what it's `about`, its `other_spellings` and where it was `filed`.
data Paper {
  from: Sender,
  trip: Int,
  kind: Kind,
  choice: Choice,
  meant_for: Set<Int> = Set(),
  stapled_to: List<Int> = [],
  about: Choice = 0,
  other_spellings: Choice = 0,
  filed: Set<Int> = Set(),
}

// `from` and `to` each choose one word. It was made on `trip`, after this many `papers`.
// `takes_back` has positions in `Office.corrections`.
data Correction { from: Choice, to: Choice, trip: Int, papers: Int, takes_back: List<Int> = [] }

fn Paper.is_from(self, kid: Kid, adult: Adult) -> Bool { @from.kid == kid and @from.adult == adult }

// A bundle is started for each new trip, copied when that's divided, and kept apart from the others
// when it's combined. `trips` are those that it has been through, and `papers` has positions in
// `Office.papers`, oldest first. For each no to everything, `voided` has the parts of the slips
// that it took back from this bundle's outing, or from any that had been joined with it.
// `corrections` has positions in `Office.corrections`.
data Bundle {
  trips: Set<Int> = Set(),
  papers: List<Int> = [],
  voided: Map<Int, Choice> = Map(),
  corrections: List<Int> = [],
  handovers: List<Handover> = [],
}

// What a child was still refused on the `divided` trip was handed over after this many `papers`.
data Handover { kid: Kid, divided: Int, papers: Int }

fn handed_to(id: Int, bundles: [Bundle]) -> List<Bundle> {
  bundles.map(bundle => Bundle { ..bundle, trips: bundle.trips.union(Set.of([id])) })
}

// `past` has its own id and those of all that it comes from.
data Outing { id: Int, plan: Choice, kids: Set<Kid>, past: Set<Int>, bundles: List<Bundle> }

fn Outing.folder(self) -> Set<Int> { Set.of(@bundles.flat_map(bundle => bundle.papers)) }

// A half that resumes a trip only gets the bundles that have been through it.
fn Outing.half(self, id: Int, half: Half) -> Outing {
  kept = @bundles.filter(bundle => bundle.trips.has(half.resumes else @id))
  past = @past.union(Set.of([id]))
  Outing { id, plan: half.plan, kids: half.kids, past, bundles: handed_to(id, kept) }
}

fn Outing.can_resume(self, id: Int) -> Bool {
  id != @id and @bundles.any(bundle => bundle.trips.has(id))
}

data Half { plan: Choice, kids: Set<Kid>, resumes: Int? = none }

// `people` is in the order of Adult, and `kid_ids` in that of Kid.
data Office {
  people: List<Person>,
  kid_ids: List<Int>,
  links: Set<(Kid, Adult)> = Set(),
  outings: List<Outing> = [],
  replaced: List<Outing> = [],
  papers: List<Paper> = [],
  corrections: List<Correction> = [],
  handed_over: Set<Int> = Set(),  // the trips that any handover is from
}

// Where a withdrawal is sent. Replaced trips are counted back from the latest.
type Address = first | replaced(u8)

type Action =
  | replan(Choice)
  | correct(u8, Bool)  // It picks a name, and says whether that becomes the other of its kind.
  | add_or_remove(Kid)
  | link_or_unlink(Kid, Adult)
  | sign(Sender, Choice)
  | sign_the_rest(Sender)
  | withdraw(Sender, Address, Choice)
  | withdraw_unchecked(Sender, Address, Choice)  // It may name parts that were never accepted.
  | withdraw_all(Sender, Address)
  | refuse(Sender, Choice?)
  | refuse_unchecked(Sender, Choice)  // It may name parts that aren't in the plan.
  | meddle_with_replaced(u8)
  | combine(Choice?)
  | divide(Kid?, Choice)       // One child leaves, or else all are in both halves.
  | divide_resuming(u8?, u8?)  // Each counts back through the trips that this one comes from.
  | combine_and_undo(Choice)
  | turn_to_the_next
  | crash

// ## What the office knows

fn Outing.corrections(self) -> List<Int> {
  Set.of(@bundles.flat_map(bundle => bundle.corrections)).keys().sorted()
}

fn Office.corrections_for(self, outing: Outing) -> List<Correction> {
  outing.corrections().map(at => @corrections[at])
}

fn Office.is_taken_back(self, outing: Outing, correction: Int) -> Bool {
  @corrections_for(outing).any(later => later.takes_back.has(correction))
}

// A reversal only counts for the papers between it and what it took back.
fn Office.is_for(self, correction: Correction, paper: Int) -> Bool {
  first = correction.takes_back.first() else return true
  @corrections[first].papers <= paper < correction.papers
}

// Those that count for the paper at this position.
fn Office.in_force(self, outing: Outing, paper: Int) -> List<Correction> {
  outing.corrections()
    .filter(at => not @is_taken_back(outing, at) and @is_for(@corrections[at], paper))
    .map(at => @corrections[at])
}

// A paper that has an old spelling has the new one. A kind has two words, so nothing chains.
fn Office.read_for(self, outing: Outing, paper: Int, written: Choice) -> Choice {
  var found = written
  for correction in @in_force(outing, paper) {
    if (written & correction.from) != 0 { found |= correction.to }
  }

  found
}

// Adds both spellings of any word that a correction joins, on all that a trip has become.
fn Office.in_any_spelling(self, outing: Outing, paper: Int, written: Choice) -> Choice {
  var found = written
  for correction in @heirs(outing).flat_map(heir => @in_force(heir, paper)) {
    both = correction.from | correction.to
    if (written & both) != 0 { found |= both }
  }

  found
}

// A no to everything reads as a no to each part that it could have named, and to each part of the
// folder's slips that it's stapled to.
fn Office.withdrawn_by(self, outing: Outing, note: Int) -> Choice {
  var withdrawn: Choice = 0
  for bundle in outing.bundles { withdrawn |= bundle.voided.get(note) else 0 }
  withdrawn = @read_for(outing, note, withdrawn) | @named_by(outing, note)
  for at in @papers[note].stapled_to {
    if outing.folder().has(at) { withdrawn |= @read_for(outing, at, @papers[at].choice) }
  }

  withdrawn
}

// The words that the no at `note` is still open for, whether it names them or not. It's open in a
// bundle that it was filed in or handed over to, until a later slip there `answers` it. If the
// outing has bundles that the no was meant for, its copies in the others aren't read.
fn Office.open_in(
  self,
  outing: Outing,
  note: Int,
  on_divided: Map<Int, Choice>,
  answers: fn(Outing, Int) -> Choice,
) -> Choice {
  no = @papers[note]
  has_its_own = outing.bundles.any(bundle => bundle.trips.has_any(no.meant_for))
  var standing: Choice = 0
  for bundle in outing.bundles {
    var starts = bundle.handovers
      .filter(handover => no.kind == :refusal and handover.kid == no.from.kid)
      .map(handover => (handover.papers, on_divided.get(handover.divided) else 0))
    if bundle.papers.has(note) and (bundle.trips.has_any(no.meant_for) or not has_its_own) {
      starts.push((note, 0xff))
    }

    for (start, words_then) in starts {
      var open = words_then
      for at in bundle.papers {
        slip = @papers[at]
        if at >= start and slip.kind == :slip and slip.is_from(no.from.kid, no.from.adult) {
          open &= ~answers(outing, at)
        }
      }

      standing |= open
    }
  }

  standing
}

// The same, for each trip that was divided with a handover, oldest first.
fn Office.open_on_divided(self, note: Int, answers: fn(Outing, Int) -> Choice) -> Map<Int, Choice> {
  var found = Map<Int, Choice>()
  for outing in @replaced {
    if @handed_over.has(outing.id) { found[outing.id] = @open_in(outing, note, found, answers) }
  }

  found
}

fn with_corrections_of(other: Outing, outing: Outing) -> Outing {
  Outing { ..outing, bundles: [Bundle { corrections: outing.corrections() + other.corrections() }] }
}

// Whether the no was still open for the correction's old name, both `here` and on `outing`, when
// the correction came to hold for that one.
fn Office.stood_when_corrected(self, here: Outing, note: Int, at: Int, outing: Outing) -> Bool {
  correction = @corrections[at]
  was_gone = @corrections_for(outing).any(later => {
    later.takes_back.has(at) and (later.trip != outing.id or later.papers <= note)
  })

  if was_gone or not outing.corrections().has(at) { return false }
  reader = with_corrections_of(@outing(correction.trip), here)
  answers = List.filled_by(@papers.size, slip => {
    Paper { trip, choice, .. } = @papers[slip]
    is_before = if outing.id == correction.trip {
      slip < correction.papers
    } else {
      trip < outing.id
    }

    is_yes =
      (choice & correction.from) != 0 or (@read_for(reader, slip, choice) & correction.to) != 0
    Choice(if is_before and is_yes { 0xff } else { 0 })
  })

  on_divided = @open_on_divided(note, (_, slip) => answers[slip])
  [outing, here].all(either => @open_in(either, note, on_divided, (_, slip) => answers[slip]) != 0)
}

// A no also has the new name from each correction that came to bear on it, on whichever trip. Where
// that has been taken back, it only keeps it if it's from between the two.
fn Office.named_by(self, outing: Outing, note: Int) -> Choice {
  written = @papers[note].about | @papers[note].other_spellings
  var named = @read_for(outing, note, written)
  for at, correction in @corrections {
    if (written & correction.from) == 0 or (named & correction.to) != 0 { continue }
    reversals = @corrections_for(outing).filter(later => later.takes_back.has(at))
    is_kept = reversals.is_empty() or reversals.any(later => @is_for(later, note))
    if is_kept
        and @is_for(correction, note)
        and (@replaced + @outings).any(other => @stood_when_corrected(outing, note, at, other)) {
      named |= correction.to
    }
  }

  named
}

// A slip on a divided trip is read with that trip's corrections too.
fn Office.still_open_on_divided(self, outing: Outing, note: Int) -> Map<Int, Choice> {
  @open_on_divided(note, (divided, at) => {
    @read_for(with_corrections_of(divided, outing), at, @papers[at].choice)
  })
}

// The parts that an adult has named on a no of this kind, and that it's still open for.
fn Office.unanswered(self, kind: Kind, outing: Outing, kid: Kid, adult: Adult) -> Choice {
  var standing: Choice = 0
  for note, no in @papers {
    if no.kind != kind or no.choice == 0 or not no.is_from(kid, adult) { continue }
    on_divided = @still_open_on_divided(outing, note)
    standing |= @named_by(outing, note)
      & @open_in(outing, note, on_divided, (_, at) => @read_for(outing, at, @papers[at].choice))
  }

  standing
}

fn Office.was_handed_over(self, outing: Outing, note: Int) -> Bool {
  on_divided = @still_open_on_divided(outing, note)
  outing.bundles.flat_map(bundle => bundle.handovers).any(handover => {
    handover.kid == @papers[note].from.kid
      and ((on_divided.get(handover.divided) else 0) & @named_by(outing, note)) != 0
  })
}

// Reads one adult's papers in the folder, from the oldest to the newest.
fn Office.allowed_by(self, outing: Outing, kid: Kid, adult: Adult) -> Choice {
  var allowed: Choice = 0
  for at, paper in @papers {
    if not paper.is_from(kid, adult) or not outing.folder().has(at) { continue }
    match paper.kind {
      :slip => allowed |= @read_for(outing, at, paper.choice)
      :withdrawal => allowed &= ~@withdrawn_by(outing, at)
      :refusal => {}
    }
  }

  allowed & ~@unanswered(:withdrawal, outing, kid, adult)
}

fn Office.guardians(self, kid: Kid) -> List<Adult> {
  Adult.all.filter(adult => @links.has((kid, adult)))
}

fn Office.refused(self, outing: Outing, kid: Kid) -> Choice {
  var refused: Choice = 0
  for adult in @guardians(kid) { refused |= @unanswered(:refusal, outing, kid, adult) }
  refused & outing.plan
}

fn Office.lacks(self, outing: Outing, kid: Kid) -> Choice {
  var lacking = outing.plan
  for adult in @guardians(kid) { lacking &= ~@allowed_by(outing, kid, adult) }
  lacking | @refused(outing, kid)
}

fn Office.asks(self, outing: Outing, kid: Kid, adult: Adult) -> Bool {
  outing.kids.has(kid)
    and @links.has((kid, adult))
    and @lacks(outing, kid) != 0
    and @refused(outing, kid) == 0
}

fn Office.outing_at(self, address: Address) -> Outing {
  if address is :replaced(back) and not @replaced.is_empty() {
    return @replaced[@replaced.size - 1 - Int(back) % @replaced.size]
  }

  @outings[0]
}

fn Office.outing(self, id: Int) -> Outing {
  (@replaced + @outings).first_where(outing => outing.id == id)
    else panic("it's one of the office's")
}

// The outings that a trip has become, which is just itself if it hasn't been replaced.
fn Office.heirs(self, outing: Outing) -> List<Outing> {
  @outings.filter(heir => heir.past.has(outing.id))
}

fn Office.sharing_a_past(self, outing: Outing) -> Set<Int> {
  heirs = @heirs(outing)
  Set.of(
    @outings
      .filter(other => heirs.any(heir => heir.past.has_any(other.past)))
      .map(other => other.id)
  )
}

// The trips that are linked to this one by any combinations and divisions.
fn Office.family(self, outing: Outing) -> Set<Int> {
  var family = outing.past
  for _ in @outings {
    for other in @outings {
      if other.past.has_any(family) { family.add_all(other.past) }
    }
  }

  family
}

// The positions of a child's slips, in the folders of all that a trip has become.
fn Office.slips_for(self, outing: Outing, kid: Kid) -> List<Int> {
  @heirs(outing)
    .flat_map(heir => heir.folder().keys())
    .filter(at => @papers[at].kind == :slip and @papers[at].from.kid == kid)
}

// All that an adult's slips for a trip have, when each is read by `reading`.
fn Office.on_any_slip(
  self,
  from: Sender,
  outing: Outing,
  reading: fn(Int, Choice) -> Choice,
) -> Choice {
  var accepted: Choice = 0
  for at in @slips_for(outing, from.kid) {
    if @papers[at].from.adult == from.adult { accepted |= reading(at, @papers[at].choice) }
  }

  accepted
}

fn Office.can_withdraw(self, from: Sender, outing: Outing) -> Choice {
  @on_any_slip(from, outing, (at, written) => @in_any_spelling(outing, at, written))
}

fn Office.sees_kid(self, adult: Adult, kid: Kid) -> Bool {
  adult == :tess or @links.has((kid, adult))
}

fn Office.sees_trip(self, adult: Adult, outing: Outing) -> Bool {
  adult == :tess or outing.kids.any(kid => @sees_kid(adult, kid)) or @papers.any(paper => {
    paper.kind == :slip and paper.trip == outing.id and @sees_kid(adult, paper.from.kid)
  })
}

fn Office.answer_to_slip(self, from: Sender, choice: Choice) -> Int {
  if choice == 0 { return 400 }
  if not @outings[0].kids.has(from.kid) { return 404 }
  if @links.has((from.kid, from.adult)) { return 201 }
  if from.is_on_paper or @sees_kid(from.adult, from.kid) { 403 } else { 404 }
}

// A guardian is never refused what they've accepted, wherever the child is and whatever the trip
// has become.
fn Office.answer_to_withdrawal(self, from: Sender, address: Address, named: Choice?) -> Int {
  if named == 0 { return 400 }
  outing = @outing_at(address)
  is_known = from.is_on_paper
    or @sees_trip(from.adult, outing)
    or (@sees_kid(from.adult, from.kid) and not @slips_for(outing, from.kid).is_empty())
  if not is_known { return 404 }
  if not @links.has((from.kid, from.adult)) { return 403 }

  accepted = @can_withdraw(from, outing)
  if accepted == 0 or ((named else 0) & ~accepted) != 0 { 409 } else { 204 }
}

// ## Doing things, both here and on the server

// A slip goes in its outing's folder. A no goes to each that has a past in common with any heir,
// but a refusal skips the others that the child is on.
fn Office.file(edit self, outing: Outing, paper: Paper) {
  (heirs, related) = (@heirs(outing), @sharing_a_past(outing))
  for edit other in @outings {
    spreads = match paper.kind {
      :slip => false
      :withdrawal => true
      :refusal => not other.kids.has(paper.from.kid)
    }

    if other.id == outing.id or (spreads and related.has(other.id)) {
      var voided: Choice = 0
      for at in paper.stapled_to {
        if other.past.has(@papers[at].trip) { voided |= @papers[at].choice }
      }

      for edit bundle in other.bundles {
        bundle.papers.push(@papers.size)
        bundle.voided[@papers.size] = voided
      }
    }
  }

  @papers.push(Paper { ..paper, meant_for: Set.of(heirs.map(heir => heir.id)), filed: related })
}

fn Office.file_no(edit self, outing: Outing, paper: Paper, about: Choice) {
  @file(outing, Paper {
    ..paper,
    about,
    other_spellings: @in_any_spelling(outing, @papers.size, about) & ~about,
  })
}

fn Office.ids(self, kids: Set<Kid>) -> List<Int> { kids.map(kid => @kid_ids[Int(kid)]) }

fn Office.path(self, outing: Outing, kid: Kid) -> Text {
  "/trips/{outing.id}/children/{@kid_ids[Int(kid)]}"
}

// Another adult first tries to send the same, in this one's name.
fn Office.send(self, from: Sender, outing: Outing, kind: Str, fields: [Text]) -> Reply {
  (path, person) = ("{@path(outing, from.kid)}/{kind}", @people[Int(from.adult)])
  in_their_name = "\{{(["\"guardian_id\":{person.id}"] + fields).join(",")}}"
  forger = @people[(Int(from.adult) + 1) % @people.size]
  expect 400 <= forger.client.post(path, in_their_name).status() < 500

  if from.is_on_paper { return secretary().post(path, in_their_name) }
  person.client.post(path, "\{{fields.join(",")}}")
}

// The secretary is asked about any part that the adult once allowed and no longer does, or still
// refuses, and answers that they've signed again.
fn Office.sign(edit self, from: Sender, choice: Choice) {
  (outing, expected) = (@outings[0], @answer_to_slip(from, choice))
  var fields: List<Text> = ["\"accepts\":{as_json(choice)}"]
  ever_allowed = @on_any_slip(from, outing, (at, written) => @read_for(outing, at, written))
  taken_back = ever_allowed & ~@allowed_by(outing, from.kid, from.adult)
  declined = @read_for(outing, @papers.size, choice)
    & (taken_back | @unanswered(:refusal, outing, from.kid, from.adult))
  if expected == 201 and from.is_on_paper and declined != 0 {
    question = @send(from, outing, "slips", fields)
    expect question.status() == 409 and question.text_at("code") == "was_withdrawn"
    expect words.filter(word => question.text_at("error").contains(word)) == chosen(declined)
    fields.push(`"signed_again":true`)
  }

  expect @send(from, outing, "slips", fields).status() == expected
  if expected == 201 {
    @file(outing, Paper { from, trip: outing.id, kind: :slip, choice })
  }
}

// All of the adult's slips are void, or nothing has happened since they last withdrew everything.
fn Office.has_nothing_more_to_take(self, from: Sender, outing: Outing) -> Bool {
  own = List
    .filled_by(@papers.size, at => at)
    .filter(at => @papers[at].is_from(from.kid, from.adult))
  slips = own.filter(at => @papers[at].kind == :slip)
  slips.all(at => @papers.any(paper => paper.stapled_to.has(at))) or own.any(at => {
    note = @papers[at]
    note.choice == 0
      and slips.all(slip => slip < at)
      and note.meant_for == Set.of(@heirs(outing).map(heir => heir.id))
      and note.filed == @sharing_a_past(outing)
      and not @corrections.any(made => made.papers > at and @family(outing).has(made.trip))
  })
}

// With no `named` parts, it withdraws everything.
fn Office.withdraw(edit self, from: Sender, address: Address, named: Choice?) {
  outing = @outing_at(address)
  fields: List<Text> = if named is some(choice) { ["\"parts\":{as_json(choice)}"] } else { [] }
  status = @send(from, outing, "withdrawals", fields).status()
  expect status == @answer_to_withdrawal(from, address, named)
  if status != 204 { return }
  if named is some(choice) {
    return @file_no(outing, Paper { from, trip: outing.id, kind: :withdrawal, choice }, choice)
  }

  if @has_nothing_more_to_take(from, outing) { return }

  // It also reaches the slips that only count for another half.
  heirs = @heirs(outing)
  stapled_to = List.filled_by(@papers.size, at => at).filter(at => {
    slip = @papers[at]
    slip.kind == :slip
      and slip.is_from(from.kid, from.adult)
      and heirs.any(heir => heir.past.has(slip.trip))
  })

  note = Paper { from, trip: outing.id, kind: :withdrawal, choice: 0, stapled_to }
  @file_no(outing, note, @can_withdraw(from, outing))
}

// With no `named` parts, it refuses the whole plan.
fn Office.refuse(edit self, from: Sender, named: Choice?) {
  outing = @outings[0]
  choice = named else outing.plan
  var expected = @answer_to_slip(from, choice)
  if expected == 201 and (choice & ~outing.plan) != 0 { expected = 409 }

  fields: List<Text> = if named is none { [] } else { ["\"parts\":{as_json(choice)}"] }
  expect @send(from, outing, "refusals", fields).status() == expected
  if expected == 201 {
    @file_no(outing, Paper { from, trip: outing.id, kind: :refusal, choice }, choice)
  }
}

// `from` and `to` are positions in `words`.
fn Office.correct(edit self, from: Int, to: Int) {
  kinds: List<Text> = ["dates", "destinations", "transportation", "activities"]
  (plan, correction) = (
    @outings[0].plan,
    Correction {
      from: Choice(1) << from,
      to: Choice(1) << to,
      trip: @outings[0].id,
      papers: @papers.size,
    },
  )
  reply = school.correct(@outings[0].id, kinds[from / 2], words[from].upper_ascii(), words[to])
  if (plan & correction.from) == 0 {
    expect reply.text_at("code") == "not_in_plan"
  } else if to != from and (plan & correction.to) != 0 {
    expect reply.text_at("code") == "already_in_plan"
  } else {
    @outings[0].plan = (plan & ~correction.from) | correction.to
    expect reply.json_at("plan") == as_json(@outings[0].plan)
    takes_back = @outings[0].corrections().filter(at => {
      earlier = @corrections[at]
      to != from
        and (earlier.from, earlier.to) == (correction.to, correction.from)
        and earlier.takes_back.is_empty()
        and not @is_taken_back(@outings[0], at)
    })

    for edit bundle in @outings[0].bundles { bundle.corrections.push(@corrections.size) }
    @corrections.push(Correction { ..correction, takes_back })
  }
}

fn Office.meddle_with(self, replaced: Outing) {
  (plan, everyone) = (as_json(0xff), @ids(replaced.kids))
  for refused in [
    secretary().patch("/trips/{replaced.id}", draft(plan, [])),
    secretary().post("{@path(replaced, :ann)}/slips", "\{\"accepts\":{plan}}"),
    secretary().post("{@path(replaced, :ann)}/refusals", `{}`),
    school.correct(replaced.id, "destinations", "Lake", "Zoo"),
    school.combine([@outings[0].id, replaced.id], plan),
    school.divide(replaced.id, [draft(plan, everyone), draft(plan, everyone)]),
  ] {
    expect refused.text_at("code") == "trip_replaced"
  }
}

// Combines the first two outings.
fn Office.combine(edit self, plan: Choice) {
  second = @outings.remove(1)
  first = @outings[0]
  id = school.combine([first.id, second.id], as_json(plan)).int_at("id")
  @replaced += [first, second]
  @outings[0] = Outing {
    id,
    plan,
    kids: first.kids.union(second.kids),
    past: first.past.union(second.past).union(Set.of([id])),
    bundles: handed_to(id, first.bundles + second.bundles),
  }
}

// Divides the first outing in two. One half takes its place, and the other goes last.
fn Office.divide(edit self, halves: [Half]) {
  whole = @outings[0]
  made = school.divide(whole.id, halves.map(half => {
    (plan, kids) = (as_json(half.plan), @ids(half.kids))
    if half.resumes is some(id) { school.resuming(id, plan, kids) } else { draft(plan, kids) }
  }))

  if halves.any(half => half.resumes is some(id) and not whole.can_resume(id)) {
    expect made.text_at("code") == "cannot_resume"
    return
  }

  @replaced.push(whole)
  @outings[0] = @new_half(whole, made.int_at("trips.0.id"), halves[0])
  second = @new_half(whole, made.int_at("trips.1.id"), halves[1])
  @outings.push(second)
}

// One that resumes a trip is handed the refusals for each child who wasn't on that trip.
fn Office.new_half(edit self, whole: Outing, id: Int, half: Half) -> Outing {
  var made = whole.half(id, half)
  resumed = @replaced.first_where(earlier => earlier.id == half.resumes) else return made
  for kid in Kid.all.filter(kid => not resumed.kids.has(kid)) {
    @handed_over.add(whole.id)
    for edit bundle in made.bundles {
      bundle.handovers.push(Handover { kid, divided: whole.id, papers: @papers.size })
    }
  }

  made
}

// The parts of an outing's plan that each no is about.
fn Office.noes_about(self, outing: Outing) -> List<Choice> {
  List.filled_by(@papers.size, at => @named_by(outing, at) & outing.plan)
}

// This compares the server with itself, so it doesn't share any mistake of the model's. The one
// exception is a plan with a spelling that the other trip's correction has just given to a no.
fn Office.combine_and_undo(edit self, plan: Choice) {
  old_ones = [@outings[0], @outings[1]]
  before = old_ones.map(outing => (school.departure(outing.id), @noes_about(outing)))
  @combine(plan)
  @divide(old_ones.map(outing => Half { plan: outing.plan, kids: outing.kids, resumes: outing.id }))
  for at, outing in [@outings[0], @outings[@outings.size - 1]] {
    (listed, noes) = before[at]
    if @noes_about(outing) == noes { expect school.departure(outing.id) == listed }
  }
}

// What's done to a trip is done to the first outing.
fn Office.apply(edit self, action: Action) {
  first = @outings[0]
  match action {
    :replan(choice) => {
      @outings[0].plan = as_plan(choice)
      school.set_plan(first.id, as_json(as_plan(choice)))
    }
    :correct(pick, is_changed) => {
      from = 2 + Int(pick) % 6
      @correct(from, if is_changed { from ^ 1 } else { from })
    }
    :add_or_remove(kid) => {
      if not @outings[0].kids.add(kid) { @outings[0].kids.retain(other => other != kid) }
      school.edit_trip(first.id, json.object().put("children", @ids(@outings[0].kids)).finish())
    }
    :link_or_unlink(kid, adult) => {
      if not @links.add((kid, adult)) { @links.retain(other => other != (kid, adult)) }
      guardians = @guardians(kid).map(guardian => @people[Int(guardian)].id)
      school.set_guardians(@kid_ids[Int(kid)], guardians)
    }
    :sign(from, choice) => @sign(from, choice)
    :sign_the_rest(from) => @sign(from, @lacks(first, from.kid))
    :withdraw(from, address, wanted) => {
      accepted = @can_withdraw(from, @outing_at(address))
      @withdraw(from, address, wanted & accepted)
    }
    :withdraw_unchecked(from, address, wanted) => @withdraw(from, address, wanted)
    :withdraw_all(from, address) => @withdraw(from, address, none)
    :refuse(from, wanted) => @refuse(from, wanted.map(choice => choice & first.plan))
    :refuse_unchecked(from, wanted) => @refuse(from, wanted)
    :meddle_with_replaced(back) => if not @replaced.is_empty() {
      @meddle_with(@outing_at(:replaced(back)))
    }
    :combine(choice) => if @outings.size > 1 { @combine(as_plan(choice else first.plan)) }
    :divide(leaver, choice) => {
      staying = Set.of(first.kids.keys().filter(kid => some(kid) != leaver))
      leaving = if leaver is none { first.kids } else { first.kids.difference(staying) }
      @divide([
        Half { plan: first.plan, kids: staying },
        Half { plan: as_plan(choice), kids: leaving },
      ])
    }
    :divide_resuming(one, other) => {
      earlier = first.past.keys().sorted().reversed()
      @divide([one, other].map(back => {
        resumes = back.map(count => earlier[Int(count) % earlier.size])
        Half { plan: first.plan, kids: first.kids, resumes }
      }))
    }
    :combine_and_undo(choice) => if @outings.size > 1 { @combine_and_undo(as_plan(choice)) }
    :turn_to_the_next => {
      _ = @outings.remove(0)
      @outings.push(first)
    }
    :crash => {
      kill()
      start([])
    }
  }
}

// ## Comparing the two

fn Office.departure(self, outing: Outing) -> Text {
  var cleared = List<Text>(), others = List<Text>()
  for kid in Kid.all {
    if not outing.kids.has(kid) { continue }
    missing = chosen(@lacks(outing, kid)).join(" ")
    refused = chosen(@refused(outing, kid)).join(" ")
    if missing.is_empty() {
      cleared.push(kid.name)
    } else if refused.is_empty() {
      others.push("{kid} lacks {missing}")
    } else {
      others.push("{kid} lacks {missing}, refused {refused}")
    }
  }

  (cleared + others).join("; ")
}

// Each child has two guardians, and Dad is one of both. There are two trips, each with some slips.
fn open_office() -> Office {
  var office = Office {
    people: Adult.all.map(adult => school.add_person(adult.name, adult.role)),
    kid_ids: Kid.all.map(kid => school.add_child(kid.name, [])),
  }

  for plan in [Choice(0b1101_0101), 0b1001_1010] {
    kids = Set.of(Kid.all)
    id = add_trip(as_json(plan), office.ids(kids))
    office.outings.insert(0, Outing {
      id,
      plan,
      kids,
      past: Set.of([id]),
      bundles: handed_to(id, [Bundle {}]),
    })
  }

  for (kid, adult) in [(Kid.ann, Adult.mom), (:ann, :dad), (:bo, :dad), (:bo, :tess)] {
    office.apply(:link_or_unlink(kid, adult))
  }

  for adult in [Adult.dad, :tess] {
    office.apply(:sign_the_rest(Sender { kid: :ann, adult: :mom }))
    office.sign(Sender { kid: :bo, adult }, 0b1111_0011)
    office.apply(:turn_to_the_next)
  }

  office
}

fn Office.requests(self, adult: Adult) -> Text {
  var asked = List<Text>()
  for outing in @outings.sorted_by(outing => outing.id) {
    for kid in Kid.all {
      if @asks(outing, kid, adult) {
        asked.push("{kid} on {outing.id}: {chosen(@lacks(outing, kid)).join(" ")}")
      }
    }
  }

  asked.join("; ")
}

fn Office.chase_list(self, outing: Outing) -> List<Text> {
  var lines = List<Text>()
  for adult in Adult.all.sorted_by(adult => adult.name) {
    owed = Kid.all
      .filter(kid => @asks(outing, kid, adult))
      .map(kid => "{kid} lacks {chosen(@lacks(outing, kid)).join(" ")}")
    if not owed.is_empty() { lines.push("{adult}: {owed.join(", ")}") }
  }

  for kid in Kid.all {
    if outing.kids.has(kid) and @guardians(kid).is_empty() { lines.push("{kid} has no guardian") }
  }

  lines
}

// What's left of the slip at `at`, for the outing as it now stands.
fn Office.covers(self, outing: Outing, at: Int) -> Choice {
  slip = @papers[at]
  if not @links.has((slip.from.kid, slip.from.adult)) { return 0 }
  var left = @read_for(outing, at, slip.choice) & outing.plan & ~@refused(outing, slip.from.kid)
  left &= ~@unanswered(:withdrawal, outing, slip.from.kid, slip.from.adult)
  for later in outing.folder() {
    paper = @papers[later]
    if later > at and paper.kind == :withdrawal and paper.is_from(slip.from.kid, slip.from.adult) {
      left &= ~@withdrawn_by(outing, later)
    }
  }

  left
}

fn Office.expect_sender(self, page: Reply, entry: Str, from: Sender) {
  guardian = @people[Int(from.adult)].id
  expect page.int_at("{entry}.guardian_id") == guardian
  expect page.int_at("{entry}.recorded_by") == if from.is_on_paper { 1 } else { guardian }
}

// One of the child's guardians reads it, if they have any.
fn Office.expect_page(self, outing: Outing, kid: Kid) {
  reader = if @guardians(kid).first() is some(adult) {
    @people[Int(adult)].client
  } else {
    secretary()
  }

  page = reader.get(@path(outing, kid))
  if not outing.kids.has(kid) {
    expect page.status() == 404
    return
  }

  expect page.json_at("missing") == as_json(@lacks(outing, kid))
  expect page.json_at("refused") == as_json(@refused(outing, kid))
  expect page.json_at("cleared") == "{@lacks(outing, kid) == 0}"

  expect school.corrections_on(page)
    == @corrections_for(outing)
      .map(made => chosen(made.from).join("") + " to " + chosen(made.to).join(""))
      .join("; ")

  own = outing.folder().keys().filter(at => @papers[at].from.kid == kid).sorted()
  slips = own.filter(at => @papers[at].kind == :slip)
  expect page.int_at("slips.size") == slips.size
  for i, at in slips {
    @expect_sender(page, "slips.{i}", @papers[at].from)
    expect page.json_at("slips.{i}.accepted") == as_json(@papers[at].choice)
    expect page.json_at("slips.{i}.covers") == as_json(@covers(outing, at))
    expect page.json_at("slips.{i}.counts") == "{@covers(outing, at) != 0}"
  }

  notes = own.map(at => @papers[at]).filter(paper => paper.kind == :withdrawal)
  expect page.int_at("withdrawals.size") == notes.size
  for i, note in notes {
    @expect_sender(page, "withdrawals.{i}", note.from)
    if note.choice != 0 {
      expect page.json_at("withdrawals.{i}.parts") == as_json(note.choice)
    }
  }

  refusals = List
    .filled_by(@papers.size, at => at)
    .filter(at => @papers[at].kind == :refusal and @papers[at].from.kid == kid)
    .filter(at => own.has(at) or @was_handed_over(outing, at))
    .map(at => @papers[at])
  expect page.int_at("refusals.size") == refusals.size
  for i, refusal in refusals {
    @expect_sender(page, "refusals.{i}", refusal.from)
    expect page.int_at("refusals.{i}.trip_id") == refusal.trip
    expect page.json_at("refusals.{i}.parts") == as_json(refusal.choice)
  }
}

fn Office.expect_agreement(self) {
  for outing in @outings {
    expect school.departure(outing.id) == @departure(outing)
    expect school.chase_list(outing.id) == @chase_list(outing)
    for kid in Kid.all { @expect_page(outing, kid) }
  }

  for adult in Adult.all {
    expect school.asked_of(@people[Int(adult)].client) == @requests(adult)
  }
}

// A replaced trip is still as it was at the time.
fn Office.expect_same_trips(self) {
  for outing in @replaced + @outings {
    trip = secretary().get("/trips/{outing.id}")
    expect trip.json_at("plan") == as_json(outing.plan)
    expect trip.json_at("children") == json.encode(@ids(outing.kids).sorted())
  }
}

// Puts every child and part on each outing, and links every adult, so that no paper is out of
// sight.
fn Office.bring_back_everything(edit self) {
  for edit outing in @outings {
    outing = Outing { ..outing, plan: 0xff, kids: Set.of(Kid.all) }
    school.edit_trip(outing.id, draft(as_json(0xff), @kid_ids))
  }

  for kid in Kid.all {
    for adult in Adult.all { @links.add((kid, adult)) }
    school.set_guardians(@kid_ids[Int(kid)], @people.map(person => person.id))
  }
}

fn agrees_after(actions: [Action]) {
  with_server(() => {
    var office = open_office()
    for action in actions {
      office.apply(action)
      office.expect_agreement()
    }

    office.expect_same_trips()
    office.bring_back_everything()
    office.expect_agreement()
  })
}

type Actions = List<Action> where it.size <= 30

test "every list, request and child's page agrees with the office's folders" (actions: Actions) {
  set_time_limit(5m)
  agrees_after(actions)
}

// Generated lists are mostly short, and seldom regroup a trip, empty it and then withdraw from it.
fn busy_term(seed: Int) -> List<Action> {
  var rng = random.new(seed)
  List.filled_by(40, _ => {
    (kid, choice) = (Kid.all[rng.below(2)], Choice(rng.below(256)))
    adult = if rng.chance(0.5) { Adult.dad } else { Adult.all[rng.below(3)] }
    from = Sender { kid, adult, is_on_paper: rng.chance(0.3) }
    address = if rng.chance(0.5) { Address.first } else { :replaced(u8(rng.below(4))) }
    match rng.below(20) {
      0..=4 => :sign(from, choice)
      5..=7 => :withdraw(from, address, choice)
      8..=9 => :withdraw_all(from, address)
      10..=11 => :add_or_remove(kid)
      12..=13 => :combine(choice)
      14..=15 => :divide(kid, choice)
      16 => :link_or_unlink(kid, Adult.all[rng.below(3)])
      else => :turn_to_the_next
    }
  })
}

test "they agree through a busy term" {
  set_time_limit(5m)
  agrees_after(busy_term(each(0..24)))
}

// One guardian keeps changing their mind, while trips with every part are regrouped.
fn fickle_term(seed: Int) -> List<Action> {
  var rng = random.new(seed)
  [Action.replan(0xff), :turn_to_the_next, :replan(0xff)] + List.filled_by(30, _ => {
    from = Sender { kid: :ann, adult: :mom, is_on_paper: rng.chance(0.5) }
    choice = Choice(rng.below(256))
    address = if rng.chance(0.8) { Address.first } else { :replaced(u8(rng.below(4))) }
    match rng.below(25) {
      0..=4 => Action.sign(from, choice)
      5..=7 => :withdraw(from, address, choice)
      8 => :withdraw_all(from, address)
      9..=12 => :combine(none)
      13..=14 => :divide(none, 0xff)
      15..=17 => :divide_resuming(u8(1 + rng.below(4)), u8(1 + rng.below(4)))
      18..=20 => :combine_and_undo(choice)
      else => :turn_to_the_next
    }
  })
}

test "they agree while a guardian changes their mind between regroupings" {
  set_time_limit(5m)
  agrees_after(fickle_term(each(0..24)))
}

// Ann's guardians refuse and relent, while she's moved among trips that are regrouped.
fn quarrelsome_term(seed: Int) -> List<Action> {
  var rng = random.new(seed)
  [Action.replan(0xff), :divide(:ann, 0xff), :turn_to_the_next] + List.filled_by(30, _ => {
    adult = if rng.chance(0.8) { Adult.dad } else { :mom }
    from = Sender { kid: :ann, adult, is_on_paper: rng.chance(0.5) }
    choice = Choice(rng.below(256))
    match rng.below(30) {
      0..=5 => Action.sign(from, choice)
      6..=10 => :refuse(from, choice)
      11 => :refuse(from, none)
      12 => :withdraw(from, :first, choice)
      13 => :withdraw_all(from, :first)
      14..=16 => :add_or_remove(:ann)
      17..=20 => :combine(choice | 0b1101_0101)
      21 => :divide(:ann, 0xff)
      22 => :divide(none, 0xff)
      23 => :divide_resuming(u8(1 + rng.below(4)), u8(1 + rng.below(4)))
      24..=25 => :combine_and_undo(choice)
      else => :turn_to_the_next
    }
  })
}

test "they agree while guardians refuse and relent between regroupings" {
  set_time_limit(5m)
  agrees_after(quarrelsome_term(each(0..24)))
}

// Names are corrected and edited back, while Ann's guardians say yes and no in either spelling.
fn misspelled_term(seed: Int) -> List<Action> {
  var rng = random.new(seed)
  [Action.divide(:ann, 0b0101_0101)] + List.filled_by(30, _ => {
    adult = if rng.chance(0.7) { Adult.mom } else { :dad }
    from = Sender { kid: :ann, adult, is_on_paper: rng.chance(0.3) }
    address = if rng.chance(0.8) { Address.first } else { :replaced(u8(rng.below(4))) }

    // It has one word of each kind, so that either can be corrected to the other.
    firsts = Choice(rng.below(256)) & 0b0101_0100
    choice = 1 | firsts | ((firsts ^ 0b0101_0100) << 1)
    match rng.below(32) {
      0..=9 => Action.correct(u8(rng.below(6)), true)
      10..=14 => :sign(from, choice)
      15..=16 => :withdraw(from, address, Choice(rng.below(256)))
      17 => :withdraw_all(from, address)
      18..=19 => :refuse(from, Choice(rng.below(256)))
      20..=21 => :replan(choice)
      22 => :add_or_remove(:ann)
      23..=24 => :combine(choice)
      25 => :divide(none, choice)
      26 => :divide_resuming(u8(1 + rng.below(4)), u8(1 + rng.below(4)))
      27..=28 => :combine_and_undo(choice)
      else => :turn_to_the_next
    }
  })
}

test "they agree while spellings are corrected between regroupings" {
  set_time_limit(5m)
  agrees_after(misspelled_term(each(0..24)))
}
