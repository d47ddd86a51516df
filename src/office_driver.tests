// Does each action both in the office and on the server, and compares the two.
import json
import server/scenarios { Reply, kill, start }
import ./office {
  Address, Adult, Bundle, Choice, Correction, Half, Kid, Office, Outing, Paper, Sender, as_json,
  as_plan, chosen, handed_to, words,
}
import ./school { add_trip, draft, secretary, with_server }

pub type Action =
  | replan(Choice)
  | correct(u8, Bool)  // It picks a name, and says whether that becomes the other of its kind.
  | add_or_remove(Kid)
  | link_or_unlink(Kid, Adult)
  | sign(Sender, Choice)
  | sign_the_rest(Sender)
  | withdraw(Sender, Address, Choice)
  | withdraw_unchecked(Sender, Address, Choice)  // It may name parts that were never accepted.
  | withdraw_all(Sender, Address)
  | refuse(Sender, Choice?)
  | refuse_unchecked(Sender, Choice)  // It may name parts that aren't in the plan.
  | meddle_with_replaced(u8)
  | combine(Choice?)
  | divide(Kid?, Choice)       // One child leaves, or else all are in both halves.
  | divide_resuming(u8?, u8?)  // Each counts back through the trips that this one comes from.
  | combine_and_undo(Choice)
  | turn_to_the_next
  | crash

// ## Doing things, both here and on the server

fn Office.ids(self, kids: Set<Kid>) -> List<Int> { kids.map(kid => @kid_ids[Int(kid)]) }

fn Office.path(self, outing: Outing, kid: Kid) -> Text {
  "/trips/{outing.id}/children/{@kid_ids[Int(kid)]}"
}

// Another adult first tries to send the same, in this one's name.
fn Office.send(self, from: Sender, outing: Outing, kind: Str, fields: [Text]) -> Reply {
  (path, person) = ("{@path(outing, from.kid)}/{kind}", @people[Int(from.adult)])
  in_their_name = "\{{(["\"guardian_id\":{person.id}"] + fields).join(",")}}"
  forger = @people[(Int(from.adult) + 1) % @people.size]
  expect 400 <= forger.client.post(path, in_their_name).status() < 500

  if from.is_on_paper { return secretary().post(path, in_their_name) }
  person.client.post(path, "\{{fields.join(",")}}")
}

// The secretary is asked about any part that the adult once allowed and no longer does, or still
// refuses, and answers that they've signed again.
fn Office.sign(edit self, from: Sender, choice: Choice) {
  (outing, expected) = (@outings[0], @answer_to_slip(from, choice))
  var fields: List<Text> = ["\"accepts\":{as_json(choice)}"]
  ever_allowed = @on_any_slip(from, outing, (at, written) => @read_for(outing, at, written))
  taken_back = ever_allowed & ~@allowed_by(outing, from.kid, from.adult)
  declined = @read_for(outing, @papers.size, choice)
    & (taken_back | @unanswered(:refusal, outing, from.kid, from.adult))
  if expected == 201 and from.is_on_paper and declined != 0 {
    question = @send(from, outing, "slips", fields)
    expect question.status() == 409 and question.text_at("code") == "was_withdrawn"
    expect words.filter(word => question.text_at("error").contains(word)) == chosen(declined)
    fields.push(`"signed_again":true`)
  }

  expect @send(from, outing, "slips", fields).status() == expected
  if expected == 201 {
    @file(outing, Paper { from, trip: outing.id, kind: :slip, choice })
  }
}

// With no `named` parts, it withdraws everything.
fn Office.withdraw(edit self, from: Sender, address: Address, named: Choice?) {
  outing = @outing_at(address)
  fields: List<Text> = if named is some(choice) { ["\"parts\":{as_json(choice)}"] } else { [] }
  status = @send(from, outing, "withdrawals", fields).status()
  expect status == @answer_to_withdrawal(from, address, named)
  if status != 204 { return }
  if named is some(choice) {
    return @file_no(outing, Paper { from, trip: outing.id, kind: :withdrawal, choice }, choice)
  }

  if @has_nothing_more_to_take(from, outing) { return }

  // It also reaches the slips that only count for another half.
  heirs = @heirs(outing)
  stapled_to = List.filled_by(@papers.size, at => at).filter(at => {
    slip = @papers[at]
    slip.kind == :slip
      and slip.is_from(from.kid, from.adult)
      and heirs.any(heir => heir.past.has(slip.trip))
  })

  note = Paper { from, trip: outing.id, kind: :withdrawal, choice: 0, stapled_to }
  @file_no(outing, note, @can_withdraw(from, outing))
}

// With no `named` parts, it refuses the whole plan.
fn Office.refuse(edit self, from: Sender, named: Choice?) {
  outing = @outings[0]
  choice = named else outing.plan
  var expected = @answer_to_slip(from, choice)
  if expected == 201 and (choice & ~outing.plan) != 0 { expected = 409 }

  fields: List<Text> = if named is none { [] } else { ["\"parts\":{as_json(choice)}"] }
  expect @send(from, outing, "refusals", fields).status() == expected
  if expected == 201 {
    @file_no(outing, Paper { from, trip: outing.id, kind: :refusal, choice }, choice)
  }
}

// `from` and `to` are positions in `words`.
fn Office.correct(edit self, from: Int, to: Int) {
  kinds: List<Text> = ["dates", "destinations", "transportation", "activities"]
  (plan, correction) = (
    @outings[0].plan,
    Correction {
      from: Choice(1) << from,
      to: Choice(1) << to,
      trip: @outings[0].id,
      papers: @papers.size,
    },
  )
  reply = school.correct(@outings[0].id, kinds[from / 2], words[from].upper_ascii(), words[to])
  if (plan & correction.from) == 0 {
    expect reply.text_at("code") == "not_in_plan"
  } else if to != from and (plan & correction.to) != 0 {
    expect reply.text_at("code") == "already_in_plan"
  } else {
    @outings[0].plan = (plan & ~correction.from) | correction.to
    expect reply.json_at("plan") == as_json(@outings[0].plan)
    takes_back = @outings[0].corrections().filter(at => {
      earlier = @corrections[at]
      to != from
        and (earlier.from, earlier.to) == (correction.to, correction.from)
        and earlier.takes_back.is_empty()
        and not @is_taken_back(@outings[0], at)
    })

    for edit bundle in @outings[0].bundles { bundle.corrections.push(@corrections.size) }
    @corrections.push(Correction { ..correction, takes_back })
  }
}

fn Office.meddle_with(self, replaced: Outing) {
  (plan, everyone) = (as_json(0xff), @ids(replaced.kids))
  for refused in [
    secretary().patch("/trips/{replaced.id}", draft(plan, [])),
    secretary().post("{@path(replaced, :ann)}/slips", "\{\"accepts\":{plan}}"),
    secretary().post("{@path(replaced, :ann)}/refusals", `{}`),
    school.correct(replaced.id, "destinations", "Lake", "Zoo"),
    school.combine([@outings[0].id, replaced.id], plan),
    school.divide(replaced.id, [draft(plan, everyone), draft(plan, everyone)]),
  ] {
    expect refused.text_at("code") == "trip_replaced"
  }
}

// Combines the first two outings.
fn Office.combine(edit self, plan: Choice) {
  second = @outings.remove(1)
  first = @outings[0]
  id = school.combine([first.id, second.id], as_json(plan)).int_at("id")
  @replaced += [first, second]
  @outings[0] = Outing {
    id,
    plan,
    kids: first.kids.union(second.kids),
    past: first.past.union(second.past).union(Set.of([id])),
    bundles: handed_to(id, first.bundles + second.bundles),
  }
}

// Divides the first outing in two. One half takes its place, and the other goes last.
fn Office.divide(edit self, halves: [Half]) {
  whole = @outings[0]
  made = school.divide(whole.id, halves.map(half => {
    (plan, kids) = (as_json(half.plan), @ids(half.kids))
    if half.resumes is some(id) { school.resuming(id, plan, kids) } else { draft(plan, kids) }
  }))

  if halves.any(half => half.resumes is some(id) and not whole.can_resume(id)) {
    expect made.text_at("code") == "cannot_resume"
    return
  }

  @replaced.push(whole)
  @outings[0] = @new_half(whole, made.int_at("trips.0.id"), halves[0])
  second = @new_half(whole, made.int_at("trips.1.id"), halves[1])
  @outings.push(second)
}

// This compares the server with itself, so it doesn't share any mistake of the model's. The one
// exception is a plan with a spelling that the other trip's correction has just given to a no.
fn Office.combine_and_undo(edit self, plan: Choice) {
  old_ones = [@outings[0], @outings[1]]
  before = old_ones.map(outing => (school.departure(outing.id), @noes_about(outing)))
  @combine(plan)
  @divide(old_ones.map(outing => Half { plan: outing.plan, kids: outing.kids, resumes: outing.id }))
  for at, outing in [@outings[0], @outings[@outings.size - 1]] {
    (listed, noes) = before[at]
    if @noes_about(outing) == noes { expect school.departure(outing.id) == listed }
  }
}

// What's done to a trip is done to the first outing.
fn Office.apply(edit self, action: Action) {
  first = @outings[0]
  match action {
    :replan(choice) => {
      @outings[0].plan = as_plan(choice)
      school.set_plan(first.id, as_json(as_plan(choice)))
    }
    :correct(pick, is_changed) => {
      from = 2 + Int(pick) % 6
      @correct(from, if is_changed { from ^ 1 } else { from })
    }
    :add_or_remove(kid) => {
      if not @outings[0].kids.add(kid) { @outings[0].kids.retain(other => other != kid) }
      school.edit_trip(first.id, json.object().put("children", @ids(@outings[0].kids)).finish())
    }
    :link_or_unlink(kid, adult) => {
      if not @links.add((kid, adult)) { @links.retain(other => other != (kid, adult)) }
      guardians = @guardians(kid).map(guardian => @people[Int(guardian)].id)
      school.set_guardians(@kid_ids[Int(kid)], guardians)
    }
    :sign(from, choice) => @sign(from, choice)
    :sign_the_rest(from) => @sign(from, @lacks(first, from.kid))
    :withdraw(from, address, wanted) => {
      accepted = @can_withdraw(from, @outing_at(address))
      @withdraw(from, address, wanted & accepted)
    }
    :withdraw_unchecked(from, address, wanted) => @withdraw(from, address, wanted)
    :withdraw_all(from, address) => @withdraw(from, address, none)
    :refuse(from, wanted) => @refuse(from, wanted.map(choice => choice & first.plan))
    :refuse_unchecked(from, wanted) => @refuse(from, wanted)
    :meddle_with_replaced(back) => if not @replaced.is_empty() {
      @meddle_with(@outing_at(:replaced(back)))
    }
    :combine(choice) => if @outings.size > 1 { @combine(as_plan(choice else first.plan)) }
    :divide(leaver, choice) => {
      staying = Set.of(first.kids.keys().filter(kid => some(kid) != leaver))
      leaving = if leaver is none { first.kids } else { first.kids.difference(staying) }
      @divide([
        Half { plan: first.plan, kids: staying },
        Half { plan: as_plan(choice), kids: leaving },
      ])
    }
    :divide_resuming(one, other) => {
      earlier = first.past.keys().sorted().reversed()
      @divide([one, other].map(back => {
        resumes = back.map(count => earlier[Int(count) % earlier.size])
        Half { plan: first.plan, kids: first.kids, resumes }
      }))
    }
    :combine_and_undo(choice) => if @outings.size > 1 { @combine_and_undo(as_plan(choice)) }
    :turn_to_the_next => {
      _ = @outings.remove(0)
      @outings.push(first)
    }
    :crash => {
      kill()
      start([])
    }
  }
}

// ## Comparing the two

// Each child has two guardians, and Dad is one of both. There are two trips, each with some slips.
fn open_office() -> Office {
  var office = Office {
    people: Adult.all.map(adult => school.add_person(adult.name, adult.role)),
    kid_ids: Kid.all.map(kid => school.add_child(kid.name, [])),
  }

  for plan in [Choice(0b1101_0101), 0b1001_1010] {
    kids = Set.of(Kid.all)
    id = add_trip(as_json(plan), office.ids(kids))
    office.outings.insert(0, Outing {
      id,
      plan,
      kids,
      past: Set.of([id]),
      bundles: handed_to(id, [Bundle {}]),
    })
  }

  for (kid, adult) in [(Kid.ann, Adult.mom), (:ann, :dad), (:bo, :dad), (:bo, :tess)] {
    office.apply(:link_or_unlink(kid, adult))
  }

  for adult in [Adult.dad, :tess] {
    office.apply(:sign_the_rest(Sender { kid: :ann, adult: :mom }))
    office.sign(Sender { kid: :bo, adult }, 0b1111_0011)
    office.apply(:turn_to_the_next)
  }

  office
}

fn Office.expect_sender(self, page: Reply, entry: Str, from: Sender) {
  guardian = @people[Int(from.adult)].id
  expect page.int_at("{entry}.guardian_id") == guardian
  expect page.int_at("{entry}.recorded_by") == if from.is_on_paper { 1 } else { guardian }
}

// One of the child's guardians reads it, if they have any.
fn Office.expect_page(self, outing: Outing, kid: Kid) {
  reader = if @guardians(kid).first() is some(adult) {
    @people[Int(adult)].client
  } else {
    secretary()
  }

  page = reader.get(@path(outing, kid))
  if not outing.kids.has(kid) {
    expect page.status() == 404
    return
  }

  expect page.json_at("missing") == as_json(@lacks(outing, kid))
  expect page.json_at("refused") == as_json(@refused(outing, kid))
  expect page.json_at("cleared") == "{@lacks(outing, kid) == 0}"

  expect school.corrections_on(page)
    == @corrections_for(outing)
      .map(made => chosen(made.from).join("") + " to " + chosen(made.to).join(""))
      .join("; ")

  own = outing.folder().keys().filter(at => @papers[at].from.kid == kid).sorted()
  slips = own.filter(at => @papers[at].kind == :slip)
  expect page.int_at("slips.size") == slips.size
  for i, at in slips {
    @expect_sender(page, "slips.{i}", @papers[at].from)
    expect page.json_at("slips.{i}.accepted") == as_json(@papers[at].choice)
    expect page.json_at("slips.{i}.covers") == as_json(@covers(outing, at))
    expect page.json_at("slips.{i}.counts") == "{@covers(outing, at) != 0}"
  }

  notes = own.map(at => @papers[at]).filter(paper => paper.kind == :withdrawal)
  expect page.int_at("withdrawals.size") == notes.size
  for i, note in notes {
    @expect_sender(page, "withdrawals.{i}", note.from)
    if note.choice != 0 {
      expect page.json_at("withdrawals.{i}.parts") == as_json(note.choice)
    }
  }

  refusals = List
    .filled_by(@papers.size, at => at)
    .filter(at => @papers[at].kind == :refusal and @papers[at].from.kid == kid)
    .filter(at => own.has(at) or @was_handed_over(outing, at))
    .map(at => @papers[at])
  expect page.int_at("refusals.size") == refusals.size
  for i, refusal in refusals {
    @expect_sender(page, "refusals.{i}", refusal.from)
    expect page.int_at("refusals.{i}.trip_id") == refusal.trip
    expect page.json_at("refusals.{i}.parts") == as_json(refusal.choice)
  }
}

fn Office.expect_agreement(self) {
  for outing in @outings {
    expect school.departure(outing.id) == @departure(outing)
    expect school.chase_list(outing.id) == @chase_list(outing)
    for kid in Kid.all { @expect_page(outing, kid) }
  }

  for adult in Adult.all {
    expect school.asked_of(@people[Int(adult)].client) == @requests(adult)
  }
}

// A replaced trip is still as it was at the time.
fn Office.expect_same_trips(self) {
  for outing in @replaced + @outings {
    trip = secretary().get("/trips/{outing.id}")
    expect trip.json_at("plan") == as_json(outing.plan)
    expect trip.json_at("children") == json.encode(@ids(outing.kids).sorted())
  }
}

// Puts every child and part on each outing, and links every adult, so that no paper is out of
// sight.
fn Office.bring_back_everything(edit self) {
  for edit outing in @outings {
    outing = Outing { ..outing, plan: 0xff, kids: Set.of(Kid.all) }
    school.edit_trip(outing.id, draft(as_json(0xff), @kid_ids))
  }

  for kid in Kid.all {
    for adult in Adult.all { @links.add((kid, adult)) }
    school.set_guardians(@kid_ids[Int(kid)], @people.map(person => person.id))
  }
}

pub fn agrees_after(actions: [Action]) {
  with_server(() => {
    var office = open_office()
    for action in actions {
      office.apply(action)
      office.expect_agreement()
    }

    office.expect_same_trips()
    office.bring_back_everything()
    office.expect_agreement()
  })
}
