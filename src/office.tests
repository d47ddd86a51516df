// A plain model of the school office. There each trip has a folder of papers, which goes with it
// when it's combined or divided. It shares no code with the server, so that it shares no mistakes.
import json
import ./school { Person }

pub type Kid = ann | bo

pub table Adult | role: Str {
  mom           | "guardian"
  dad           | "guardian"
  tess          | "teacher"
}

// Bits choose some of these words, of which each kind of part has two.
pub type Choice = u8

pub const words: List<Text> = [
  "2027-05-03", "2027-05-04", "Lake", "Zoo", "Bus", "Train", "Hike", "Swim",
]

pub fn chosen(choice: Choice, first: Int = 0, end: Int = 8) -> List<Text> {
  var found = List<Text>()
  for bit in first..end {
    if ((choice >> bit) & 1) == 1 { found.push(words[bit]) }
  }

  found
}

pub fn as_json(choice: Choice) -> Text {
  json.object()
    .put("dates", chosen(choice, 0, 2))
    .put("destinations", chosen(choice, 2, 4))
    .put("transportation", chosen(choice, 4, 6))
    .put("activities", chosen(choice, 6, 8))
    .finish()
}

// Adds a date and a destination, if it has none.
pub fn as_plan(choice: Choice) -> Choice {
  choice
    | (if (choice & 0b11) == 0 { 0b1 } else { 0 })
    | (if (choice & 0b1100) == 0 { 0b100 } else { 0 })
}

// Whose word a paper is, and about whom. If it's on paper, the secretary records it.
pub data Sender { kid: Kid, adult: Adult, is_on_paper: Bool = false }

pub type Kind = slip | withdrawal | refusal

// `trip` is the one that it was sent to, and `meant_for` is what that had become by then. A
// withdrawal of everything has no `choice`, and is stapled to the slips that it takes back. The
// office writes in a no's margin what it's `about`, its `other_spellings` and where it was `filed`.
pub data Paper {
  from: Sender,
  trip: Int,
  kind: Kind,
  choice: Choice,
  meant_for: Set<Int> = Set(),
  stapled_to: List<Int> = [],
  about: Choice = 0,
  other_spellings: Choice = 0,
  filed: Set<Int> = Set(),
}

// `from` and `to` each choose one word. It was made on `trip`, after this many `papers`.
// `takes_back` has positions in `Office.corrections`.
pub data Correction { from: Choice, to: Choice, trip: Int, papers: Int, takes_back: List<Int> = [] }

pub fn Paper.is_from(self, kid: Kid, adult: Adult) -> Bool {
  @from.kid == kid and @from.adult == adult
}

// A bundle is started for each new trip, copied when that's divided, and kept apart from the others
// when it's combined. `trips` are those that it has been through, and `papers` has positions in
// `Office.papers`, oldest first. For each no to everything, `voided` has the parts of the slips
// that it took back from this bundle's outing, or from any that had been joined with it.
// `corrections` has positions in `Office.corrections`.
pub data Bundle {
  trips: Set<Int> = Set(),
  papers: List<Int> = [],
  voided: Map<Int, Choice> = Map(),
  corrections: List<Int> = [],
  handovers: List<Handover> = [],
}

// What a child was still refused on the `divided` trip was handed over after this many `papers`.
pub data Handover { kid: Kid, divided: Int, papers: Int }

pub fn handed_to(id: Int, bundles: [Bundle]) -> List<Bundle> {
  bundles.map(bundle => Bundle { ..bundle, trips: bundle.trips.union(Set.of([id])) })
}

// `past` has its own id and those of all that it comes from.
pub data Outing { id: Int, plan: Choice, kids: Set<Kid>, past: Set<Int>, bundles: List<Bundle> }

pub fn Outing.folder(self) -> Set<Int> { Set.of(@bundles.flat_map(bundle => bundle.papers)) }

// A half that resumes a trip only gets the bundles that have been through it.
fn Outing.half(self, id: Int, half: Half) -> Outing {
  kept = @bundles.filter(bundle => bundle.trips.has(half.resumes else @id))
  past = @past.union(Set.of([id]))
  Outing { id, plan: half.plan, kids: half.kids, past, bundles: handed_to(id, kept) }
}

pub fn Outing.can_resume(self, id: Int) -> Bool {
  id != @id and @bundles.any(bundle => bundle.trips.has(id))
}

pub data Half { plan: Choice, kids: Set<Kid>, resumes: Int? = none }

// `people` is in the order of Adult, and `kid_ids` in that of Kid.
pub data Office {
  people: List<Person>,
  kid_ids: List<Int>,
  links: Set<(Kid, Adult)> = Set(),
  outings: List<Outing> = [],
  replaced: List<Outing> = [],
  papers: List<Paper> = [],
  corrections: List<Correction> = [],
  handed_over: Set<Int> = Set(),  // the trips that any handover is from
}

// Where a withdrawal is sent. Replaced trips are counted back from the latest.
pub type Address = first | replaced(u8)

// ## What the office knows

pub fn Outing.corrections(self) -> List<Int> {
  Set.of(@bundles.flat_map(bundle => bundle.corrections)).keys().sorted()
}

pub fn Office.corrections_for(self, outing: Outing) -> List<Correction> {
  outing.corrections().map(at => @corrections[at])
}

pub fn Office.is_taken_back(self, outing: Outing, correction: Int) -> Bool {
  @corrections_for(outing).any(later => later.takes_back.has(correction))
}

// A reversal only counts for the papers between it and what it took back.
fn Office.is_for(self, correction: Correction, paper: Int) -> Bool {
  first = correction.takes_back.first() else return true
  @corrections[first].papers <= paper < correction.papers
}

// Those that count for the paper at this position.
fn Office.in_force(self, outing: Outing, paper: Int) -> List<Correction> {
  outing.corrections()
    .filter(at => not @is_taken_back(outing, at) and @is_for(@corrections[at], paper))
    .map(at => @corrections[at])
}

// A paper that has an old spelling has the new one. A kind has two words, so nothing chains.
pub fn Office.read_for(self, outing: Outing, paper: Int, written: Choice) -> Choice {
  var found = written
  for correction in @in_force(outing, paper) {
    if (written & correction.from) != 0 { found |= correction.to }
  }

  found
}

// Adds both spellings of any word that a correction joins, on all that a trip has become.
fn Office.in_any_spelling(self, outing: Outing, paper: Int, written: Choice) -> Choice {
  var found = written
  for correction in @heirs(outing).flat_map(heir => @in_force(heir, paper)) {
    both = correction.from | correction.to
    if (written & both) != 0 { found |= both }
  }

  found
}

// A no to everything reads as a no to each part that it could have named, and to each part of the
// folder's slips that it's stapled to.
fn Office.withdrawn_by(self, outing: Outing, note: Int) -> Choice {
  var withdrawn: Choice = 0
  for bundle in outing.bundles { withdrawn |= bundle.voided.get(note) else 0 }
  withdrawn = @read_for(outing, note, withdrawn) | @named_by(outing, note)
  for at in @papers[note].stapled_to {
    if outing.folder().has(at) { withdrawn |= @read_for(outing, at, @papers[at].choice) }
  }

  withdrawn
}

// The words that the no at `note` is still open for, whether it names them or not. It's open in a
// bundle that it was filed in or handed over to, until a later slip there `answers` it. If the
// outing has bundles that the no was meant for, its copies in the others aren't read.
fn Office.open_in(
  self,
  outing: Outing,
  note: Int,
  on_divided: Map<Int, Choice>,
  answers: fn(Outing, Int) -> Choice,
) -> Choice {
  no = @papers[note]
  has_its_own = outing.bundles.any(bundle => bundle.trips.has_any(no.meant_for))
  var standing: Choice = 0
  for bundle in outing.bundles {
    var starts = bundle.handovers
      .filter(handover => no.kind == :refusal and handover.kid == no.from.kid)
      .map(handover => (handover.papers, on_divided.get(handover.divided) else 0))
    if bundle.papers.has(note) and (bundle.trips.has_any(no.meant_for) or not has_its_own) {
      starts.push((note, 0xff))
    }

    for (start, words_then) in starts {
      var open = words_then
      for at in bundle.papers {
        slip = @papers[at]
        if at >= start and slip.kind == :slip and slip.is_from(no.from.kid, no.from.adult) {
          open &= ~answers(outing, at)
        }
      }

      standing |= open
    }
  }

  standing
}

// The same, for each trip that was divided with a handover, oldest first.
fn Office.open_on_divided(self, note: Int, answers: fn(Outing, Int) -> Choice) -> Map<Int, Choice> {
  var found = Map<Int, Choice>()
  for outing in @replaced {
    if @handed_over.has(outing.id) { found[outing.id] = @open_in(outing, note, found, answers) }
  }

  found
}

fn with_corrections_of(other: Outing, outing: Outing) -> Outing {
  Outing { ..outing, bundles: [Bundle { corrections: outing.corrections() + other.corrections() }] }
}

// Whether the no was still open for the correction's old name, both `here` and on `outing`, when
// the correction came to hold for that one.
fn Office.stood_when_corrected(self, here: Outing, note: Int, at: Int, outing: Outing) -> Bool {
  correction = @corrections[at]
  was_gone = @corrections_for(outing).any(later => {
    later.takes_back.has(at) and (later.trip != outing.id or later.papers <= note)
  })

  if was_gone or not outing.corrections().has(at) { return false }
  reader = with_corrections_of(@outing(correction.trip), here)
  answers = List.filled_by(@papers.size, slip => {
    Paper { trip, choice, .. } = @papers[slip]
    is_before = if outing.id == correction.trip {
      slip < correction.papers
    } else {
      trip < outing.id
    }

    is_yes =
      (choice & correction.from) != 0 or (@read_for(reader, slip, choice) & correction.to) != 0
    Choice(if is_before and is_yes { 0xff } else { 0 })
  })

  on_divided = @open_on_divided(note, (_, slip) => answers[slip])
  [outing, here].all(either => @open_in(either, note, on_divided, (_, slip) => answers[slip]) != 0)
}

// A no also has the new name from each correction that came to bear on it, on whichever trip. Where
// that has been taken back, it only keeps it if it's from between the two.
fn Office.named_by(self, outing: Outing, note: Int) -> Choice {
  written = @papers[note].about | @papers[note].other_spellings
  var named = @read_for(outing, note, written)
  for at, correction in @corrections {
    if (written & correction.from) == 0 or (named & correction.to) != 0 { continue }
    reversals = @corrections_for(outing).filter(later => later.takes_back.has(at))
    is_kept = reversals.is_empty() or reversals.any(later => @is_for(later, note))
    if is_kept
        and @is_for(correction, note)
        and (@replaced + @outings).any(other => @stood_when_corrected(outing, note, at, other)) {
      named |= correction.to
    }
  }

  named
}

// A slip on a divided trip is read with that trip's corrections too.
fn Office.still_open_on_divided(self, outing: Outing, note: Int) -> Map<Int, Choice> {
  @open_on_divided(note, (divided, at) => {
    @read_for(with_corrections_of(divided, outing), at, @papers[at].choice)
  })
}

// The parts that an adult has named on a no of this kind, and that it's still open for.
pub fn Office.unanswered(self, kind: Kind, outing: Outing, kid: Kid, adult: Adult) -> Choice {
  var standing: Choice = 0
  for note, no in @papers {
    if no.kind != kind or no.choice == 0 or not no.is_from(kid, adult) { continue }
    on_divided = @still_open_on_divided(outing, note)
    standing |= @named_by(outing, note)
      & @open_in(outing, note, on_divided, (_, at) => @read_for(outing, at, @papers[at].choice))
  }

  standing
}

pub fn Office.was_handed_over(self, outing: Outing, note: Int) -> Bool {
  on_divided = @still_open_on_divided(outing, note)
  outing.bundles.flat_map(bundle => bundle.handovers).any(handover => {
    handover.kid == @papers[note].from.kid
      and ((on_divided.get(handover.divided) else 0) & @named_by(outing, note)) != 0
  })
}

// Reads one adult's papers in the folder, from the oldest to the newest.
pub fn Office.allowed_by(self, outing: Outing, kid: Kid, adult: Adult) -> Choice {
  var allowed: Choice = 0
  for at, paper in @papers {
    if not paper.is_from(kid, adult) or not outing.folder().has(at) { continue }
    match paper.kind {
      :slip => allowed |= @read_for(outing, at, paper.choice)
      :withdrawal => allowed &= ~@withdrawn_by(outing, at)
      :refusal => {}
    }
  }

  allowed & ~@unanswered(:withdrawal, outing, kid, adult)
}

pub fn Office.guardians(self, kid: Kid) -> List<Adult> {
  Adult.all.filter(adult => @links.has((kid, adult)))
}

pub fn Office.refused(self, outing: Outing, kid: Kid) -> Choice {
  var refused: Choice = 0
  for adult in @guardians(kid) { refused |= @unanswered(:refusal, outing, kid, adult) }
  refused & outing.plan
}

pub fn Office.lacks(self, outing: Outing, kid: Kid) -> Choice {
  var lacking = outing.plan
  for adult in @guardians(kid) { lacking &= ~@allowed_by(outing, kid, adult) }
  lacking | @refused(outing, kid)
}

fn Office.asks(self, outing: Outing, kid: Kid, adult: Adult) -> Bool {
  outing.kids.has(kid)
    and @links.has((kid, adult))
    and @lacks(outing, kid) != 0
    and @refused(outing, kid) == 0
}

pub fn Office.outing_at(self, address: Address) -> Outing {
  if address is :replaced(back) and not @replaced.is_empty() {
    return @replaced[@replaced.size - 1 - Int(back) % @replaced.size]
  }

  @outings[0]
}

pub fn Office.outing(self, id: Int) -> Outing {
  (@replaced + @outings).first_where(outing => outing.id == id)
    else panic("it's one of the office's")
}

// The outings that a trip has become, which is just itself if it hasn't been replaced.
pub fn Office.heirs(self, outing: Outing) -> List<Outing> {
  @outings.filter(heir => heir.past.has(outing.id))
}

fn Office.sharing_a_past(self, outing: Outing) -> Set<Int> {
  heirs = @heirs(outing)
  Set.of(
    @outings
      .filter(other => heirs.any(heir => heir.past.has_any(other.past)))
      .map(other => other.id)
  )
}

// The trips that are linked to this one by any combinations and divisions.
fn Office.family(self, outing: Outing) -> Set<Int> {
  var family = outing.past
  for _ in @outings {
    for other in @outings {
      if other.past.has_any(family) { family.add_all(other.past) }
    }
  }

  family
}

// The positions of a child's slips, in the folders of all that a trip has become.
fn Office.slips_for(self, outing: Outing, kid: Kid) -> List<Int> {
  @heirs(outing)
    .flat_map(heir => heir.folder().keys())
    .filter(at => @papers[at].kind == :slip and @papers[at].from.kid == kid)
}

// All that an adult's slips for a trip have, when each is read by `reading`.
pub fn Office.on_any_slip(
  self,
  from: Sender,
  outing: Outing,
  reading: fn(Int, Choice) -> Choice,
) -> Choice {
  var accepted: Choice = 0
  for at in @slips_for(outing, from.kid) {
    if @papers[at].from.adult == from.adult { accepted |= reading(at, @papers[at].choice) }
  }

  accepted
}

pub fn Office.can_withdraw(self, from: Sender, outing: Outing) -> Choice {
  @on_any_slip(from, outing, (at, written) => @in_any_spelling(outing, at, written))
}

fn Office.sees_kid(self, adult: Adult, kid: Kid) -> Bool {
  adult == :tess or @links.has((kid, adult))
}

fn Office.sees_trip(self, adult: Adult, outing: Outing) -> Bool {
  adult == :tess or outing.kids.any(kid => @sees_kid(adult, kid)) or @papers.any(paper => {
    paper.kind == :slip and paper.trip == outing.id and @sees_kid(adult, paper.from.kid)
  })
}

pub fn Office.answer_to_slip(self, from: Sender, choice: Choice) -> Int {
  if choice == 0 { return 400 }
  if not @outings[0].kids.has(from.kid) { return 404 }
  if @links.has((from.kid, from.adult)) { return 201 }
  if from.is_on_paper or @sees_kid(from.adult, from.kid) { 403 } else { 404 }
}

// A guardian is never refused what they've accepted, wherever the child is and whatever the trip
// has become.
pub fn Office.answer_to_withdrawal(self, from: Sender, address: Address, named: Choice?) -> Int {
  if named == 0 { return 400 }
  outing = @outing_at(address)
  is_known = from.is_on_paper
    or @sees_trip(from.adult, outing)
    or (@sees_kid(from.adult, from.kid) and not @slips_for(outing, from.kid).is_empty())
  if not is_known { return 404 }
  if not @links.has((from.kid, from.adult)) { return 403 }

  accepted = @can_withdraw(from, outing)
  if accepted == 0 or ((named else 0) & ~accepted) != 0 { 409 } else { 204 }
}

// All of the adult's slips are void, or nothing has happened since they last withdrew everything.
pub fn Office.has_nothing_more_to_take(self, from: Sender, outing: Outing) -> Bool {
  own = List
    .filled_by(@papers.size, at => at)
    .filter(at => @papers[at].is_from(from.kid, from.adult))
  slips = own.filter(at => @papers[at].kind == :slip)
  slips.all(at => @papers.any(paper => paper.stapled_to.has(at))) or own.any(at => {
    note = @papers[at]
    note.choice == 0
      and slips.all(slip => slip < at)
      and note.meant_for == Set.of(@heirs(outing).map(heir => heir.id))
      and note.filed == @sharing_a_past(outing)
      and not @corrections.any(made => made.papers > at and @family(outing).has(made.trip))
  })
}

// The parts of an outing's plan that each no is about.
pub fn Office.noes_about(self, outing: Outing) -> List<Choice> {
  List.filled_by(@papers.size, at => @named_by(outing, at) & outing.plan)
}

// ## What it expects to be shown

pub fn Office.departure(self, outing: Outing) -> Text {
  var cleared = List<Text>(), others = List<Text>()
  for kid in Kid.all {
    if not outing.kids.has(kid) { continue }
    missing = chosen(@lacks(outing, kid)).join(" ")
    refused = chosen(@refused(outing, kid)).join(" ")
    if missing.is_empty() {
      cleared.push(kid.name)
    } else if refused.is_empty() {
      others.push("{kid} lacks {missing}")
    } else {
      others.push("{kid} lacks {missing}, refused {refused}")
    }
  }

  (cleared + others).join("; ")
}

pub fn Office.requests(self, adult: Adult) -> Text {
  var asked = List<Text>()
  for outing in @outings.sorted_by(outing => outing.id) {
    for kid in Kid.all {
      if @asks(outing, kid, adult) {
        asked.push("{kid} on {outing.id}: {chosen(@lacks(outing, kid)).join(" ")}")
      }
    }
  }

  asked.join("; ")
}

pub fn Office.chase_list(self, outing: Outing) -> List<Text> {
  var lines = List<Text>()
  for adult in Adult.all.sorted_by(adult => adult.name) {
    owed = Kid.all
      .filter(kid => @asks(outing, kid, adult))
      .map(kid => "{kid} lacks {chosen(@lacks(outing, kid)).join(" ")}")
    if not owed.is_empty() { lines.push("{adult}: {owed.join(", ")}") }
  }

  for kid in Kid.all {
    if outing.kids.has(kid) and @guardians(kid).is_empty() { lines.push("{kid} has no guardian") }
  }

  lines
}

// What's left of the slip at `at`, for the outing as it now stands.
pub fn Office.covers(self, outing: Outing, at: Int) -> Choice {
  slip = @papers[at]
  if not @links.has((slip.from.kid, slip.from.adult)) { return 0 }
  var left = @read_for(outing, at, slip.choice) & outing.plan & ~@refused(outing, slip.from.kid)
  left &= ~@unanswered(:withdrawal, outing, slip.from.kid, slip.from.adult)
  for later in outing.folder() {
    paper = @papers[later]
    if later > at and paper.kind == :withdrawal and paper.is_from(slip.from.kid, slip.from.adult) {
      left &= ~@withdrawn_by(outing, later)
    }
  }

  left
}

// ## Filing

// A slip goes in its outing's folder. A no goes to each that has a past in common with any heir,
// but a refusal skips the others that the child is on.
pub fn Office.file(edit self, outing: Outing, paper: Paper) {
  (heirs, related) = (@heirs(outing), @sharing_a_past(outing))
  for edit other in @outings {
    spreads = match paper.kind {
      :slip => false
      :withdrawal => true
      :refusal => not other.kids.has(paper.from.kid)
    }

    if other.id == outing.id or (spreads and related.has(other.id)) {
      var voided: Choice = 0
      for at in paper.stapled_to {
        if other.past.has(@papers[at].trip) { voided |= @papers[at].choice }
      }

      for edit bundle in other.bundles {
        bundle.papers.push(@papers.size)
        bundle.voided[@papers.size] = voided
      }
    }
  }

  @papers.push(Paper { ..paper, meant_for: Set.of(heirs.map(heir => heir.id)), filed: related })
}

pub fn Office.file_no(edit self, outing: Outing, paper: Paper, about: Choice) {
  @file(outing, Paper {
    ..paper,
    about,
    other_spellings: @in_any_spelling(outing, @papers.size, about) & ~about,
  })
}

// One that resumes a trip is handed the refusals for each child who wasn't on that trip.
pub fn Office.new_half(edit self, whole: Outing, id: Int, half: Half) -> Outing {
  var made = whole.half(id, half)
  resumed = @replaced.first_where(earlier => earlier.id == half.resumes) else return made
  for kid in Kid.all.filter(kid => not resumed.kids.has(kid)) {
    @handed_over.add(whole.id)
    for edit bundle in made.bundles {
      bundle.handovers.push(Handover { kid, divided: whole.id, papers: @papers.size })
    }
  }

  made
}
