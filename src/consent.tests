import ./school { lake, swim }

fn read_parts(text: Str) -> Parts { json.decode<Parts>(text) }

const ann = ChildId(1)
const mother = AccountId(2)

fn slip_for(id: Int, accepted: Str) -> Slip {
  Slip {
    id,
    trip_id: TripId(1),
    child_id: ann,
    guardian_id: mother,
    signer_is_guardian: true,
    accepted: json.AsText(read_parts(accepted)),
    recorded_by: mother,
    recorded_at: Moment.epoch(),
  }
}

fn withdrawal_of(id: Int, withdrawn: Str) -> No {
  No {
    id,
    kind: :named_withdrawal,
    child_id: ann,
    guardian_id: mother,
    maker_is_guardian: true,
    parts: json.AsText(read_parts(withdrawn)),
    other_spellings: none,
    made_on: [TripId(1)],
    lineage: [TripId(1)],
    reached: [],
    recorded_by: mother,
    recorded_at: Moment.epoch(),
  }
}

const one_trip = Past { steps: [past.Step { trip_id: TripId(1), sources: [] }], ends: [0] }

fn lacks(plan: Str, slips: [Slip], withdrawals: [No] = []) -> Parts {
  History { slips, withdrawals, past: one_trip }.missing(ann, read_parts(plan))
}

test "only the differences are missing, in whatever order the plan lists its parts" {
  plan = `{"dates":["9999-12-31","2027-05-03"],"destinations":["lake"],"activities":["Swim","Row"]}`
  differences = `{"dates":["9999-12-31"],"activities":["Row"]}`
  expect lacks(plan, [slip_for(1, lake)]) == read_parts(differences)
  expect lacks(plan, [slip_for(2, differences), slip_for(1, lake)]).is_empty()
}

test "a withdrawn part is missing until it's signed for again" {
  withdrawn = [withdrawal_of(2, swim)]
  expect lacks(lake, [slip_for(1, lake)], withdrawn) == read_parts(swim)
  expect lacks(lake, [slip_for(1, lake), slip_for(3, swim)], withdrawn).is_empty()
}

test "a former guardian's slip covers nothing" {
  expect lacks(lake, [Slip { ..slip_for(1, lake), signer_is_guardian: false }]) == read_parts(lake)
}

// Spellings that are in the same row name the same part.
const spellings: List<List<Text>> = [["Swim", "swim", "SWIM"], ["Café", "cafe\u{301}"], ["Hike"]]
const dates: List<List<Text>> = [["2027-05-03"], ["2027-05-02"]]

test "a part is missing or covered once, in its first spelling and place" (picks: List<(u8, u8)>) {
  kind = each("dates", "destinations", "transportation", "activities")
  rows = if kind == "dates" { dates } else { spellings }
  var typed = List<Text>(), firsts = List<Text>(), seen = Set<Int>()
  for (row, column) in picks {
    at = Int(row) % rows.size
    spelling = rows[at][Int(column) % rows[at].size]
    typed.push(spelling)
    if seen.add(at) { firsts.push(spelling) }
  }

  plan = json.object().put(kind, typed).finish()
  once = read_parts(json.object().put(kind, firsts).finish())
  slip = slip_for(1, plan)
  expect lacks(plan, []) == once
  expect History { slips: [slip], withdrawals: [], past: one_trip }.covered(read_parts(plan))
    == [once]
}
