import json

fn read_parts(text: Str) -> Parts { json.decode<Parts>(text) }

const lake: Str = `{"dates":["2027-05-03"],"destinations":["Lake"],"activities":["Hike","Swim"]}`
const swim: Str = `{"activities":["Swim"]}`

fn slip_for(accepted: Str, withdrawn: [Str] = []) -> Slip {
  Slip {
    child_id: ChildId(1),
    signer_is_guardian: true,
    accepted: read_parts(accepted),
    withdrawals: withdrawn.map(text => Withdrawal {
      parts: read_parts(text),
      recorded_by: AccountId(2),
      recorded_at: Moment.epoch(),
    }),
  }
}

test "only the differences are missing, in whatever order the plan lists its parts" {
  plan = `{"dates":["9999-12-31","2027-05-03"],"destinations":["lake"],"activities":["Swim","Row"]}`
  differences = `{"dates":["9999-12-31"],"activities":["Row"]}`
  expect missing(read_parts(plan), [slip_for(lake)]) == read_parts(differences)
  expect missing(read_parts(plan), [slip_for(differences), slip_for(lake)]).is_empty()
}

test "a withdrawn part is missing until it's signed for again" {
  withdrawn = slip_for(lake, [swim])
  expect missing(read_parts(lake), [withdrawn]) == read_parts(swim)
  expect missing(read_parts(lake), [withdrawn, slip_for(swim)]).is_empty()
}

test "a former guardian's slip covers nothing" {
  slip = Slip { ..slip_for(lake), signer_is_guardian: false }
  expect missing(read_parts(lake), [slip]) == read_parts(lake)
}
