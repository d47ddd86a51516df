fn read_parts(text: Str) -> Parts { json.decode<Parts>(text) }

test "a name matches whatever its case, and only in its own kind" {
  plan = read_parts(`{"destinations":["Zoo"],"transportation":["Canoe"],"activities":["Canoe"]}`)
  accepted = read_parts(`{"destinations":[" ZOO "],"activities":["canoe"]}`)
  expect plan.without(accepted) == read_parts(`{"transportation":["Canoe"]}`)
  expect plan.shared_with(accepted) == read_parts(`{"destinations":["Zoo"],"activities":["Canoe"]}`)
}

test "a plan needs a real date and a destination" {
  expect json.try_decode<Plan>(`{"dates":["2027-05-03"],"destinations":["Zoo"]}`) is not none
  expect json.try_decode<Plan>(
    each(
      `{}`,
      `{"dates":["2027-05-03"]}`,
      `{"destinations":["Zoo"]}`,
      `{"dates":["2027-02-30"],"destinations":["Zoo"]}`,
    )
  ) is none
}

test "a request names up to 50 parts of each kind" {
  kind = each("dates", "destinations", "transportation", "activities")
  count = each(0, 1, 50, 51)
  items: List<Text> = List.filled(count, "2027-05-03")
  sent = json.try_decode<SentParts>(json.object().put(kind, items).finish())
  expect (sent is not none) == (count == 1 or count == 50)
}
