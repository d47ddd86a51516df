// Tests the whole server against the model in office.tests.
import keys
import server/scenarios
import ./office_driver { Action, agrees_after }
import ./school
import ./terms { busy_term, fickle_term, misspelled_term, quarrelsome_term }

with scenarios
with Keys, keys.KeyChecks = school.fake_keys()

type Actions = List<Action> where it.size <= 30

test "every list, request and child's page agrees with the office's folders" (actions: Actions) {
  set_time_limit(5m)
  agrees_after(actions)
}

test "the server and the office agree through a busy term" {
  set_time_limit(5m)
  agrees_after(busy_term(each(0..24)))
}

test "the server and the office agree while a guardian changes their mind between regroupings" {
  set_time_limit(5m)
  agrees_after(fickle_term(each(0..24)))
}

test "the server and the office agree while guardians refuse and relent between regroupings" {
  set_time_limit(5m)
  agrees_after(quarrelsome_term(each(0..24)))
}

test "the server and the office agree while spellings are corrected between regroupings" {
  set_time_limit(5m)
  agrees_after(misspelled_term(each(0..24)))
}
