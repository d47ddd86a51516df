# Slips After Trip Changes

An HTTP service on Postgres that decides which signed permission slips still count when school trips are edited, combined or divided.

A trip's plan is made of *parts*: dates, destinations, transportation and activities. A slip records the parts that a guardian accepted. The service compares a child's slips with the plan as it now stands, asks their guardians for the differences alone, and gives teachers a departure list. A guardian can also refuse parts, which holds the child back whoever else signs, and the office gets a list of whom to chase. A secretary can correct a misspelled name without asking anyone to sign again.

## Running it
Build it with `stet build`. It needs Postgres 14 or later, and creates its own tables. A build from before corrections could be taken back won't start on them, since it would clear children by those. It listens on 127.0.0.1:8080, unless you set `HOST` or `PORT`.

    export ADMIN_TOKEN=$(openssl rand -hex 16)   # the first secretary's token
    DATABASE_URL=postgres://localhost/slips tmp/main &

Then try it:

```sh
as() { token=$1 route=$2; shift 2; curl -s "127.0.0.1:8080$route" -H "Authorization: Bearer $token" "$@"; echo; }

# The secretary adds a guardian, a child and a trip.
as $ADMIN_TOKEN /accounts --json '{"name": "Maria", "role": "guardian"}'
MARIA=$(as $ADMIN_TOKEN /accounts/2/token -X POST | cut -d'"' -f4)
as $ADMIN_TOKEN /children --json '{"name": "Ann", "class": "4A", "guardians": [2]}'
PLAN='{"dates": ["2030-05-03"], "destinations": ["Lake"], "transportation": ["Bus"], "activities": ["Hike", "Swim"]}'
as $ADMIN_TOKEN /trips --json '{"title": "Lake day", "children": [1], "plan": '"$PLAN"'}'

# Maria signs. Then the bus becomes a train, and she's asked about the train alone.
as $MARIA /trips/1/children/1/slips --json '{"accepts": '"$PLAN"'}'
as $ADMIN_TOKEN /trips/1 -X PATCH --json '{"plan": {"transportation": ["Train"]}}'
as $MARIA /requests

# It's the bus after all, so Ann may go on her first slip.
as $ADMIN_TOKEN /trips/1 -X PATCH --json '{"plan": {"transportation": ["Bus"]}}'
as $ADMIN_TOKEN /trips/1/departure
```

## Routes
An account is a `guardian`, a `teacher` or a `secretary`. Teachers and secretaries are staff, who see the whole school. A guardian sees only their own children. Staff can be guardians too.

| Route | Who | Body, or what it returns |
|-|-|-|
| `POST /accounts`, `GET /accounts` | Secretary | `name`, `role` |
| `POST /accounts/:id/token` | Secretary | Returns a new token, and ends the last. To lock someone out, discard the new one. The first secretary's is only replaced by changing `ADMIN_TOKEN` and restarting |
| `POST /children`, `PATCH /children/:id` | Secretary | `name`, `class`, `guardians` |
| `GET /children` | All | Takes `?class=4A` |
| `POST /trips`, `PATCH /trips/:id` | Secretary | `title`, `plan`, `children` |
| `POST /trips/:id/corrections` | Secretary | `kind` (`destinations`, `transportation` or `activities`), `from` and `to`. Returns the trip |
| `POST /trips/combine` | Secretary | `trips`, and the new trip's `title` and `plan` |
| `POST /trips/:id/divide` | Secretary | `into`, a list of new trips, each with `title`, `plan`, `children` and optionally `resumes` |
| `GET /trips`, `GET /trips/:id` | All | Each has `made_from` and `replaced_by` too |
| `GET /trips/:id/departure` | Staff | Who's `cleared`, and who's `not_cleared`, with what's `missing` and which of that is `refused` |
| `GET /trips/:id/chase` | Secretary | `items` has each `guardian` who has a request for the trip, with their `children` and what's `missing` for each. `no_guardian` has the children who have none |
| `GET /requests` | All | What's `missing` for the caller's own children, on each trip that hasn't ended and has no part that's refused for that child |
| `GET /trips/:id/children/:child` | All | `cleared`, `missing`, `refused`, the `withdrawals`, the `refusals`, the `corrections`, and for each of the `slips`, whether it `counts` and what it `covers` |
| `POST /trips/:id/children/:child/slips` | The child's guardian | `accepts`, and optionally `signed_again` |
| `POST /trips/:id/children/:child/withdrawals` | The child's guardian | `parts`, or just `{}` to withdraw everything |
| `POST /trips/:id/children/:child/refusals` | The child's guardian | `parts`, or just `{}` to refuse the whole plan as it now stands |

- `plan`, `accepts`, `parts`, `covers`, `refused` and `missing` have one shape, so a guardian can send `missing` back as `accepts`.
- A withdrawal takes back a guardian's own consent. A refusal needs no earlier slip, and overrides everyone's until the same guardian accepts the part. It stays on the child's page after that. Naming a part that isn't in the plan gets 409 `not_in_plan`, and a guardian's 101st for one child on one trip gets 409 `too_many_refusals`.
- A correction puts `to` wherever the plan has `from` in that kind, and slips in the old spelling cover the new one, even if they're recorded later. It holds for its own trip and those made from it, as a slip does, and every paper still reads as it was written. A withdrawal or a refusal that still stands gains the new spelling on every trip that it reaches, even one without the correction. That wins over nobody having to sign again, and over undoing a combination. A `from` that isn't in the plan gets 409 `not_in_plan`, a `to` that's another of its parts of that kind gets 409 `already_in_plan`, and a replaced trip gets 409 `trip_replaced`.
- **The service takes the secretary's word that it's only the spelling.** Correcting "Museum" to "Rafting" would clear children for rafting. For a real change, edit the plan, which makes a new part that needs consent.
- **To take back a mistaken correction, correct it the other way:** "Rafting" to "Museum". The first then counts for nothing on that trip and those made from it, and the second only for papers that were recorded between the two. Both stay on the child's page. **Only this exact reversal takes one back.** Editing the plan doesn't, and nor does going by way of a third name.
- The chase list has guardians by name and then id, and children by id. Both of its lists are empty once the trip has ended.
- A secretary records a slip, a withdrawal or a refusal that came on paper by adding `guardian_id`.
- The service can't know when a paper was signed, so it asks. A slip that a secretary records for someone else gets 409 `was_withdrawn`, and isn't saved, if it accepts a part that the guardian had accepted for the trip, but has withdrawn and not given again, or one that they still refuse. The message names those parts. If the paper was signed after the withdrawal or refusal, send it again with `"signed_again": true`. Otherwise leave those parts out. A guardian's own slip never needs that field.
- A PATCH changes only the fields that it names, and replaces a list whole.
- To undo an edit, edit it back. To undo a division, combine it. To undo a combination, divide it, and give each new trip `resumes`, the id of the old trip that it takes up again.
- `resumes` may name any earlier trip whose slips count for the divided one. Any other id gets 409 `cannot_resume`. The new trip keeps that trip's slips and withdrawals, and those recorded for the trips that it became on the way here. It drops what the other trips had before they were joined with it, except that a refusal which still stands is carried over for each child who wasn't on the resumed trip. Without `resumes`, it inherits everything.
- The lists of accounts, children and trips come in pages of 100. Pass a page's `next` as `?after=`.
- A write that's retried within a day with the same `Idempotency-Key` header is done once, apart from issuing a token.
- A guardian may record 10,000 slips, withdrawals and refusals in all, whose parts come to 8 MB as JSON. For a withdrawal or a refusal, that includes the other spellings that corrections had given them. An ordinary slip has about 150 bytes. Once they reach either limit, a slip, a refusal or a withdrawal of named parts gets 409 `too_much_recorded`, even from a secretary in their name. Withdrawing everything is never refused.
- An error is `{"error": …}`, often with a `code`. NOTES.md has the finer rules and the limits.

## What can still clear a child
The rules allow each of these, though a guardian said no or never said yes.

- **Parts are accepted one by one.** If Maria signs for Swim at the Pool, and Tom then signs for the move to the Lake, Ann is cleared to swim in the lake.
- **An old paper can undo a no without `signed_again`.** That happens if it's entered on a trip that the guardian's earlier slip doesn't count for, or in a spelling that the plan is only corrected to afterward.
- **A withdrawal of everything doesn't stand against later slips.** A later one for another trip counts in full once the two are combined. And a repeat that an older build answered with 204, but didn't store, takes nothing until it's sent again.
- **A refusal leaves alone another half that the child is already on.**
- **Resuming the other trip drops an earlier withdrawal,** and also an earlier refusal if the resumed trip had the child.
- **A correction goes by the name alone.** It reaches a different part of that name on a trip that's combined with its own, and one that's added later. If one trip corrects Lunch to Tour and another Tour to Walk, a slip for Lunch covers Walk once they're combined, unless the first had already corrected a Tour of its own.
- **A no only gains later spellings.** If Maria refuses Science Museum, and Sceince Museum is corrected to that afterward, a plan that has Sceince Museum isn't refused.
- **A mistaken correction clears children until it's taken back,** and goes on doing so on another half, until it's taken back there too.
- **A slip from between a correction and its reversal counts for both names,** if it has the mistaken one. That's so even if it was for another trip that's combined with this one. To withdraw both afterward, name both or withdraw everything. What came between goes by the database's clock.

## What's proved, and what isn't
A proof can't see what a SQL statement returns or saves. So each of these starts from the trips, children and papers (slips, withdrawals and refusals) that were found for a trip, and ends at what's put in a reply or handed over to be saved.

Three things apply to all of them:
- **Spellings.** A paper also counts for any spelling that its own has been corrected to. A withdrawal or a refusal counts for the other spellings that it was saved with, too. Working out which corrections hold for a trip, which have been taken back, how they follow on from each other, and which spellings a no gains from other trips' corrections, is only tested.
- **Dropped papers.** A trip that `resumes` another drops the other trips' papers and corrections, and nothing is promised about those. Finding the refusals that are carried over is only tested.
- **What still stands.** A withdrawal or a refusal is passed on to each trip that's made from its own, until that guardian accepts the part on one of them. So one that's made before a division has to be answered on each half, or it still stands when they're combined again.

**Proved, about who's cleared:**
- The departure list clears a child exactly when every part of the plan has consent. A part has consent when a current guardian accepted it on a slip for that child, hasn't withdrawn it since, and has no withdrawal of it that still stands. It has none while any current guardian's refusal of it stands.
- For every other child, the list shows exactly what's missing and what's refused, once each. It leaves nobody off the roster that it's given, and adds or repeats nobody.
- A child's own page says the same, and shows exactly what each slip still covers.
- `GET /requests` asks about a child and a trip exactly when the child is on its roster, lacks something and has no part of its plan refused, and it hasn't ended. It asks for the missing parts, and no others.
- The chase list judges every child on the roster by that same rule. It gives each guardian the requests for their own children and no others, and leaves out a guardian who has none. `no_guardian` has exactly the children without one, until the trip has ended.
- A guardian who signs for just what they're asked clears the child. A child with no slip isn't cleared.
- Dropping parts from a plan never makes a child lack anything new.
- Going back to an earlier plan asks again only for what was withdrawn or refused in the meantime. If nothing was recorded in the meantime, each child lacks exactly what they lacked before. Both assume that the guardians and corrections haven't changed, that no withdrawal or refusal has gained a spelling or been carried over, and that the trip carries on from the old one alone, with its papers. That each way of undoing gives such a trip is only tested.

**Proved, about withdrawals:**
- If every guardian who accepted a part has since withdrawn it, by name or by withdrawing everything, no plan with that part clears the child. If they've all withdrawn everything from every trip that they signed for, the child lacks every part of any plan. Withdrawing everything takes each part of a slip that it voids from the guardian's other earlier slips, wherever both count. That it does so where the voided slip doesn't count, as on the other half of a division, is only tested.
- Combining trips cancels no withdrawal of a named part. While the withdrawal stands, none of that guardian's slips covers the part. The child then lacks it, unless another guardian has accepted it.
- A slip that's recorded in someone else's name needs `signed_again` if it accepts a part that they still refuse, or that they accepted for this trip and have taken back. It can still undo a withdrawal unasked if their earlier slip doesn't count for this trip. It can undo a withdrawal or a refusal unasked if it has a spelling that the plan is only corrected to afterward.
- A withdrawal gives no consent, and takes none from another guardian's slip or another child's.
- A withdrawal that's answered with success was saved as it was sent, unless it's of everything and all of that guardian's slips that count for the trip were void already. That it's still saved then, if it could take from a slip for another trip, is only tested.
- Once its sender is admitted, it's judged `never_accepted` exactly when it names a part that's on none of that guardian's slips in any spelling, or they have no slip. No quota stops a withdrawal of everything, and every other paper is checked against the guardian's quota before it's saved.

**Proved, about refusals:**
- While a current guardian's refusal of a part of the plan stands, the child lacks it and no slip covers it, whatever anyone else has signed. The same goes for the other halves of a division that the refusal reached, and for the trips that it was carried onto.
- A part isn't refused once each current guardian who refused it has since accepted it on this trip, in the plan's spelling or one that was corrected to it.
- No withdrawal ends a refusal, or brings one back.
- A refusal that's answered with success was saved with just the parts that it named, all of which were in the plan, or else with the whole plan.

**Proved, about corrections.** The first two are about a correction that only gives the new spelling to what had the old. So they leave out a reversal, a part whose refusal was carried over, and a no that gains further spellings from other trips.
- After one more correction, a child lacks nothing that they didn't lack before in its old spelling. That's so unless a withdrawal or a refusal is already about the new spelling, even one that has been answered. Those cases are only tested.
- What was missing or refused before a correction still is, in its new spelling. That's so unless one of the child's slips already has the new spelling, even one that was withdrawn.
- A refusal, or a withdrawal of named parts, is saved with the other spellings that those parts have on its trip at the time. It holds for those on any trip that it reaches. That it also holds for the spelling of a later correction, on a trip without that correction, is only tested.
- A correction is only saved if `from` is in the plan and `to` isn't another of its parts. The plan is saved along with it, and has the same parts but for that one.

**Proved, about what's saved.** The first two cover routes that are added later too.
- A slip, a withdrawal or a refusal is only saved once the same transaction has found that it's in the name of that child's guardian, and that the caller is that guardian or a secretary. This trusts the sign-in to name the caller.
- A trip is only edited, corrected, signed or refused for, combined or divided once the same transaction has found that it hasn't been replaced.
- A combined trip is given a roster with each child of the old trips once, and nobody else. The check on a division passes exactly when it loses no child and adds none, and nothing is saved before it passes. A trip is only resumed if it was found in the divided one's past.

**Checked by the database on every write,** whichever program sends it:
- A slip, a withdrawal or a refusal is in the name of a current guardian of the child, and is recorded by them or a secretary. It's never altered or deleted.
- A replaced trip's title, plan, roster and `made_from` don't change, and it gets no new slip, refusal or correction.
- A correction is never altered or deleted.
- No child is on one roster twice, and a combination or a division leaves no child out.

**Only tested:**
- Finding the slips, withdrawals, refusals and guardians that bear on a trip, including through combinations, divisions and `resumes`; finding its past, and the trips that a withdrawal or a refusal was made on or reached; finding a guardian's children and their trips; and that the statements save what they're given. A plain model of the school office checks every departure list, chase list, request and child's page after each step. It has guardians who change, papers that a secretary records, and withdrawals for children off the roster and on replaced trips. It also combines trips and divides them back, and checks that their departure lists are as they were.
- Which corrections hold for a trip, and so that one changes nothing on an unrelated trip; and the other spellings that a withdrawal of everything takes. The model checks those. How corrections follow on from each other is checked on drawn sequences of them, on one half of a division and on both.
- That withdrawing everything leaves no more consent than naming each part, that resuming a trip without the child frees them from no refusal, that a correction which was taken back clears nobody for the mistaken spelling, and that a standing no gains a later spelling. The model checks each, and src/must_hold.tests also tries them on drawn histories without it.
- That a valid slip, withdrawal, refusal, correction or edit is accepted, and which parts `was_withdrawn` names, which that model checks too.
- Signing in, replacing a token, and who may see what. One test calls each route as each kind of caller. Another changes a child's details, trip, slip, withdrawal or refusal, and checks that no reply to another family's guardian differs.
- Which spellings are the same name, which of them is shown, the order of lists, each error's status and code, and the limits.
- That the departure list answers whatever one guardian has recorded. A script fills the quota in the costliest ways that we know, and adds 20 children's worth of records from before there was one. slow/corrected_flood.py also corrects each name, on the child's trip and on another half, and is run by hand like the last script below.
- Callers who act at the same time, and the largest trip, which a script runs through the built program.
- The longest chase list and departure list that the limits allow, for which the server needs about 1.4 GB. That script takes two minutes, so run it by hand after `stet build`: `PROGRAM=tmp/main URL=http://127.0.0.1:8080 DATA=$(mktemp -d) kit/bin/with-database slow/longest_lists.py`.
