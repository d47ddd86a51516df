# Slips After Trip Changes

This service keeps a school's permission slips, and decides which of them still count when a trip is edited, combined with another or divided. It asks guardians only about what has changed, tells the office whom to chase, and gives teachers a list of who may go. It's an HTTP service that keeps its data in Postgres.

A trip's plan is made of *parts*, which are its dates, destinations, transportation and activities. A slip records the parts that a guardian accepted, and a child is *cleared* when every part of the plan has consent. The service only lists what's needed, and sends nothing to guardians itself.

## Try it
These commands build the server, and start it on a new, empty database.

```sh
stet build
export ADMIN_TOKEN=$(openssl rand -hex 16)   # the first secretary's token
DATA=$(mktemp -d) kit/bin/with-database tmp/main &
until curl -s 127.0.0.1:8080/healthz; do sleep 1; done
```

In this example, two classes' trips are combined and then divided again.

```sh
as() { token=$1 route=$2; shift 2; curl -s "127.0.0.1:8080$route" -H "Authorization: Bearer $token" "$@"; echo; }
LAKE='{"dates": ["2030-05-03"], "destinations": ["Lake"], "transportation": ["Bus"], "activities": ["Swim"]}'
ZOO='{"dates": ["2030-05-03"], "destinations": ["Zoo"], "transportation": ["Bus"]}'

# The secretary adds Maria (account 2), her children Ann (1) and Ben (2), and a trip for each.
as $ADMIN_TOKEN /accounts --json '{"name": "Maria", "role": "guardian"}'
MARIA=$(as $ADMIN_TOKEN /accounts/2/token -X POST | cut -d'"' -f4)
as $ADMIN_TOKEN /children --json '{"name": "Ann", "class": "4A", "guardians": [2]}'
as $ADMIN_TOKEN /children --json '{"name": "Ben", "class": "5B", "guardians": [2]}'
as $ADMIN_TOKEN /trips --json '{"title": "Lake day", "children": [1], "plan": '"$LAKE"'}'
as $ADMIN_TOKEN /trips --json '{"title": "Zoo day", "children": [2], "plan": '"$ZOO"'}'

# Maria signs for both trips.
as $MARIA /trips/1/children/1/slips --json '{"accepts": '"$LAKE"'}'
as $MARIA /trips/2/children/2/slips --json '{"accepts": '"$ZOO"'}'

# They're combined into trip 3, to the lake. Ann is cleared, and Ben lacks only Lake and Swim.
as $ADMIN_TOKEN /trips/combine --json '{"trips": [1, 2], "title": "Lake day", "plan": '"$LAKE"'}'
as $ADMIN_TOKEN /trips/3/departure
as $MARIA /requests

# That's undone by dividing it into trips 4 and 5. Ben is cleared for the zoo on his first slip.
as $ADMIN_TOKEN /trips/3/divide --json '{"into": [
  {"title": "Lake day", "children": [1], "resumes": 1, "plan": '"$LAKE"'},
  {"title": "Zoo day", "children": [2], "resumes": 2, "plan": '"$ZOO"'}]}'
as $ADMIN_TOKEN /trips/5/departure
```

Stop the server with `kill $!`. For a real school, set `DATABASE_URL` to a database on Postgres 14 or later, and run `tmp/main`. It creates its own tables, after which a build from before corrections could be taken back won't start. It listens on 127.0.0.1:8080, unless you set `HOST` or `PORT`.

## What a secretary does
- **To change a trip,** edit it. Guardians are asked about the new parts alone, and editing it back revives their earlier slips. To call it off, empty its roster.
- **To combine or divide trips,** give each new trip a plan. The new trips replace the old ones, and keep their slips. To undo a division, combine it. To undo a combination, divide it, and give each new trip `resumes`, the id of the old trip that it takes up again.
- **To fix a misspelled name,** send a correction, so that nobody has to sign again. The service takes your word that it's only the spelling, so correcting Museum to Rafting would clear children for rafting. For a real change, edit the plan.
- **To take back a mistaken correction,** correct it the other way. Editing the plan doesn't take it back, and nor does going by way of a third name.
- **To record a guardian's no,** send a withdrawal or a refusal. A withdrawal takes back only that guardian's own consent. A refusal needs no earlier slip, and holds the child back whoever else signs, until the same guardian accepts the part.
- **To record what came on paper,** add `guardian_id`. A slip for something that the guardian has withdrawn or refused gets 409 `was_withdrawn`, which names the parts, and isn't saved. If it was signed after that no, send it again with `"signed_again": true`. Otherwise leave those parts out.

Correcting one name many hundreds of times slows the departure list, the chase list and guardians' requests.

## What can still clear a child
The rules allow each of these, though a guardian said no or never said yes.

- **Parts are accepted one by one.** If Maria signs for Swim at the Pool, and Tom then signs for the move to the Lake, Ann is cleared to swim in the lake.
- **An old paper can undo a no without `signed_again`.** That happens if it's entered on a trip that the guardian's earlier slip doesn't count for, or in a spelling that the plan is only corrected to afterward.
- **A withdrawal of everything doesn't stand against later slips.** A later one for another trip counts in full once the two are combined. And a repeat that an older build answered with 204, but didn't store, takes nothing until it's sent again.
- **A refusal leaves alone another half of a division that the child is already on.**
- **Resuming the other trip drops an earlier withdrawal,** and also an earlier refusal if the resumed trip had the child.
- **A correction goes by the name alone.** It reaches a different part of that name on a trip that's combined with its own, and one that's added later. If one trip corrects Lunch to Tour and another Tour to Walk, a slip for Lunch covers Walk once they're combined, unless the first had already corrected a Tour of its own.
- **A no only gains later spellings.** If Maria refuses Science Museum, and Sceince Museum is corrected to that afterward, a plan that has Sceince Museum isn't refused.
- **A mistaken correction clears children until it's taken back,** and goes on doing so on another half, until it's taken back there too.
- **A slip from between a correction and its reversal counts for both names,** if it has the mistaken one. That's so even if it was for another trip that's combined with this one. To withdraw both afterward, name both or withdraw everything. What came between goes by the database's clock.

## Routes
An account is a `guardian`, a `teacher` or a `secretary`. Teachers and secretaries are staff, who see the whole school, and can be guardians too. A guardian sees only their own children.

| Route | Who | Body, or what it returns |
|-|-|-|
| `POST /accounts`, `GET /accounts` | Secretary | `name`, `role` |
| `POST /accounts/:id/token` | Secretary | Returns a new token, and ends the last |
| `POST /children`, `PATCH /children/:id` | Secretary | `name`, `class`, `guardians` |
| `GET /children` | All | Takes `?class=4A` |
| `POST /trips`, `PATCH /trips/:id` | Secretary | `title`, `plan`, `children` |
| `POST /trips/:id/corrections` | Secretary | `kind` (`destinations`, `transportation` or `activities`), `from`, `to`. Returns the trip |
| `POST /trips/combine` | Secretary | `trips`, and the new trip's `title` and `plan` |
| `POST /trips/:id/divide` | Secretary | `into`, a list of new trips, each with `title`, `plan`, `children` and optionally `resumes` |
| `GET /trips`, `GET /trips/:id` | All | Each has `made_from` and `replaced_by` too |
| `GET /trips/:id/departure` | Staff | Who's `cleared`, and who's `not_cleared`, with what's `missing` and which of that is `refused` |
| `GET /trips/:id/chase` | Secretary | `items`, with each `guardian` to ask and what's `missing` for their `children`, and the children with `no_guardian` |
| `GET /requests` | All | What's `missing` for the caller's own children |
| `GET /trips/:id/children/:child` | All | `cleared`, `missing`, `refused`, `withdrawals`, `refusals`, `corrections`, and for each of the `slips`, whether it `counts` and what it `covers` |
| `POST /trips/:id/children/:child/slips` | The child's guardian | `accepts`, and optionally `signed_again` |
| `POST /trips/:id/children/:child/withdrawals` | The child's guardian | `parts`, or just `{}` to withdraw everything |
| `POST /trips/:id/children/:child/refusals` | The child's guardian | `parts`, or just `{}` to refuse the whole plan |

Parts always have the same shape as a `plan`, so a guardian can send `missing` back as `accepts`. A PATCH changes only the fields that it names, and replaces a list whole. The lists of accounts, children and trips come in pages of 100, so pass a page's `next` as `?after=`. To lock someone out, issue them a new token and discard it. An error is `{"error": …}`, often with a `code`. NOTES.md has the finer rules and the limits.

## What's proved, and what's only tested
A proof can't see what a SQL statement returns or saves. So each proof starts from the slips, withdrawals, refusals and spellings that were found for a trip, and promises nothing about those that `resumes` has dropped. A no to named parts is passed on to each trip that's made from its own, and *stands* there until its guardian accepts the part.

**These are proved:**
- The departure list clears a child exactly when every part of the plan has consent. A part has consent when a current guardian accepted it, hasn't withdrawn it since and has no withdrawal of it that stands, and no current guardian's refusal of it stands.
- The list shows exactly what each other child lacks and what's refused, and it leaves out or repeats nobody. A child's own page says the same, and shows exactly what each slip covers.
- Until a trip has ended, a guardian is asked for exactly what their child lacks, unless a part is refused. Signing for just that clears the child. The chase list has those same requests.
- Dropping parts from a plan never makes a child lack anything new. Going back to an earlier plan asks again only for what was withdrawn or refused meanwhile, so long as the trip carries on from the earlier one alone, the guardians and corrections are the same, and no earlier no has gained a spelling or been carried over.
- If everyone who accepted a part has since withdrawn it, the child isn't cleared for it. Combining trips cancels no withdrawal of a named part, and a withdrawal takes nothing from anyone else's slip.
- A refusal that stands holds the child back, whatever anyone else signs. Its maker's later yes on that trip ends it, and no withdrawal ends it or brings it back.
- A correction asks nobody to sign again, unless a guardian had said no to the new spelling. It clears nobody new, unless a slip already had that spelling. Both leave out a correction that takes one back, a refusal that was carried over, and a no that gains spellings from other trips.
- A paper slip needs `signed_again` for a part that its guardian still refuses, or accepted for this trip and took back.
- A withdrawal or a refusal that succeeds was saved as it was sent, with the other spellings of the parts that it names. The exception is a withdrawal of everything when that guardian's slips for the trip were void already. No quota stops a withdrawal of everything.
- Only a child's guardian, or a secretary in their name, signs, withdraws or refuses. This trusts the sign-in to name the caller.
- A replaced trip is never edited, corrected, signed for, refused for or regrouped. A combined trip has each child once, and a division loses and adds none.

**The database checks these on every write,** whichever program sends it. A slip, a withdrawal or a refusal is in the name of a current guardian. Neither those nor a correction is ever altered or deleted. A replaced trip doesn't change, no child is on a roster twice, and no regrouping leaves a child out.

**These are only tested:**
- The service finds the right slips, withdrawals, refusals and guardians for a trip, however it was combined, divided or resumed, and saves what it's given. A plain model of the school office checks every list and page after each step of random histories.
- It works out which corrections hold, which were taken back, which spellings a no gains, which refusals are carried over, and what withdrawing everything takes by way of other trips.
- Each way of undoing a combination or a division gives a trip that carries on from the earlier one alone.
- Valid requests are accepted, signing in works, and no family sees another's children.
- Lists are in the right order, errors have the right codes, the limits hold, and callers can act at the same time.
- The departure list answers for the largest trip, and whatever one guardian has recorded.

To check all of that, run `stet prove --thorough`, and then `stet test --thorough --scripts`. The two scripts in slow/ are run by hand after `stet build`, as in the line below. That one asks for the longest lists that the limits allow, for which the server needs about 1.4 GB.

    PROGRAM=tmp/main URL=http://127.0.0.1:8080 DATA=$(mktemp -d) kit/bin/with-database slow/longest_lists.py
