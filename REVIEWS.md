# Reviews

Bugs 1 to 3 below have since been fixed, and so have the owner's points 3 and 10. README.md lists what can still clear a child.

## 2027-01-08, at a8afda3
Two bugs, both where corrections meet combined or divided trips. Each clears a child who shouldn't go. Everything below was seen over HTTP, with `stet run`. Maria and Tom are Ann's guardians, and every plan has the same date and a bus.

### Bugs
**1. A refusal or a withdrawal that's older than a correction is escaped by dropping the correction.**
1. Trips A and B both go to Sceince Museum, and Ann is on A. Maria refuses Sceince Museum on A.
2. The secretary corrects it to Science Museum on B, and combines A and B under that plan. Tom signs for all of it. Ann isn't cleared, and Science Museum is `refused`, which is right.
3. The secretary divides the trip back, resuming A and B, and keeps Science Museum in both plans. Ann is on the one that resumes A.

- **Right answer:** Science Museum is still refused. Maria has never said yes, and the plan hasn't changed since step 2. Rules 12 and 13 in NOTES.md say so, and NOTES.md says that a no isn't escaped "by dropping the correction". The sentence before that one speaks only of spellings from "when it was recorded", but no owner would want the earlier refusal to be the weaker one.
- **What it did:** Ann is `cleared` on the departure list and on her page, which still lists Maria's refusal. Maria is asked nothing. If Maria refuses after step 2 instead, it holds.
- **With a withdrawal (rule 5):** Maria signs A as Science Museum, and again after it's edited to Sceince Museum, and then withdraws Sceince Museum. Follow steps 2 and 3 without Tom. Ann lacks the museum after step 2, and is cleared after step 3.
- **By moving the child:** divide a trip into a half with Sceince Museum and one with Science Museum. Maria refuses it on the first, which is then corrected. Move Ann to the second, and have Tom sign. She's cleared.

**2. A correction on another trip makes a slip for one part cover a different one, depending on when it was made.**
1. Trip A has the activities Tour and Lunch. Maria signs for everything but Tour. An unrelated trip B has the activity "tour".
2. On A, correct Tour to Walk, and then Lunch to Tour. Ann lacks Walk, which is right.
3. On B, correct "tour" to "Tour", which changes only its case.
4. Combine A and B, with the activities Walk and Tour.

- **Right answer:** Ann lacks Walk, which nobody has accepted in any spelling (rule 1). NOTES.md gives this very case, "a slip for Lunch doesn't cover Walk", and adds that between trips that were apart "the order doesn't matter".
- **What it did:** Ann is cleared. With step 3 before step 2, or left out, she lacks Walk.
- **Also:** divide A in two after step 1, make step 2's corrections on each half, and combine them. Ann lacks Walk on her half, and is cleared once they're combined.

### For the owner to decide
README.md or NOTES.md allows each of these, but each could hurt a family.

A child goes, though a guardian said no or never said yes:
1. **An old paper can undo a no without `signed_again`.** Maria has refused or withdrawn Sceince Museum. The secretary enters her old paper, and gets 409 `was_withdrawn`. Typed as Science Museum it gets 201, and correcting the plan afterward clears Ann, with no warning.
2. **So can one that's entered on another trip.** Maria signs on one half of a division, and withdraws Swim. Ann moves to the other half, where Maria's old paper gets 201 and clears her. The same paper on an unrelated trip clears her after a withdrawal of everything, once the two are combined.
3. **Resuming the other trip drops a refusal.** Maria refuses Swim on A. A and B are combined, Tom signs, and they're divided back with Ann on B's side. She's cleared to swim, and her page doesn't show the refusal.
4. **A refusal on one half leaves the other alone** if Ann is on both, so Tom's slip still clears her to swim there.
5. **A correction reaches another trip's part of the same name** (NOTES.md's first question). A's Park is corrected to Lake Park. Ann's only slip is for B's Park, and clears her for both once A and B are combined.
6. **Parts are accepted one by one.** Maria signs for Swim at the Pool. It moves to the Lake, Tom signs for Lake alone, and Ann is cleared.

A child is held back by a refusal, and so is on no chase list and in nobody's requests:

7. **An answered refusal comes back in another spelling.** Maria refuses the corrected plan, and then signs for it. It's refused again if the trip is divided back with its old plan. So it is if her half was corrected to The Science Museum, and is combined under the other half's Science Museum.
8. **An answered refusal comes back from an empty half.** Maria refuses Swim, the trip is divided, and she accepts it on Ann's half. Combining the halves refuses it again, though Ann was never on the other.
9. **A correction to a spelling that was once refused** takes a cleared child off the list (NOTES.md's second question).

### What else was tried
These gave the right answers:
- A stranger, a teacher and a bad token on the routes for papers, lists, corrections and tokens.
- Misspelled and null fields, the first and last dates, huge ids, and odd names in corrections.
- One correction sent eight times at once with one key, and again after a restart. A slip retried after a withdrawal. The lists were the same after the restart.
- 200 guardians signing, 28 at a time, during a correction.
- 1,000 children with the largest plan and 150 corrections, whose lists took about 5 s each.
- 20 trips combined and divided back 30 times, after which a departure list took 0.2 s.

One trip was also combined and divided in three over and over, with two pieces each time resuming a random earlier trip. It was quick for 30 rounds, but in the 52nd a division ran out of memory and got 500, and the departure list took 7 s. No school would do that, so it isn't counted as a bug.

## 2027-01-08, second review, at c97ffb2
One more bug, which needs no corrections. It clears a child who shouldn't go. The two above are still open, and weren't tried again. Everything below was seen over HTTP, on the built program. Maria and Tom are Ann's guardians, and every plan is 2030-05-03, Lake, Bus, Hike and Swim unless it says otherwise.

### Bug
**3. A withdrawal of everything is escaped by moving the child back to the other half.**
1. Before anyone signs, a trip is divided into two groups with the same plan. Ann is in the first, and Maria signs for it.
2. The secretary moves Ann to the second group. Maria is asked again, and signs there.
3. Maria withdraws everything on the second group, with `{}`, and gets 204. Ann lacks all five parts.
4. The secretary moves Ann back to the first group.

- **Right answer:** Ann lacks all five parts. Maria's last word was no, on the only trip that Ann was on, and she hasn't signed again (rule 5 in NOTES.md). NOTES.md says that withdrawing everything is "as good as naming each part of those slips", and that a withdrawal "holds for trips that share a past with its own". README.md's proved section says that it withdraws each part "even if an earlier slip for another trip has that part too".
- **What it did:** Ann is `cleared` on the departure list and on her page, which lists Maria's withdrawal. Maria is asked nothing.
- **For comparison:** Ann lacks all five if Maria names them in step 3, if she had also signed before the division, or if the two groups are then combined.

### For the owner to decide
NOTES.md allows both of these, but each could hurt a family.

10. **A withdrawal of everything can get 204 and do nothing.** Maria signs, and withdraws everything. The trip is divided, and she signs again on Ann's half. Ann is moved to the other half, where Maria withdraws everything again. Moved back, Ann is cleared.
11. **An answered refusal comes back when the child is moved.** Maria signs, and the trip is divided. She refuses Swim on Ann's half, and then accepts it there, so Ann is cleared. Moved to the other half, Ann has Swim `refused`, and nobody is chased. It's also refused again if Maria accepts it only after the move, and the halves are then combined.

### What else was tried
These gave the right answers:
- 300 random histories of 30 steps, half of them with corrections, checked by comparing answers before and after each step. Dividing changed nobody's standing, and nor did undoing a division or a combination. Signing for what's missing cleared the child. No slip took consent away, and no withdrawal gave any or ended a refusal. A named withdrawal or a refusal reached the other halves, and a correction to a new name changed only the spelling, on its own trip.
- Two copies of the server on one database. A replaced token ended on both, and a retry sent to the other copy was done once. 150 races lost nothing: a refusal against a division of the other half, a withdrawal against a combination, and two edits against a correction.
- 1,000 families signing, withdrawing and refusing, 12 at a time, while the trip was edited and its lists were read. No request failed.
- Database connections cut again and again during 90 slips with keys. Each was saved once, after 503s and retries.
- One key used by two guardians, for two children and on two routes.
- The other guardian's page, requests, slip, refusal and withdrawal, after the first had filled the 8 MB on one child. Each took under 2 s. A retry then gets 409 `already_done` in place of the first reply, which is too large to keep.
- 1,000 children with up to 20 slips each, whose departure lists took 2 s at most.
- Data from the build at 5501a70, after the upgrade. Of 345 answers one changed, to lack a withdrawn part. The old build then wouldn't start.
- Empty, repeated and malformed JSON in withdrawals and refusals, bad edits, names that look like SQL or templates, the `class` filter, paging, trips that end yesterday and today, and a former guardian.

Two things weren't counted as bugs:
- Rule 10 has a limit. One guardian had 9,500 answered refusals of 151 parts, stored by SQL within the quotas, and the trip was divided in 20 and combined over and over. Its departure list took 5 s after 13 rounds, and got 500 for CPU time after 40. After 45, so did Tom's refusal. No school would regroup that often.
- "İzmir" and "izmir" are different parts, as are "IŞIK" and "ışık", though in Turkish they differ only in case. A slip for one leaves the other missing, which is the safe side.
