# Notes
A *paper* is a slip, a withdrawal or a refusal, and a *no* is a withdrawal or a refusal.

## Rules that must always hold
1. A child is cleared only when a guardian has accepted every date, destination, means of transportation and activity of the trip as it now stands.
2. A guardian is asked for what's missing and nothing else, and signing for just that clears the child. While any part of the plan is refused, none of the child's guardians is asked. The chase list shows exactly what each guardian's own requests show for that trip.
3. Dropping an activity never voids a slip, and undoing a change revives the earlier consent. Combining trips, and then dividing them back with `resumes` and their old plans and rosters, leaves every child lacking exactly what they lacked before, if nothing else changed meanwhile.
4. Consent that was withdrawn never comes back, unless a guardian signs again. Combining trips never cancels a withdrawal of a named part, and withdrawing everything leaves no more of a guardian's earlier consent than naming each part would.
5. A child is never cleared while a current guardian's refusal of any part of the plan stands, whatever anyone else signs. Resuming a trip that the child wasn't on never frees them from it. It's never altered or deleted, only its maker's later yes ends it, and no withdrawal brings it back.
6. Nobody has to sign again just because a spelling was corrected, unless a guardian has said no to either spelling. A no outlasts a correction, and that wins over undoing a combination (rule 3).
7. A correction changes nothing on an unrelated trip. Where it has been taken back, it clears nobody for the mistaken spelling.
8. A combined trip lists each child once, no child is lost when trips are combined or divided, and a trip that has been replaced never changes.
9. Only a child's own guardian, or the secretary on their behalf, signs, withdraws or refuses. No guardian sees another family's children, and a token that has been replaced never works again.
10. Nothing that one guardian records keeps a teacher from the departure list.

## Other rules

### Plans and slips
- A plan needs a date and a destination. A trip of several days lists each one.
- Two names are the same part if they're of the same kind, and differ only in case, outer spaces or how an accent was typed. A part that a plan names twice is listed once in `missing` and `covers`, in its first spelling and place, and the plan stays as it was typed.
- To have swimming asked about again when it moves from the pool to the lake, give it another name, such as "lake swimming".
- A slip may accept only some of the plan, or parts that aren't in it, which count if they're added.
- Without a refusal, either guardian's consent is enough.
- A slip or a refusal doesn't count while its maker isn't the child's guardian, and counts again if the link is restored. A child who's taken off a roster keeps their slips.
- A slip that a secretary records for someone else needs `signed_again` if it accepts a part that the guardian had accepted for the trip, but has withdrawn and not given again, or one that they still refuse. That's so even if the part is out of the plan. `was_withdrawn` names each spelling that the slip would give back. A guardian's own slip never needs the field.

### Combining and dividing
- A replaced trip can still be read, but editing or correcting it, signing or refusing for it, or asking who's cleared or whom to chase gets 409 `trip_replaced`.
- A division puts each child in at least one of the new trips, and may put them in several.
- A slip or a correction counts for its own trip, and for every trip that's made from that one, until one drops it by resuming another.
- `resumes` may name any earlier trip whose slips count for the divided one. Any other id, even the divided trip's own, gets 409 `cannot_resume`. Without `resumes`, a new trip inherits everything.
- A trip that resumes another keeps that one's papers, and those recorded for the trips that it became on the way. It drops what the other trips had before they were joined with it, and never brings back what the divided trip had dropped already.

### When a no stands
- A no to named parts stands, part by part, until its guardian accepts the part on the trip where they said no, or on one made from that. A slip answers it even while the part is out of the plan. A slip for another trip doesn't, even once the two are combined.
- One that's made before a division stands on each half, until it's answered on that half.
- Once two halves are combined again, a yes on one answers a no that was made on that same half, even though it had reached the other. One that was made on the other half, or before the division, still stands, even if the child was only ever on the half that was signed for.

### Withdrawals
- A withdrawal of named parts takes them from all of that guardian's earlier slips for the child, including those that a later combination brings in. While it stands, none of their slips `covers` those parts, not even a later one.
- A withdrawal also holds for the trips that share a past with its own, including those that were combined with it and divided back. So a child who's in both halves of a divided trip may need a new slip for the other half.
- One that's made after trips were joined holds for each trip that resumes one of them, even if it was made on a half that stayed apart. One of those that was stored before `resumes` existed is taken to be from before the joining.
- A guardian can withdraw after their child is taken off the roster, on a trip that they don't see but that their slip counts for, and on one that has been replaced. That holds for whatever the trip became.
- A withdrawal that names a part the guardian never accepted on a slip that counts for the trip, or finds no such slip of theirs, gets 409 `never_accepted`, and withdraws nothing.

### Withdrawing everything
- It voids that guardian's slips that count for the trip, including parts that are out of the plan. On a trip that was combined and divided back, it voids the older slips for both sides.
- For their other earlier slips it's as good as naming each part of those, even if those are void already. So a slip for the other half keeps only its other parts, and so does one for an unrelated trip once the two are combined. A later slip for another trip keeps all of its parts.
- A repeat gets 204, and isn't listed, if all of that guardian's slips for the child are void, or if it's for the same trips as an earlier one with no slip or correction since.

### Refusals
- A refusal may only name parts of the plan, in the plan's spelling, or it gets 409 `not_in_plan`. With `{}` it names the parts that the plan has then, once each, and none that's added later.
- A refused part that's out of the plan holds nobody back, and is refused again if it returns. A refusal stays on the child's page after it's answered.
- A refusal holds for its own trip, and for each current one that shares a past with it and didn't then have the child on its roster, including those that were combined with it and divided back. It goes on to every trip that's made from any of those, until one drops it by resuming a trip that had the child.

### Carrying a refusal over
- When a new trip resumes one whose roster didn't have the child, each refusal that stands on the divided trip stands on the new one too, for the parts that are still unanswered, even if the child is only moved there later.
- It counts as one from before the division, so it has to be answered on each side, or it still stands when they're combined again.

### Corrections
- A correction puts `to` wherever the plan has `from` in that kind. A `from` that isn't in the plan gets 409 `not_in_plan`, and a `to` that's another of its parts of that kind gets 409 `already_in_plan`.
- Every paper is still shown as it was written. Wherever these rules say that it accepts or names a part, an earlier spelling will do, whenever the paper was recorded, unless the correction is a reversal. A correction holds until it's taken back, even if the old spelling returns as a part of its own.
- A slip in the new spelling doesn't accept the old one. So if an edit or a regrouping brings the old spelling back, that slip doesn't cover it or answer a no to it. Correcting it again does both.
- Corrections follow on from one another in the order that they were made. If Tour becomes Walk, and then Lunch becomes Tour, a slip for Lunch doesn't cover Walk. Between trips that were apart when they were corrected, the order doesn't matter. But once a trip has reused a name like that, nothing that another trip does with the name follows on from it, so the same corrections on both halves come to the same as making them once. A correction that changes only case links no names.

### Taking a correction back
- Correcting Y to X is a *reversal*, and takes back each correction from X to Y that holds for that trip. On that trip and those made from it, the first then counts for nothing, and the second only for papers that were recorded between the two, on whatever trip. Both stay on the child's page. Correcting X to Y once more is a new correction.
- A slip that was signed while the mistake stood still counts for the word that's on it, and a no from then keeps both spellings.

### A no outlasts a correction
- A no also holds for the other spellings that its parts had on its trip when it was recorded. So it isn't escaped by going back to the old spelling, by moving the child to a half that still has it, or by dropping the correction. A withdrawal may name any spelling of a part that the guardian accepted.
- A no that still stands when a correction comes to bear on it gains the new spelling on every trip that it reaches, even one without the correction. A correction comes to bear on it once they both hold for some trip.
- It doesn't gain the spelling on a trip where it had been answered by then. The guardian's own yes to the new spelling answers it, even if that came before the correction.
- If the correction is taken back, a no from before it loses the spelling on that trip and those made from it, and keeps it on the others.
- If a guardian has said no to a spelling, and the plan is then corrected to it, the child lacks it, even if they were cleared under the old one.

### Who sees what
- A guardian sees a trip if their child is on its roster, or has a slip that was signed for that very trip. A child's guardians see each other's papers.
- Ids are counted across the school, so their gaps show a guardian how many children, trips and papers there are, but not whose.
- Account 1 has no token but `ADMIN_TOKEN`, which is replaced by changing that setting and restarting. Asking for a new one gets 409 `token_is_a_setting`.

### Lists and retries
- Requests stop at 12:00 UTC on the day after a trip's last date, and both parts of its chase list are empty from then on.
- A departure list is sorted by class, and then by name, in the database's order for text. That may put 10A before 4A, and Zoe before Émile. A chase list has guardians by name and then id, and children by id.
- `GET /children` has the lowest ids first, and its `class` filter is exact. `GET /trips` has the newest first.
- A write that's retried within a day with the same `Idempotency-Key` header is done once, apart from issuing a token. The retry gets the first reply, even if its sender is no longer the child's guardian.

### Limits
- A name has up to 200 bytes, and no newline, tab or other character below the space. Unicode's own line separators and invisible characters are accepted.
- A plan or a paper has up to 50 parts of each kind, a trip up to 1,000 children, and a child up to 10 guardians. Up to 20 trips are combined, or made by a division, at once.
- For one child and trip, a guardian may record 100 slips, 100 withdrawals and 100 refusals, and then gets 409 `too_many_slips`, `too_many_withdrawals` or `too_many_refusals`. The withdrawals that a trip inherits count toward that, and the slips and refusals don't.
- A guardian may record 10,000 papers in all, whose parts come to 8 MB as JSON, counting the other spellings that a no is stored with. An ordinary slip has about 150 bytes. This quota never resets. Past it a paper gets 409 `too_much_recorded`, even from a secretary in their name, and even a refusal with `{}`.
- No limit stops a withdrawal of everything, though that leaves the other guardian's consent standing.
