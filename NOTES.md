# Notes

## Open questions for the owner
1. **Does a guardian's yes to the new spelling answer their earlier no to the old one, if it came before the correction?** Maria refuses Sceince Museum on one half, accepts Science Museum on the other, and only then is the first half corrected. Taken to the letter, "as if it had been recorded just afterward" would have her sign again. We let her yes count, since it's her last word, and it already counts on the corrected trip itself.
2. **Should a refusal that's carried onto the other side of a division have to be answered there too?** The ticket has it "ended like any other", so it does, as any refusal from before a division does. But if Maria accepts Swim on Ann's own side, and the two sides are combined again, Swim is refused again and nobody is chased.
3. **Should a slip that was signed while a mistake stood still count for the mistaken name?** Hike is corrected to Swim by mistake, and Maria signs for that Swim and not for Swiming. Once it's put right, her slip covers Hike, and also the real Swim, since that's the word on it. We read every paper as it was written, as the ticket leaves that rule alone.

## Rules that must always hold
1. A child is cleared only when a guardian has accepted every date, destination, means of transportation and activity of the trip as it now stands.
2. A guardian is asked for what's missing, and for nothing else, and signing for just that clears the child. While any part of the plan is refused, none of the child's guardians is asked.
3. Dropping an activity never voids a slip.
4. Undoing a change, even a combination or a division, revives the earlier consent. Combining trips, and then dividing them back with `resumes` and their old plans and rosters, leaves every child lacking exactly what they lacked before, if nothing else changed meanwhile. The exception is a no that the other trip's correction came to bear on, which keeps the new spelling (rule 20).
5. Consent that was withdrawn never comes back, unless a guardian signs again.
6. A combined trip lists each child once, and no child is lost when trips are combined or divided.
7. Only a child's own guardian, or the secretary on their behalf, signs, withdraws or refuses. No guardian sees another family's children.
8. A trip that has been replaced never changes.
9. A token that has been replaced never works again.
10. Nothing that one guardian records keeps a teacher from the departure list.
11. Combining trips never cancels a withdrawal of a named part.
12. A child is never cleared while a current guardian's refusal of any part of the plan stands, whatever anyone else signs.
13. A refusal is never altered or deleted. Only its maker's later yes ends it, and no withdrawal brings it back.
14. The chase list shows exactly what each guardian's own requests show for that trip.
15. Nobody has to sign again just because a spelling was corrected, unless a guardian has withdrawn or refused either spelling (rule 20).
16. A correction changes nothing on an unrelated trip.
17. Withdrawing everything leaves no more of a guardian's earlier consent than naming each part would.
18. Where a correction has been taken back, it clears nobody for the mistaken spelling.
19. Resuming a trip that a child wasn't on never frees them from a refusal.
20. A guardian's no outlasts a correction. That wins over rules 4 and 15.

## Other rules
- Without a refusal, either guardian's consent is enough, and each can withdraw only their own. If both accepted swimming and one withdraws, the child is still cleared.
- Each part is accepted on its own. If the swimming moves from the pool to the lake, the guardian is asked about the lake, and not about swimming again. To have it asked again, give the activity another name, such as "lake swimming".
- A slip or a refusal doesn't count while its maker isn't the child's guardian. It counts again if the link is restored.
- The service lists requests, and sends nothing to guardians.
- Two names are the same part if they're of the same kind, and differ only in case, outer spaces or how an accent was typed. The `class` filter is exact.
- A plan needs a date and a destination. A trip of several days lists each one.
- A slip may accept only some of the plan, or parts that aren't in it, which count if they're added.
- A slip counts for the trip that it was signed for, and for every trip that's made from that one, until one drops it by resuming another.
- Resuming never brings back any papers that the divided trip had dropped already.
- A trip can't resume the very one that's divided, and gets 409 `cannot_resume`. Leaving `resumes` out has the same effect.
- A withdrawal that's made after trips were joined holds for each trip that resumes one of them, even if it was made on a half that stayed apart. One of those that was stored before `resumes` existed is taken to be from before the joining.
- A child who's taken off a roster keeps their slips. To call a trip off, empty its roster.
- Combining or dividing replaces the old trips. They can still be read, but editing or correcting one, signing or refusing for it, or asking who's cleared or whom to chase gets 409 `trip_replaced`.
- A division puts each child in at least one of the new trips, and may put them in several.
- A withdrawal of named parts takes them from all of that guardian's earlier slips for the child, including those that a later combination brings in.
- It also stands against their later slips for other trips, once those are combined with its own, even if they're halves of one division. It ends when they accept the part on the trip where they withdrew it, or on one made from that. While it stands, none of their slips `covers` the part.
- A withdrawal that's made before a division stands on each half, until it's answered on that half.
- Once two halves are combined again, a yes on one answers a withdrawal or a refusal that was made on that same half, even though it had reached the other. One that was made on the other half, or before the division, still stands, even if the child was only ever on the half that was signed for.
- A withdrawal of everything voids that guardian's slips that count for the trip, including parts that are out of the plan. For their other earlier slips it's as good as naming each part of those, even if those are void already. So a slip for the other half keeps only its other parts, and so does one for an unrelated trip once the two are combined. A later slip for another trip keeps all of its parts.
- A repeated withdrawal of everything gets 204, and isn't listed, if all of that guardian's slips for the child are void, or if it's for the same trips as an earlier one with no slip or correction since.
- A withdrawal also holds for trips that share a past with its own. So a child who's in both halves of a divided trip may need a new slip for the other half. That includes trips that were combined and divided back: withdrawing everything from one then voids the older slips for both.
- A guardian can withdraw after their child is taken off the roster, or on a trip that has been replaced. That holds for whatever the trip became.
- A guardian sees a trip if their child is on its roster, or has a slip that was signed for that very trip. They can withdraw on any trip that their slip counts for, even one that they don't see.
- A withdrawal that names a part the guardian never accepted on a slip that counts for the trip, or finds no such slip of theirs, gets 409 `never_accepted`, and withdraws nothing.
- A refusal with `{}` names the parts that the plan has then, once each, and none that's added later. A refused part that's out of the plan holds nobody back, and is refused again if it returns.
- A refusal holds for its own trip, and for each current one that shares a past with it and didn't then have the child on its roster. As with a withdrawal, that includes trips that were combined and divided back. It goes on to the trips that are made from any of those, until one drops it by resuming a trip that had the child.
- So a half that the child was already on is left alone, until it's combined with one that the refusal holds for.
- When a new trip resumes one whose roster didn't have the child, each refusal that stands on the divided trip stands on the new one too, for the parts that are still unanswered, even if the child is only moved there later. It counts as one from before the division, so it has to be answered on each side, or it still stands when they're combined again.
- A refusal ends part by part, as a standing withdrawal does. A slip ends it even while the part is out of the plan, so a secretary needs `signed_again` then too.
- A guardian who has used up their overall quota can't refuse, even with `{}`. They can only withdraw everything, which leaves the other guardian's consent standing.
- A correction holds for the trips that a slip for its trip would count for. Wherever these rules say that a slip accepts a part, or that a withdrawal or a refusal names it, an earlier spelling will do, whenever the paper was recorded, unless the correction is a reversal.
- A correction holds until it's taken back, even if the old spelling returns as a part of its own.
- Correcting Y to X takes back each correction from X to Y that holds for that trip. On that trip and those made from it, the first then counts for nothing, and the second only for papers that were recorded between the two, on whatever trip. A withdrawal or a refusal from between them keeps both spellings. Correcting X to Y once more is a new correction.
- A slip in the new spelling doesn't accept the old one. So if an edit or a regrouping brings the old spelling back, that slip doesn't cover it or answer a no to it. Correcting it again does both.
- Corrections follow on from one another in the order that they were made. If Tour becomes Walk, and then Lunch becomes Tour, a slip for Lunch doesn't cover Walk. Between trips that were apart when they were corrected, the order doesn't matter. But once a trip has reused a name like that, nothing that another trip does with the name follows on from it, so the same corrections on both halves come to the same as making them once. A correction that changes only case links no names.
- A withdrawal or a refusal also holds for the other spellings that its parts had on its trip when it was recorded. So it isn't escaped by going back to the old spelling, by moving the child to a half that still has it, or by dropping the correction.
- A withdrawal or a refusal that still stands when a correction comes to bear on it holds for the new spelling on every trip that it reaches. A correction comes to bear on it once they both hold for some trip. It doesn't gain the spelling on a trip where it had been answered by then. If the correction is taken back, a no from before it loses the spelling on that trip and those made from it, and keeps it on the others.
- If a guardian has withdrawn or refused a spelling, and the plan is then corrected to it, the child lacks it, even if they were cleared under the old one.
- A withdrawal may name any spelling of a part that the guardian accepted. A refusal has to use the plan's, or it gets 409 `not_in_plan`. `was_withdrawn` names each spelling that the slip would give back.
- A retry with the same `Idempotency-Key` gets the first reply, even if its sender is no longer the child's guardian.
- A child's guardians see each other's slips, withdrawals and refusals.
- Ids are counted across the school, so their gaps show a guardian how many children, trips and papers there are, but not whose.
- Requests stop at 12:00 UTC on the day after a trip's last date.
- Account 1 has no token but `ADMIN_TOKEN`. Asking for a new one gets 409 `token_is_a_setting`.
- A departure list is sorted by class, and then by name, in the database's order for text. That may put 10A before 4A, and Zoe before Émile.
- A part that a plan names twice is listed once in `missing` and `covers`, in its first spelling and place. The plan stays as it was typed.
- A name has up to 200 bytes, and no newline, tab or other character below the space. Unicode's own line separators and invisible characters are accepted. A plan, a slip, a withdrawal or a refusal has up to 50 parts of each kind, a trip up to 1,000 children, and a child up to 10 guardians. Up to 20 trips are combined, or made by a division, at once.
- For one child and trip, a guardian may record 100 slips, 100 withdrawals and 100 refusals. The withdrawals that a trip inherits count toward that, and the slips and refusals don't. After that they can still withdraw everything. README.md has the quota on all that they record, which never resets.
