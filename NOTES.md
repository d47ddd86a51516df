# Notes

## Open questions for the owner
1. **What if two guardians disagree?** The spec asks for "a guardian's consent", so either one's is enough, and each can withdraw only their own. If both accepted swimming and one withdraws, the child is still cleared.
2. **Is each part accepted on its own?** We assume so. If the swimming moves from the pool to the lake, the guardian is asked about the lake, and not about swimming again. To have it asked again, give the activity another name, such as "lake swimming".
3. **Does a slip count once its signer is no longer the child's guardian?** We assume not, since the link may have been a mistake, or custody may have changed. It counts again if the link is restored.
4. **How should requests reach guardians?** The spec names no channel, so the service lists them and sends nothing.

## Rules that must always hold
1. A child is cleared only when a guardian has accepted every date, destination, means of transportation and activity of the trip as it now stands.
2. A guardian is asked for what's missing, and for nothing else.
3. Dropping an activity never voids a slip.
4. Undoing a change, even a combination or a division, revives the earlier consent.
5. Consent that was withdrawn never comes back, unless a guardian signs again.
6. A combined trip lists each child once, and no child is lost when trips are combined or divided.
7. Only a child's own guardian, or the secretary on their behalf, signs or withdraws. No guardian sees another family's children.
