# Notes

## Open questions about the spec
None.

## Rules that must always hold
1. Every total is the exact sum of one chosen report per precinct.
2. A count above registration is held for an editor, and is never in a total. Once a ranked source's count or a trusted source's figure is held that way, its precinct stays disputed until an editor acts, whatever any source sends.
3. A lead is labeled out of reach only when it exceeds every ballot that could remain, taking only undisputed ceilings as true. In a precinct that isn't closed, `counted` plus `outstanding` is either its registration, or a trusted source's accepted figure that no ranked source's count and no trusted source's figure exceeds, rejected ones aside.
4. A report that's held or rejected isn't counted until an editor says so.
5. The editors' ranking decides between sources, and an editor's final report overrules it.
6. Only editors run the desk or read it, and a source reports only under its own name.
7. Whatever the desk has confirmed survives a crash.
8. An old report never undoes a newer one. Sending again any report that the desk remembers changes no candidate's total and no ceiling, and a resent report within registration withdraws no hold but a `held:resent` one. Replaying a run of rising counts or figures, up to the source's accepted one, leaves no new dispute.
9. No `ACCEPT` or `FINAL` discards a report with a later id than the one that it names.
10. An id never names two different reports at one place.
11. No figure changes which count is chosen, or any candidate's total.
12. No source can confirm its own count, whatever it sends.

## Other rules that a user would notice
SPEC.md and README.md give the rest.

**Reports**
- A report for a precinct that isn't listed gets `ERR missing`, and editors aren't told.
- A count or a figure of more than 12 digits is refused as malformed, and isn't held.
- `CAST` checks the source's rank, then its trust, then that the count is open, and then the place.
- A count that's still `held:over_registration` after the registration was raised can confirm another source's, even if it was resent.
- A source may learn about a precinct from the replies to its own reports there, which rule 6 allows. The id counts everyone's reports, and by trial it could work out the registration and the other sources' counts, even the held ones.

**Editors' commands**
- A decision about a report that has been replaced or withdrawn gets `ERR gone`. The other refusals come in the order `no_votes`, `too_many`, `final`, `stale`.
- A resent report has a new id, so an editor who accepts it or makes it final does discard its source's accepted one.
- A rejected report is kept, so repeating it doesn't get it counted. An editor can still accept it.
- While a precinct has a final report, no other can be accepted by an editor or made final. Rejecting the final report reopens the precinct.
- Lowering a registration holds every accepted report that no longer fits, and one that's held already keeps its status. Lowering it below a final report gets `ERR final`, until the precinct is reopened.
- Raising a registration holds a figure that it makes low even if its source isn't trusted, an editor had accepted it or there's a final report. No change of registration frees a report.
- `TRUST` may be repeated, and `UNTRUST` of a source with no rank gets `ERR untrusted`.
- A figure from a source that's no longer trusted is still listed, editors can still rule on it, and it still gets `DROP` and `OPEN` refused.
- `OPEN` can change the candidates only while no listed precinct has a report. That forgets the dropped precincts' reports, even the rejected ones, and even if the candidates are changed back. Precincts can still be added after `OPEN`.
- A dropped precinct is `missing`, is in no total or listing, and doesn't count towards the 50,000.

**Totals and listings**
- One count that nothing could be checked against is enough to call a race.
- A total can fall, as when a better-ranked source is behind a worse one. Verdicts aren't saved, so a new precinct, a correction, a higher figure, `UNTRUST` or a new dispute can withdraw `out_of_reach`.
- A precinct with a final report still shows its ceiling, but adds nothing to `ruled_out`.
- A region's verdict is about the lead within that region.
- Each page of a listing is from one moment, but two pages may not be.

**The server**
- It closes a connection after a failed sign-in, a line over 4,096 bytes or `ERR down`, and after a minute's silence before sign-in or 12 hours' after it.
- When it's full of connections, a new client takes the place of a source that has been silent for 5 seconds. An editor keeps theirs.
- Each editor's command is written to the log with their name, before it's carried out. If it's refused, a second line says so. Reads and lines that don't parse aren't logged.
- It opens the data of every earlier version, but what that version didn't keep is gone for good, such as a dropped precinct's rejections and ids. Data with no record of trust opens with nobody trusted. A version that doesn't hold resent reports can't open this one's data.
