# Notes

## Open questions about the spec
None.

## Rules that must always hold
1. Every total is the exact sum of one chosen report per precinct.
2. A count above registration is held for an editor, and is never in a total.
3. A lead is labeled out of reach only when it exceeds every ballot that could remain, taking only undisputed ceilings as true.
4. A report that's held or rejected isn't counted until an editor says so.
5. The editors' ranking decides between sources, and an editor's final report overrules it.
6. Only editors run the desk or read it, and a source reports only under its own name.
7. Whatever the desk has confirmed survives a crash.
8. Once a ranked source's count or a trusted source's figure is held above registration, its precinct stays disputed until an editor acts, whatever any source sends.
9. Replaying a run of rising counts or figures, up to the source's accepted one, leaves no new dispute.
10. An id never names two different reports at one place.
11. In a precinct that isn't closed, `counted` plus `outstanding` is either its registration, or a trusted source's accepted figure that no ranked source's count and no trusted source's figure exceeds, rejected ones aside.
12. No figure changes which count is chosen, or any candidate's total.
13. A desk where nobody was ever trusted answers the old requests as it did before there were figures, except that it accepts confirmed counts, holds resent ones and refuses stale decisions.
14. No source can confirm its own count, whatever it sends.
15. A count that isn't confirmed is held or accepted just as README.md's table under "Holding" says.
16. Sending again any report that the desk remembers never changes a candidate's total or a ceiling.
17. A resent report within registration withdraws no hold but a `held:resent` one.
18. No `ACCEPT` or `FINAL` discards a report with a later id than the one that it names.

## Other rules that a user would notice
The owner has decided these:
- Every registered voter who isn't counted yet is outstanding, until a trusted source's figure of the ballots cast puts a ceiling on an undisputed precinct, or an editor marks a report final. No source can close a precinct.
- A `swapped`, `resent` or other hold that a lowered registration has put above registration keeps its status, but is treated as `over_registration` for as long as it's above it.
- A source may replace one count above registration with a smaller one that's still above it, though `at_stake` then falls.
- An editor can't accept a count above registration without raising the registration first, so that the most that could remain is always known.
- A better rank beats a fuller count, unless the better source has counted nothing. Sources that should race each other can share a rank.
- A lead isn't out of reach if the disputed precincts could overturn it.
- A source may learn about a precinct from the replies to its own reports there. The id counts everyone's reports, and the reason for a hold depends on the registration and the chosen report, so it could work those out by trial. Rule 6 allows that.
- A source has no limit on its connections.
- A server has one race, and each ballot has one vote.
- `low` stays at a tenth of registration, since the desk can't tell a lost first digit from a poor turnout.
- The thresholds for typos stay as README.md gives them, and its advice on a token that's typed as a name is enough.
- A second source can't confirm a count that only lowers its source's accepted one, since the desk can't tell it from the start of a replay (rule 9). So a source that corrects 520/830 to 520/380 needs an editor's `ACCEPT`, even if another source agrees.
- Two sources can't confirm a count above registration (rule 2), so both are held.
- Of two sources that agree on a suspect count, only the second is confirmed. The first stays held, even when it's repeated.
- One count that nothing could be checked against is enough to call a race.
- `FINAL` overrules a larger accepted figure with no dispute.
- Rejecting a report doesn't bring back the one that it replaced, whether it did that on arrival or by an editor's decision.
- A report for a precinct that isn't listed gets `ERR missing`, and editors aren't told.
- A second `PRECINCT` for the same place is a correction, and gets no warning.
- A count is only compared with its source's own and the chosen one, even if the chosen source has stalled.
- A line has to be finished within 30 seconds, or its connection is closed with no reply.
- The claim in src/main.stet that nothing else uses the store has three approved exceptions: answering a request, opening the store and its upkeep.

These follow from the design:
- Zeros withdraw nothing even as a repeat, so a `held:resent` count outlasts a repeat of accepted zeros.
- A resent count that was held as `over_registration` keeps that status if the registration is raised, and can then confirm another source's.
- Whether a count is confirmed depends on the other sources' counts in its precinct, so a source could work those out by trial too, even the held ones.
- A count that's still `held:over_registration` after the registration was raised can confirm another source's count, which now fits.
- `CAST` checks the source's rank, then its trust, then that the count is open, and then the place. `TRUST` may be repeated, and `UNTRUST` of a source with no rank gets `ERR untrusted`.
- A figure from a source that's no longer trusted neither disputes its precinct nor sets its ceiling. It's still listed, editors can still rule on it, and it still gets `DROP` and `OPEN` refused.
- `FINAL` on a figure gets `ERR no_votes` ahead of `too_many` or `final`.
- A precinct with a final report still shows its ceiling, but adds nothing to `ruled_out`.
- Raising a registration holds a figure that it makes low even if its source isn't trusted, an editor had accepted it or there's a final report. Lowering it again doesn't free that figure.
- Data that was saved before there were figures opens with nobody trusted. A version that doesn't hold resent reports can't open data that this one has saved.
- An editor's decision about a report that has been replaced gets `ERR gone`.
- `ERR stale` goes by ids alone. A resent report has a new id, so an editor who accepts it or makes it final does discard its source's accepted one.
- A rejected report is kept, so repeating it doesn't get it counted. An editor can still accept it.
- Lowering a registration holds every accepted report that no longer fits, and raising it frees none. Lowering it below a final report gets `ERR final`, until the precinct is reopened.
- While a precinct has a final report, no other can be accepted by an editor or made final. Rejecting the final report reopens the precinct.
- `FINAL` doesn't settle the precinct's other reports. Any that are held, or have more votes, keep it disputed until they're rejected.
- A total can fall, as when a better-ranked source is behind a worse one. Verdicts aren't saved, so a new precinct, a correction, a higher figure, `UNTRUST` or a new dispute can withdraw `out_of_reach`.
- `OPEN` can change the candidates only while no listed precinct has a report. That forgets the dropped precincts' reports, whether rejected, replaced or withdrawn, even if the candidates are changed back, but their ids are never used again. Precincts can still be added after it.
- A dropped precinct is `missing`, is in no total or listing, and doesn't count towards the 50,000. One that was dropped by a version that didn't keep them has lost its rejections and ids for good, and such a version can't open data that this one has saved.
- A count or a figure of more than 12 digits is refused as malformed, and isn't held.
- A region's verdict is about the lead within that region. Each page of a listing is from one moment, but two pages may not be.
- The server closes a connection after a failed sign-in, a line over 4,096 bytes or `ERR down`, and after a minute's silence before sign-in or 12 hours' after it.
- When the server is full of connections, a new client takes the place of a source that has been silent for 5 seconds. An editor keeps theirs.
- Each editor's command is written to the log with their name, before it's carried out. If it's refused, a second line says so. Reads and lines that don't parse aren't logged. Nor is a token, unless an editor types it where a name goes and it's spelled like one.
