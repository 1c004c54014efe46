# Reviews
Each review describes the desk as it was then. Both bugs have since been fixed, and the owner has decided every question. README.md and NOTES.md say what holds today.

## 2027-01-07, at 2a9b1be
This found one bug. Each case below was run on a built server, after `PRECINCT north/1 n`, `RANK county 1`, `RANK wire 2` and `OPEN ann bob`. 520/380 means `REPORT north/1 ann=520 bob=380`.

### Bug: a feed that replays its night gets a typo counted that it had mended
With 1,400 registered, county sends three counts, and then the same three again.

| County sends | The first time | In the replay |
|-|-|-|
| 100/50 | `OK 1 accepted` | `OK 4 held:decrease` |
| 520/830, a typo | `OK 2 held:swapped` | `OK 5 accepted` |
| 520/380, its correction | `OK 3 accepted` | `OK 6 held:decrease` |

**The right answer** is the total from before the replay: `leader=ann lead=140 verdict=in_reach votes ann=520 bob=380`. README.md says that "a reporter can mend a typo" and that "a feed can replay its night", and rule 4 in NOTES.md says that a held report isn't counted until an editor says so. Nothing new was sent, and no editor or second source spoke for the typo. Each reply does follow the table under "Holding", and rule 9 only covers rising counts, so no claim is broken.

**What the program did.** After the replayed typo, `TOTAL` had `disputed=0 leader=bob lead=310 verdict=out_of_reach votes ann=520 bob=830`, which calls the race for the wrong candidate with no warning. After the last count the verdict was `disputed`, but the typo stayed in the total, and bob in the lead.

It takes two other forms:
- **It undoes an editor's decision.** County's first count, 520/830, is accepted. Its 520/380 is held, and an editor sends `ACCEPT north/1 2`. When county replays both, 520/830 is counted again, and 520/380 is held again.
- **It leaves a false dispute.** With 1,000 registered, county sends 100/50, 120/600 (held) and 120/60, and `DISPUTES` is empty. After the same three again, the precinct is disputed over 120/600.

### For the owner to decide
These follow README.md or NOTES.md, but could hurt. There are 1,000 registered unless it says otherwise.
1. **Should an old count withdraw a newer hold?** County sends 100/20 and 300/100, and an editor makes the second final. County's 300/650 is then `held:after_final`, and ann's lead is `in_reach`. County replays 100/20 and 300/100. Now 300/650 is gone from `SHOW`, no editor has ruled on it, and `TOTAL` has `closed=1 disputed=0 leader=ann verdict=out_of_reach`. That lasts until county sends 300/650 again. A `swapped` hold and a figure's `after_final` go the same way. If the source has no accepted count there, one late retry of an old count is enough.
2. **Should a second source confirm a downward correction?** This is the first open question in NOTES.md. With 2,000 registered, county sends 520/830, wire 520/380 and county 520/380. The last is `held:decrease`, so the typo stays in the total, with bob ahead, though both sources now agree. The ticket says that such a count is accepted. The precinct is shown as disputed.
3. **Should it matter which of two agreeing sources came first?** County sends 100/600, then its correction 600/100, which is held. Wire's 600/100 is confirmed by it, but county's own stays held, even when it's repeated. So the total keeps the typo, which neither source still stands by. The ticket asks for this, and the precinct is shown as disputed.
4. **Should one unchecked count be enough for a call?** County's first count, 900/40 typed for 90/40, gives `out_of_reach` with no dispute. So does 19/30 followed by 900/30, since `jump` starts at 20.
5. **Should `FINAL` pass over a trusted figure in silence?** County is trusted, and sends `CAST north/1 950` and 300/200. After `FINAL` on that count, `TOTAL` has `disputed=0 outstanding=0 lead=100 verdict=out_of_reach`, with 450 reported ballots uncounted. The same figure would dispute the precinct if it came after `FINAL`.

Two sources that agree above registration are both held, and the limit of `low` is as README.md describes it. Neither needs a new decision.

### What else was tried
- 300 random nights, with 600,000 requests and 600 kills, against a model newly written from README.md and NOTES.md. They had 2 to 32 candidates, counts at the thresholds, and regions whose names begin alike. Every reply agreed.
- Odd numbers, names, spaces and bytes, lines at the limit, a line cut short, half-closed connections, and the server's replies piped back in. Strangers, 400 idle connections on a full server, a reader that stalls, and a log that nobody reads.
- 50,000 precincts in 50,000 regions, with 32 candidates and eight feeds at once. `TOTAL` took under 0.4 s, all the pages of a listing under 0.6 s, and a restart 2.3 s. Also 6,000 reports in one precinct, and five kills while 30 sources wrote, which lost nothing that was confirmed.
- Data from four earlier versions, a second server on the same folder, a folder reached through a link, and each data file cut, emptied, removed or altered. Two limits are the store's own. A journal that's cut short after a kill opens without its later writes, and the log only mentions the torn line. And the server goes on confirming writes if its folder is swapped for a copy while it runs.

## 2027-01-07, at 10dfd40
This second review looked where the first didn't, mostly at editors' decisions and at running the server. It found one more bug. The code hasn't changed since the first, so that one's bug and questions still stand. The setup and the shorthand are as above, with 1,000 registered and `RANK rita 3`.

### Bug: `FINAL` on an older count erases its source's newer, fuller one, and calls the race
| Who | Sends | Reply |
|-|-|-|
| county | 600/500 | `OK 1 held:over_registration` |
| an editor | `PRECINCT north/1 2000` | `OK` |
| county | 700/1000 | `OK 2 accepted` |
| the editor, who may only have seen report 1 | `FINAL north/1 1` | `OK` |

**The right answer** is that report 2 is still listed and disputes the precinct, so that `TOTAL` has `closed=0 disputed=1 outstanding=900 verdict=in_reach`, or else that `FINAL` is refused. NOTES.md says that "`FINAL` doesn't settle the precinct's other reports. Any that are held, or have more votes, keep it disputed until they're rejected." It only lets a decision discard the source's *earlier* report. The desk does give that total if wire sends the 700/1000, or if county's arrives just after `FINAL`.

**What the program did.** Report 2 was gone, with 600 ballots that the desk had confirmed and no editor had ruled on. `DISPUTES` was empty, and `TOTAL` had `closed=1 disputed=0 outstanding=0 leader=ann lead=100 verdict=out_of_reach`, though county's latest count has bob ahead by 300. `ACCEPT north/1 2` got `ERR gone`, and neither `REOPEN` nor a restart brought it back. That lasts until county sends it again, which it has no reason to do. When the last two requests were sent at once, ann was called in 206 of 400 tries.

Each of these ends the same way, with ann called on 300/200:
- **After a slip in the registration.** County sends 300/200. An editor sets the registration to 100 and back to 1,000. County's 400/550 is accepted, and the editor sends `FINAL north/1 1`.
- **After a rejection.** County's 300/200 is rejected, and its 350/600 accepted. An editor relents with `FINAL north/1 1`.
- **During a replay.** County sends 300/200, 400/550 and 300/200 again, which is held as report 3. An editor sends `FINAL north/1 3`. Here the lost report has the earlier id, so NOTES.md can be read either way.

### For the owner to decide
These follow README.md, NOTES.md or a ticket, but could hurt. None shows a dispute unless it says so.
1. **Should `ACCEPT` of an old hold discard its source's newer report?** Put `ACCEPT` for `FINAL` in the bug's table, and the total goes back to 600/500. An earlier ticket asks for that, but with figures it can call a race. County is trusted, and its figure of 1100 is held. The registration is raised to 2,000, and its figure of 1900 and its 600/400 are accepted. `ACCEPT north/1 1` then gives `outstanding=100 verdict=out_of_reach`, with 900 reported ballots uncounted.
2. **Should rejecting a typo also lose the good report that it replaced?** Wire and county are trusted. Wire's figure is 500, county's is 900, and county's 300/190 is `in_reach`. County mistypes 990, which is accepted, and an editor rejects it. The ceiling falls to 500, and the lead is `out_of_reach`.
3. **Should a raised registration leave a low figure in force?** With 2,000 registered typed as 200, trusted county's figure of 190, typed for 1900, is accepted. Once the registration is mended, 120/60 gives `ruled_out=1810 verdict=out_of_reach`. The same figure would be held as `low` if it came afterward.
4. **Should editors hear of a count for a precinct that they left out?** County's 600/100 is accepted, and its `REPORT north/2 ann=100 bob=900` gets `ERR missing`. Ann is `out_of_reach`, and no listing or log line mentions north/2.
5. **Should listing a place twice pass in silence?** If two precincts in an editor's list share a name, the second `PRECINCT` is taken as a correction. County's 200/50 is `in_reach`, and after `PRECINCT north/1 300` it's `out_of_reach`.
6. **Should a best source that has stalled be the only one that others are checked against?** While county stays at 10/10, wire's 600/100 and rita's 100/600 are both accepted, with no dispute. And while it stays at 40/20, wire's 100/200, 110/220 and 120/240 are each held as `swapped`, even though an editor accepted the one before.
7. **Is 30 seconds enough to finish a line?** A signed-in source that pauses that long partway through one is cut off with no reply, as a feed whose output is buffered in blocks could be. NOTES.md's list of when a connection is closed leaves this out.

### What else was tried
- 7,500 random precincts with a known true result, three sources, and an editor who accepts each true hold and rejects each typo. All 5,000 with the right registration ended on the true count, and none was called wrongly once the editor had ruled. Of the 2,500 whose registration began too low, 64 ended on a wrong count with no dispute. The shortest of those was question 1.
- 40 stops by SIGTERM, SIGINT, SIGHUP and SIGKILL during 490,000 writes from 12 sources, six handovers with `STET_TAKE_OVER`, and a journal that couldn't grow and then could. Nothing that was confirmed was lost.
- Up to 20 editors polling 50,000 precincts while a feed wrote. No read took a second, and the feed kept above 800 reports a second.
- 16 ways of writing or mistyping the token lists, closed standard streams, a log on a full device, and a kill after 6,000 commands, all of which were in the log.
- Too little memory. With `STET_MEMORY=64M`, 50,000 precincts and 32 candidates, `TOTAL` drops its connection once each precinct has four counts, and writes get `ERR down` after six. The log says why, and 128M was enough for that data. README.md doesn't say how much memory to allow.
