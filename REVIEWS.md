# Reviews

## 2027-01-07, at 2a9b1be
This found one bug. Each case below was run on a built server, after `PRECINCT north/1 n`, `RANK county 1`, `RANK wire 2` and `OPEN ann bob`. 520/380 means `REPORT north/1 ann=520 bob=380`.

### Bug: a feed that replays its night gets a typo counted that it had mended
With 1,400 registered, county sends three counts, and then the same three again.

| County sends | The first time | In the replay |
|-|-|-|
| 100/50 | `OK 1 accepted` | `OK 4 held:decrease` |
| 520/830, a typo | `OK 2 held:swapped` | `OK 5 accepted` |
| 520/380, its correction | `OK 3 accepted` | `OK 6 held:decrease` |

**The right answer** is the total from before the replay: `leader=ann lead=140 verdict=in_reach votes ann=520 bob=380`. README.md says that "a reporter can mend a typo" and that "a feed can replay its night", and rule 4 in NOTES.md says that a held report isn't counted until an editor says so. Nothing new was sent, and no editor or second source spoke for the typo. Each reply does follow the table under "Holding", and rule 9 only covers rising counts, so no claim is broken.

**What the program did.** After the replayed typo, `TOTAL` had `disputed=0 leader=bob lead=310 verdict=out_of_reach votes ann=520 bob=830`, which calls the race for the wrong candidate with no warning. After the last count the verdict was `disputed`, but the typo stayed in the total, and bob in the lead.

It takes two other forms:
- **It undoes an editor's decision.** County's first count, 520/830, is accepted. Its 520/380 is held, and an editor sends `ACCEPT north/1 2`. When county replays both, 520/830 is counted again, and 520/380 is held again.
- **It leaves a false dispute.** With 1,000 registered, county sends 100/50, 120/600 (held) and 120/60, and `DISPUTES` is empty. After the same three again, the precinct is disputed over 120/600.

### For the owner to decide
These follow README.md or NOTES.md, but could hurt. There are 1,000 registered unless it says otherwise.
1. **Should an old count withdraw a newer hold?** County sends 100/20 and 300/100, and an editor makes the second final. County's 300/650 is then `held:after_final`, and ann's lead is `in_reach`. County replays 100/20 and 300/100. Now 300/650 is gone from `SHOW`, no editor has ruled on it, and `TOTAL` has `closed=1 disputed=0 leader=ann verdict=out_of_reach`. That lasts until county sends 300/650 again. A `swapped` hold and a figure's `after_final` go the same way. If the source has no accepted count there, one late retry of an old count is enough.
2. **Should a second source confirm a downward correction?** This is the first open question in NOTES.md. With 2,000 registered, county sends 520/830, wire 520/380 and county 520/380. The last is `held:decrease`, so the typo stays in the total, with bob ahead, though both sources now agree. The ticket says that such a count is accepted. The precinct is shown as disputed.
3. **Should it matter which of two agreeing sources came first?** County sends 100/600, then its correction 600/100, which is held. Wire's 600/100 is confirmed by it, but county's own stays held, even when it's repeated. So the total keeps the typo, which neither source still stands by. The ticket asks for this, and the precinct is shown as disputed.
4. **Should one unchecked count be enough for a call?** County's first count, 900/40 typed for 90/40, gives `out_of_reach` with no dispute. So does 19/30 followed by 900/30, since `jump` starts at 20.
5. **Should `FINAL` pass over a trusted figure in silence?** County is trusted, and sends `CAST north/1 950` and 300/200. After `FINAL` on that count, `TOTAL` has `disputed=0 outstanding=0 lead=100 verdict=out_of_reach`, with 450 reported ballots uncounted. The same figure would dispute the precinct if it came after `FINAL`.

Two sources that agree above registration are both held, and the limit of `low` is as README.md describes it. Neither needs a new decision.

### What else was tried
- 300 random nights, with 600,000 requests and 600 kills, against a model newly written from README.md and NOTES.md. They had 2 to 32 candidates, counts at the thresholds, and regions whose names begin alike. Every reply agreed.
- Odd numbers, names, spaces and bytes, lines at the limit, a line cut short, half-closed connections, and the server's replies piped back in. Strangers, 400 idle connections on a full server, a reader that stalls, and a log that nobody reads.
- 50,000 precincts in 50,000 regions, with 32 candidates and eight feeds at once. `TOTAL` took under 0.4 s, all the pages of a listing under 0.6 s, and a restart 2.3 s. Also 6,000 reports in one precinct, and five kills while 30 sources wrote, which lost nothing that was confirmed.
- Data from four earlier versions, a second server on the same folder, a folder reached through a link, and each data file cut, emptied, removed or altered. Two limits are the store's own. A journal that's cut short after a kill opens without its later writes, and the log only mentions the torn line. And the server goes on confirming writes if its folder is swapped for a copy while it runs.
