# Notes

## Open questions about the spec
- **When does a precinct have no ballots left?** The spec gives only registration totals, and turnout is never 100%. So every registered voter who isn't counted yet is outstanding, until an editor marks a report final. No source can do that.
- **May an editor accept a count above registration?** Not as it stands. The editor has to raise the registration first, so that the most that could remain is always known.
- **Does a better rank beat a fuller count?** Yes, unless the better source has counted nothing. Otherwise a stray digit from any reporter would replace the official count. Sources that should race each other can share a rank.
- **Is a lead out of reach if it rests on disputed precincts?** Not if they could overturn it. That's stricter than the spec asks.
- **How many races are there?** One for each server, and each ballot has one vote.

## Rules that must always hold
1. Every total is the exact sum of one chosen report per precinct.
2. A count above registration is held for an editor, and is never in a total.
3. A lead is labeled out of reach only when it exceeds every ballot that could remain.
4. A report that's held or rejected isn't counted until an editor says so.
5. The editors' ranking decides between sources, and an editor's final report overrules it.
6. Only editors run the desk or read it, and a source reports only under its own name.
7. Whatever the desk has confirmed survives a crash.
