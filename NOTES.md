# Notes

## Open questions about the spec
- **Do two requests have to be about the same matter to conflict?** Taken as no, which is safer,
  since two offices may give one matter different names. They conflict whenever one acts for a
  party that the other opposes.
- **How far does a parent company reach?** Taken widely. Two parties are related if one is above
  the other at any distance, or if some company is above both, so sister companies are related. The
  two owners of a joint venture are each related to it, but not to each other.
- **Does an engagement ever end?** The spec says both "at the same time" and "never both accepted".
  Taken as never, so an accepted engagement blocks its rivals for good.
- **May a request be refused before every office has answered,** if its rival is already known to be
  accepted? That would be safe, but the spec says that it waits and is then checked, so it waits.

## Rules that must always hold
1. The firm never accepts two conflicting engagements, whatever is delayed, lost or restarted.
2. A conflict through listed parent companies counts as much as a direct one.
3. Silence is never consent: nothing is decided until every other office has acknowledged it.
4. Every refusal names a rival request that was really accepted, and the party that caused it.
5. A decision is final, and a restart loses no request and no decision.
6. Once every office is up and can reach the others, every request gets its answer.
7. Every acceptance, refusal and wait is explained.
