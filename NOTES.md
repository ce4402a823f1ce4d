# Notes

## Open questions
None.

## Rules that must always hold
1. Every item is in the order exactly once, however often it's listed, and nothing else is.
2. Every firm request is honored, or the call fails and shows firm requests that can't all hold.
3. A group's members sit together, at every level of nesting.
4. Every optional request is honored in full, or else it's reported with what it conflicts with: the grouping, or a chain of requests that were accepted before it. Each of those is stronger, or as strong and written earlier in the list. Every request in a report is one that its owner really made.
5. A first or last request that's reported with a chain is passed only by siblings that requests accepted before it put there. What it gains counts as accepted, so no later request undoes it.
6. The listings of a name are one entry, if they're of one kind and at most one isn't marked shared. It counts as listed at the unmarked one, or else at the first. It makes the requests of them all, and is a member of every group that they name. If two of those groups are apart, the call fails and names both.
7. Well-formed entries whose firm requests agree get an order. Any failure names something that's really wrong with the entries.
8. The same input always gives the same answer.
9. A request that's made again costs about as much as reading it and, if it's dropped, reporting it.

## Other rules
- A mistake in the entries is reported ahead of any firm conflict.
- Every listing is checked for mistakes, and not just the main one. A loop of groups can run through any of their listings.
- A request that names something that isn't listed is a mistake even if it's optional. One that's marked `if_present` isn't, and isn't reported either. That mark changes nothing for first or last in the whole order.
- If a group's listings put it in two groups that are apart, the failure names that group, and not a member whose own listings agree. If several pairs of groups are apart, it may name any.
- A first or last request that conflicts with the grouping gains nothing.
- A request that's made twice, in one listing or in two, takes two turns. If it's dropped, it's reported twice, each time with a chain that's shortest at that turn.
- The report's size has no limit.
