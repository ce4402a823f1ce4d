# Notes

## Open questions
None.

## Rules that must always hold
1. Every item is in the order exactly once, however often it's listed, and nothing else is.
2. Every firm request is honored, or the call fails and shows firm requests that can't all hold.
3. A group's members sit together, at every level of nesting.
4. Every optional request is either honored in full or reported as dropped.
5. An optional request is dropped only if it conflicts with the grouping, or with a chain of requests that were accepted before it. That chain is reported. Each request in it is stronger than the dropped one, or as strong and written earlier in the list, whichever listing it's in.
6. A first or last request that's reported with a chain is passed only by siblings that requests accepted before it put there. What it gains counts as accepted, so no later request undoes it.
7. Every request in a conflict or a chain is one that its owner really made.
8. The same input always gives the same answer.
9. Well-formed entries whose firm requests agree get an order. Any failure names something that's really wrong with the entries.
10. The listings of a name are one entry, if they're of one kind and at most one isn't marked shared. It counts as listed at the unmarked one, or else at the first.
11. An entry makes the requests of all its listings, and is a member of every group that any of them puts it inside. If two of those groups are apart, the call fails and names both.
12. A request that's made again costs about as much as reading it and, if it's dropped, reporting it.

## Other rules
- An empty group keeps a place in the order, and is a sibling like any other. If `a` is before an empty group and that group is before `b`, then `b` before `a` is a conflict. An item can't be both first and last beside an empty group.
- A before or after request about oneself, one's own group or one's member conflicts with the grouping.
- A first or last request that names anything but a group that holds its owner conflicts with the grouping, and gains nothing.
- A request that names something that isn't listed fails the call, even if it's optional. One that's marked `if_present` asks for nothing in that case, and isn't reported. The mark changes nothing for first or last in the whole order.
- A first or last request that isn't met in full is reported once, with one link, however many siblings pass it.
- The report's size has no limit.
- A mistake in the entries, such as an unknown name, is reported ahead of any firm conflict.
- Every listing is checked for mistakes, and not just the main one. A loop of groups can run through any of their listings.
- If a group's listings put it in two groups that are apart, the failure names that group, and not a member whose own listings agree. If several pairs of groups are apart, it may name any.
- A duplicate name is reported ahead of groups that are apart.
- A request that's made twice, in one listing or in two, is considered twice, and if it's dropped, it's reported twice, each time with a chain that's shortest at that turn.
