# Notes

## Open questions
SPEC.md is silent on these. Each has the answer that the package gives today.

- **Does an empty group count?** Yes, it keeps a place in the order. If `a` is before an empty group and that group is before `b`, then `a` is before `b`, and `b` before `a` is a conflict. Otherwise removing a phase's last plugin would reorder the phases around it.
- **What does a request about one's own group mean?** It conflicts with the grouping, as does a request about one's own member or about oneself. It isn't read as "first in the group" or "last in the group".
- **What if a request names something that isn't there?** The call fails, even if the request is optional, since SPEC.md allows a drop only for a conflict and the name may be a typo. A request marked `if_present` asks for nothing in that case, and isn't reported.
- **Should there be a limit on the size of the report?** There's none. SPEC.md gives every dropped request its whole chain, so thousands of drops with long chains take gigabytes (README.md has figures). The alternative is to build a chain only when the caller asks for it, which would change `Conflict`.

## Rules that must always hold
1. Every item is in the order exactly once, and nothing else is.
2. Every firm request is honored, or the call fails and shows firm requests that can't all hold.
3. A group's members sit together, at every level of nesting.
4. Every optional request is either honored or reported as dropped.
5. An optional request is dropped only if it conflicts with the grouping, or with a chain of requests that were accepted before it. That chain is reported. Each request in it is stronger than the dropped one, or as strong and listed earlier.
6. The same input always gives the same answer.
7. Well-formed entries whose firm requests agree get an order. Any failure names something that's really wrong with the entries.

## Other rules
- A mistake in the entries, such as an unknown name, is reported ahead of any firm conflict.
- A request that's made twice is considered twice, and if it's dropped, it's reported twice.
