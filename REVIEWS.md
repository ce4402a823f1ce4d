# Reviews

## 2027-01-08, after shared listings (5af6235)

No bug was found.

### What was tried
All of it went through a separate program that imports the package, and isn't committed.
- 135,300 random lists of up to 300 names, against a new model written from the spec and the tickets. They had shared listings, nested and empty groups, first and last, `if_present`, many ties, the largest and smallest priorities, empty and non-ASCII names, and mistakes. Every order, position, drop, chain and failure agreed.
- 50,000 unmarked lists, through the code from before shared listings and through today's. The output was the same, messages included.
- Large inputs: 100,000 plugins that share a group or a helper, groups nested 200,000 deep, a loop of 200,000 groups and a firm ring of 200,000 items. Each took under 0.1 s. The slow shapes are below.
- README.md's three examples, in a new project. They print what it shows. The one with a shared group proves under `must only panic explicitly`, and not under `must not panic`, as it says.

### For the owner to decide
README.md or NOTES.md names each of these gaps, but a user could be hurt by them.

1. **Two plugins that put one shared helper in their own groups can't be installed together.** The groups `web` and `jobs`, with a shared `cache` inside each, fail with "two entries are named cache". That fits rule 4 of the ticket, and is part of the open question in NOTES.md. But both listings are marked, and the message names neither group, so it doesn't tell the host what to change.
2. **A shared group that nobody joins can fail the call.** With an empty `group("security", [first(:firm)]).shared()`, `router` and a firmly first `tracing`, the call fails on `tracing first`, though no item would be ahead of it. With priorities 9 and 5, `tracing` is first in `order` and is still reported as dropped. It's settled that an empty group keeps a place, but plugins that list a group just in case make this likelier.
3. **Each repeat of a shared first or last costs as much as a new one.** Let each of n plugins list an item of its own, and `item("errors", [last(:firm)]).shared()`. Nothing is dropped, but 1,000 plugins take 64 MB, 4,000 take 1 GB, and 8,000 take 4 GB and 3.7 s. If only one listing makes the request, 8,000 give the same answer in 2 ms and 13 MB. First is alike. README.md warns of many firsts or lasts, but doesn't say that repeats count.
4. **The time for many firsts or lasts grows with the cube, where README.md says the square.** 2,000 items that all ask to be last at one priority take 3 s, 4,000 take 18 s, and 8,000 take 143 s and 2.2 GB. With first, 2,000 take 1.2 s and 4,000 take 9 s. No real list of plugins is like that, but a size limit for untrusted input that's worked out from README.md would be too high.
5. **Many drops can take most of a minute at the size that README.md quotes.** 100,000 items that each ask to be before five random others, at random priorities, have 140,000 drops and take 47 s. 20,000 such items take 1.3 s. README.md's 1 to 3 s is for lists with few drops, and its slowest figure for many is 7 s.
