# Reviews

## 2027-01-08, after shared listings (5af6235)

No bug was found.

### What was tried
All of it went through a separate program that imports the package, and isn't committed.
- 135,300 random lists of up to 300 names, against a new model written from the spec and the tickets. They had shared listings, nested and empty groups, first and last, `if_present`, many ties, the largest and smallest priorities, empty and non-ASCII names, and mistakes. Every order, position, drop, chain and failure agreed.
- 50,000 unmarked lists, through the code from before shared listings and through today's. The output was the same, messages included.
- Large inputs: 100,000 plugins that share a group or a helper, groups nested 200,000 deep, a loop of 200,000 groups and a firm ring of 200,000 items. Each took under 0.1 s. The slow shapes are below.
- README.md's three examples, in a new project. They print what it shows. The one with a shared group proves under `must only panic explicitly`, and not under `must not panic`, as it says.

### For the owner to decide
README.md or NOTES.md names each of these gaps, but a user could be hurt by them.

1. **Two plugins that put one shared helper in their own groups can't be installed together.** The groups `web` and `jobs`, with a shared `cache` inside each, fail with "two entries are named cache". That fits rule 4 of the ticket, and is part of the open question in NOTES.md. But both listings are marked, and the message names neither group, so it doesn't tell the host what to change.
2. **A shared group that nobody joins can fail the call.** With an empty `group("security", [first(:firm)]).shared()`, `router` and a firmly first `tracing`, the call fails on `tracing first`, though no item would be ahead of it. With priorities 9 and 5, `tracing` is first in `order` and is still reported as dropped. It's settled that an empty group keeps a place, but plugins that list a group just in case make this likelier.
3. **Each repeat of a shared first or last costs as much as a new one.** Let each of n plugins list an item of its own, and `item("errors", [last(:firm)]).shared()`. Nothing is dropped, but 1,000 plugins take 64 MB, 4,000 take 1 GB, and 8,000 take 4 GB and 3.7 s. If only one listing makes the request, 8,000 give the same answer in 2 ms and 13 MB. First is alike. README.md warns of many firsts or lasts, but doesn't say that repeats count.
4. **The time for many firsts or lasts grows with the cube, where README.md says the square.** 2,000 items that all ask to be last at one priority take 3 s, 4,000 take 18 s, and 8,000 take 143 s and 2.2 GB. With first, 2,000 take 1.2 s and 4,000 take 9 s. No real list of plugins is like that, but a size limit for untrusted input that's worked out from README.md would be too high.
5. **Many drops can take most of a minute at the size that README.md quotes.** 100,000 items that each ask to be before five random others, at random priorities, have 140,000 drops and take 47 s. 20,000 such items take 1.3 s. README.md's 1 to 3 s is for lists with few drops, and its slowest figure for many is 7 s.

## 2027-01-08, a second review (71dd2df)

One bug was found, and it's in the time that a call takes. No answer was wrong.

### Bug: 100,000 items with one first and nine lasts take over two minutes
The input has 100,011 items, listed in this order:

```stet
var entries: List<Entry> = [item("config")]
for i in 0..50_000 { entries.push(item("a{i}", [after("config", :firm)])) }
for i in 0..50_000 { entries.push(item("b{i}", [before("config", :priority(1))])) }
entries.push(item("tracing", [after("config", :firm), first(:priority(9))]))
for i in 0..9 { entries.push(item("e{i}", [last(:priority(5))])) }
```

**The right answer** is config, tracing, the a's, the b's and then e8 down to e0, with 50,009 drops of one or two links each, within a few seconds. The ticket for first and last (e5503c5) says "A list of 100,000 items with ten of the new requests should take a few seconds at most". The mirror image of this list, with before and after swapped and first and last swapped, has as many drops and takes 0.3 s.

**The program** gave that answer after 141 s in one run, and took 155 s in another, built by `stet build` and running alone.

| Change to the list | Time |
|-|-|
| No first or last, so nothing is dropped | 0.06 s |
| The first, but no lasts | 31 s |
| `tracing` listed second, for the same order and report | 21 s |
| Half as many a's and b's | 25 s |
| A quarter as many | 7 s |

README.md does warn that many drops can take quadratic time. But its figure for 50,000 that conflict with one item is 7 s, and it says only that ten firsts or lasts can double the time of its slowest shape. Here every drop follows from one first, so the list doesn't look like one that the warning is about.

### What else was tried
It all went through separate programs that import the package, and aren't committed. The first review compared answers with a model, so this one changed one thing at a time.
- 40,000 random lists of up to 120 names, each changed in eight ways: mirrored, shuffled, with its ties broken by huge priorities, without its dropped before and after requests, with its shared listings merged by hand, listed twice, put inside one group, and with requests for absent targets and ignored targets added. The order or the drops stayed the same wherever the rules say that they should.
- The 842,590 conflict messages of those lists, read back as sentences. Each named requests that were really made, and gave a true reason or a chain that runs end to end.
- 120 lists of 100,000 items, from six shapes, four orders of turns and five ways to add firsts and lasts. Those led to the bug, and to 1 and 2 below.
- Other ways to use the package: an importer's `stet release` and `stet prove deps`, `arrange` in a constant, 200 calls by `tasks.map`, a failure that ends `main`, and two calls from Python through an importer's export. All worked. A JavaScript build compiles, but wasn't run.

### For the owner to decide
The first review's five points still stand, since no code has changed. README.md names these gaps too, but not these ways into them.

1. **One optional first can make the report take gigabytes.** Take 500 steps in a firm row, and 20,000 plugins that ask to be before the first step at priority 1. That takes 10 MB, and nothing is dropped. If the last step also asks to be first at priority 9, every plugin's request is dropped with a chain of 500 links, which takes 1.9 GB. One of the 120 large lists, which is of this kind, was killed before it answered, most likely for lack of memory.
2. **A list with no drops can be slower than README.md's slowest.** 100,000 items that each ask five times to be before one of the next five, at random priorities, take 5 s where it says 3 s. With ten firsts and lasts among them they take 9 s, and 5,667 requests are dropped.
3. **A shared group's repeated before or after can slow down every drop.** Let `router` be firmly before `metrics`. Each of 100,000 plugins lists `group("security", [before("router", :firm)]).shared()`, and an item inside it that asks to be after `metrics` at priority 1. That takes 13 s, against 0.13 s with as many drops if only one listing makes the group's request.
