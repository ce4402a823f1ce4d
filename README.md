# ordering

This Stet package puts plugins, middleware or startup steps in one order, when each knows only a little about where it belongs. An item asks to come before or after other items or whole groups, or to be first or last, either firmly or with a priority. Groups stay together. A firm request is honored or the call fails, and each optional request that had to be dropped comes back with the reason.

## An example

This program orders a web server's middleware.

```stet
import local/ordering { after, before, group, item }

fn main() {
  arrangement = ordering.arrange([
    item("router"),
    group("security", [before("router", :firm)]),
    item("auth", [after("session", :firm)], inside: "security"),
    item("session", inside: "security"),
    item("logging", [before("session", :priority(10)), after("auth", :priority(1))]),
  ])

  Console.print(arrangement.order.join(", "))
  for conflict in arrangement.dropped { Console.print("dropped: {conflict}") }
}
```

It's in demo/main.stet, which imports the package as plain `ordering`. To run it, give this command in the package's folder:

    stet run demo/main.stet

It prints the order, and then the one request that was dropped. Logging can't sit between two members of `security`, so its weaker request gives way.

    logging, session, auth, router
    dropped: logging after auth (priority 1) conflicts with logging before session (priority 10), which puts logging before security

To use the package in a project of your own, give this command there, with the path of this folder in place of DIR. Then the program above runs as it's shown.

    stet add DIR local/ordering

This page calls an item or a group an *entry*, and the entry that makes a request its *owner*. Entries are *siblings* if they're directly inside the same group, or inside none.

## First and last

An item or a group can ask to be first or last, in the whole order or in a group that holds it at any depth.

```stet
import local/ordering { first, group, item, last }

fn main() {
  arrangement = ordering.arrange([
    item("errors", [last(:firm)]),
    group("web"),
    item("router", inside: "web"),
    item("auth", [first(:firm, inside: "web")], inside: "web"),
    item("metrics", [first(:priority(5))]),
    item("tracing", [first(:priority(9))]),
  ])

  Console.print(arrangement.order.join(", "))
  for conflict in arrangement.dropped { Console.print("dropped: {conflict}") }
}
```

Only one can be first, so the weaker request is reported, and comes second. `stet run demo/first_and_last.stet` prints this:

    tracing, metrics, auth, router, errors
    dropped: metrics first (priority 5) conflicts with tracing first (priority 9), which puts tracing before metrics

These rules speak of first, and last is the mirror image:
- First asks that the owner come before each of its siblings, empty groups included. It asks the same for each group around the owner that's inside the named one, or for all of them if none is named.
- It takes its turn like any other request. If those accepted before it put a sibling ahead, directly or through a chain, a firm one fails the call.
- An optional one is then reported, once, but still goes before all the other siblings at every level. No later request can undo that, and it can be a link in a later chain.

## Shared entries

If several plugins need the same group or bring the same item, each can list it and mark it `shared()`.

```stet
import local/ordering { Entry, before, group, item }

fn main() {
  auth: List<Entry> = [group("security").shared(), item("auth", inside: "security")]
  session: List<Entry> = [
    group("security", [before("router", :firm)]).shared(),
    item("session", inside: "security"),
  ]

  Console.print(ordering.arrange([item("router")] + auth + session).order.join(", "))
}
```

There's one `security`, with both members. `stet run demo/shared_group.stet` prints this:

    auth, session, router

Each place where a name is in the list is a *listing*. A name may have any number of them, so long as at most one is unmarked. Together they're one entry:
- Its main listing is the unmarked one, or the first if all are marked. It counts as listed there, both in the order and in `indexes`.
- It makes the requests of all its listings.
- It's a member of any group that a listing puts it inside, so the others needn't name the group. If they name several that are within one another, it goes directly in the innermost.
- If they name two groups of which neither is within the other, the call fails with `:groups_apart`. That has the entry's name as `member`, and the groups as `first` and `second`, in the order in which its listings first name them.
- Two unmarked listings, or an item and a group, fail with `:duplicate_name`, whatever they're inside.

The mark changes nothing for a name that's listed once.

## Calls

| Call | What it gives |
|-|-|
| `item(name, requests, inside: group)` | Something to put in order. Only the name is required. |
| `group(name, requests, inside: group)` | A group, which can make requests and be inside another. Items and groups share one set of names, and can be listed in any order. |
| `entry.shared()` | The same item or group, marked so that its name may be listed again. |
| `before(target, strength)`, `after(target, strength)` | A request. Its strength is `:firm` or `:priority(n)`, for any Int. Higher is stronger. |
| `first(strength, inside: group)`, `last(strength, inside: group)` | A request to be first or last in that group, or in the whole order if you leave out `inside`. |
| `request.if_present()` | The same request, which asks for nothing if its target or its named group isn't listed. |
| `arrange(entries)` | `order` has the items' names, and `indexes` has the positions of their main listings in `entries`, for finding your own values. `dropped` has a `Conflict` for each dropped request, strongest first. |

A `Conflict` has the request, its `owner` and a `cause`:
- `:chain(links)` is a shortest chain of requests that were accepted before it, and that put its two ends the other way around. Each link has a request, its `owner`, and the siblings that it puts `earlier` and `later`.
- `:grouping` means that the owner and the target are the same entry, or one is inside the other.

For first or last, the chain has one link, which puts a sibling in the way, and `:grouping` means that the named entry doesn't hold the owner. You can tell such a request by its `scope`, which is `:rest_of_group` or `:rest_of_order` and not `:target`. Its `side` is `:before` for first, and its `target` is the named group, or empty.

`arrange` fails with `:firm_conflict(conflict)` at the first firm request that can't hold. It also fails with `:duplicate_name`, `:unknown_target`, `:unknown_group`, `:not_a_group`, `:group_loop` or `:groups_apart`. Conflicts and failures print as sentences.

## How the order is chosen

1. Each request is lifted to the level where its two ends are siblings. So a request about one member moves that member's whole group.
2. Firm requests are admitted first, and then optional ones from the strongest to the weakest. Of two that are equally strong, the one that's written first in the list goes first, whichever listing it's in.
3. Where that leaves a choice, the next sibling is the first one in your list that's free to go. An entry counts from its main listing. A group counts from its own and not its members', and keeps a place even if it's empty.

## Time and memory

Ordinary lists cost very little. A hundred items with three requests each take under a millisecond, and a thousand take about 4 ms. Even 100,000 items with 500,000 requests take about 1 s and 150 MB, if few are dropped. A few firsts or lasts are cheap in themselves, and so is a request that many plugins repeat. With either, 100,000 items take about 0.1 s.

**At worst, time grows with the cube of the input, and memory with its square.** So limit its size if it comes from someone you don't trust. These lists are the costly ones:
- **Many firsts or lasts** take time that grows with the cube, and each takes memory for every sibling that it passes. 1,000 items that all ask to be last take 0.2 s, but 4,000 take about 30 s and 550 MB. 100 that ask among 100,000 take 800 MB.
- **One first or last can cause many drops** in a list that had none, since it goes ahead of siblings that weaker requests wanted elsewhere. Ten of them at random, in the list above that takes 1 s, have made it take as much as 90 s and 8 GB.
- **Many long chains** grow with the square, since each drop has its own copy of its chain. 4,000 items in a firm row that each ask to be before the first take 2 s and 1.6 GB.
- **Many drops** grow with the square too, since each needs a search. 25,000 items that each ask to be before five others at random take 3 s, and 100,000 take a minute.
- **Deep nesting** grows with the square, since each request, and each listing inside another group, takes a step for each level. 50,000 of either, in groups that are nested up to 50,000 deep, take about 3 s.
- **Very many requests that agree** still grow faster than the list. At worst, four times as many take ten times as long, and the slowest 500,000 that were tried took 3 s.

## What's proved

The claims are on `arrange`, in ordering.stet, and hold for every input. An empty group has a place in the order, though `order` doesn't show it. So a request can be dropped, or fail the call, when only an empty group is in its way.

**Whether you get an order**
- A list with a mistake is refused, and the mistake that's reported is really there. The mistakes are a name with two unmarked listings or two kinds, an entry that's inside two groups that are apart, a missing target that isn't `if_present`, a missing group, an item used as a group, and a loop of groups.
- `:groups_apart` names two groups that the entry's own listings name, in that order, and neither is within the other. It's never reported for a list that has a duplicate name.
- Any other list gets an order, unless its firm requests can't all hold with the groups kept together. Then `:firm_conflict` shows the first that can't hold.
- A call always ends, and never panics.

**The order**
- It has every item exactly once, however often it's listed, and `indexes` has the position of its main listing.
- Each group's members sit together. An entry is a member of every group that a listing puts it inside, and of no others but the groups around those.
- Every request, in any listing, is either honored in full or in `dropped`. A firm one is never dropped.
- If a first or last request isn't in `dropped`, no other item of the named group, or of the whole order, gets past its owner.
- If a first or last request is dropped with a chain, its owner still gets as near as it can. At every level, a sibling stays in the way only if requests that were accepted earlier put it there.
- Where there's a choice, the next sibling is the first listed one that's free to go, counting by main listings.

**The conflicts**
- `dropped` has just the requests that the order doesn't honor in full, strongest first. Equally strong ones are in the order in which they're written.
- The cause is `:grouping` exactly when the owner and the target are the same entry, or one is inside the other. For first or last, it's exactly when the named entry doesn't hold the owner.
- Otherwise the cause is a chain, and no order that keeps groups together honors both the request and that chain.
- Each link was accepted before the request, so it's stronger, or as strong and written earlier.
- The links run end to end, `earlier` and `later` name the right siblings, and no such chain is shorter. The chain of a first or last request has one link.
- Every request in a conflict or a chain is one that its owner made.
- The order honors each link's request. If that's a first or last that was itself dropped, the order still has the link's `earlier` before its `later`.

**Where the proofs stop**
- The proofs rely on the claims of Stet's own sort, heap and map. They don't cover time, or running out of memory.
- A program that says `must not panic` can't call `arrange` yet, since Stet doesn't carry the proof over to it. One that says `must only panic explicitly` can.
- The claims don't say which mistake is reported if there are several, or which of two equally short chains. `arrange` uses no port, such as a clock or random numbers, so that depends only on the entries.

## What's only tested

- The wording of the messages is only tested.
- Tests check that `item`, `group`, `shared`, `before`, `after`, `first`, `last` and `if_present` build what they say, and that marking a name that's listed once leaves the answer exactly the same.
- The scripts in test/ limit the time that large lists take, and the memory that repeated requests take. The figures above were measured by hand.

The tests also check what's proved, without using the claims. tests/model.tests compares small inputs, some of them malformed, with a model that tries every order. tests/audit.stet checks all of a larger answer: the order, each drop and each chain. It's run on random inputs of up to 80 names, and by test/large.stet on inputs of up to 110,000.

## Where things are in the code

ordering.stet has all that a user imports. Its `arrange` runs three stages, which are in engine/.

| Stage | What it does | Its helpers |
|-|-|-|
| catalog | It looks up the names and finds any mistake. Each entry becomes a numbered *node*, and each request a *demand*, whose place in the order of admission is its *turn*. | roster merges a name's listings, and holders and tree work out how the groups nest. |
| admission | It accepts or refuses each demand in turn. What it accepts becomes *edges* between siblings. | lifter finds a demand's siblings, repeats settles those that were made before, and ends handles first and last. ledger keeps the edges. |
| layout | It sorts the nodes by those edges. | |

The ledger stores its edges in precedence, and refuses one that would close a cycle. For that, search finds a shortest chain, which levels and fans make quick. They can decide which of two equally short chains is reported, but nothing else in the answer. walker finds the siblings that a first or last can't pass. demands and paths have the types and terms that these modules share.

**Claims and proofs.** A module has the terms that its public claims need, after its code. Its lemmas, and the terms that only proofs use, are in its part in the proofs/ folder beside it. `arrange` has too many terms for one file, so they're in engine/terms/, by subject. The proofs/ folder at the top is written by the prover.

**Tests.** A module's own tests are beside it, and tests/ has those of the whole package, with their helpers. test/ has scripts that time large inputs. It's a separate folder because Stet builds and runs the programs in a folder of that name when it's given `--scripts`. The model, the audit and the claims' terms each state the rules in their own way. Don't merge them with the engine or with each other, even where they look alike. These two commands check everything:

    stet prove --thorough
    stet test --thorough --scripts
