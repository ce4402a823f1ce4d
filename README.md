# ordering

Puts plugins, middleware or startup steps in one order, when each knows only a little about where it belongs. An item asks to come before or after other items or whole groups, or to be first or last, either firmly or with a priority. Groups stay together, and each optional request that had to be dropped comes back with the reason.

Add this folder to a Stet project, where DIR is its path:

    stet add DIR local/ordering

```stet
import local/ordering { after, before, group, item }

fn main() {
  arrangement = ordering.arrange([
    item("router"),
    group("security", [before("router", :firm)]),
    item("auth", [after("session", :firm)], inside: "security"),
    item("session", inside: "security"),
    item("logging", [before("session", :priority(10)), after("auth", :priority(1))]),
  ])

  Console.print(arrangement.order.join(", "))
  for conflict in arrangement.dropped { Console.print("dropped: {conflict}") }
}
```

Logging can't sit between two members of `security`, so its weaker request is dropped. demo/main.stet is the same program.

    logging, session, auth, router
    dropped: logging after auth (priority 1) conflicts with logging before session (priority 10), which puts logging before security

## First and last

An item or a group can ask to be first or last, in the whole order or in a group that holds it at any depth.

```stet
import local/ordering { first, group, item, last }

fn main() {
  arrangement = ordering.arrange([
    item("errors", [last(:firm)]),
    group("web"),
    item("router", inside: "web"),
    item("auth", [first(:firm, inside: "web")], inside: "web"),
    item("metrics", [first(:priority(5))]),
    item("tracing", [first(:priority(9))]),
  ])

  Console.print(arrangement.order.join(", "))
  for conflict in arrangement.dropped { Console.print("dropped: {conflict}") }
}
```

Only one can be first, so the weaker request is reported, and comes second. demo/first_and_last.stet is the same program.

    tracing, metrics, auth, router, errors
    dropped: metrics first (priority 5) conflicts with tracing first (priority 9), which puts tracing before metrics

These rules speak of first, and last is the mirror image:
- First asks that the owner come before each of its siblings, empty groups included. It asks the same for each group around the owner that's inside the named one, or for all of them if none is named.
- It takes its turn like any other request. If those accepted before it put a sibling ahead, directly or through a chain, a firm one fails the call.
- An optional one is then reported, once, but still goes before all the other siblings at every level. No later request can undo that, and it can be a link in a later chain.

## Shared entries

If several plugins need the same group or bring the same item, each can list it and mark it `shared()`.

```stet
import local/ordering { Entry, before, group, item }

fn main() {
  auth: List<Entry> = [group("security").shared(), item("auth", inside: "security")]
  session: List<Entry> = [
    group("security", [before("router", :firm)]).shared(),
    item("session", inside: "security"),
  ]

  Console.print(ordering.arrange([item("router")] + auth + session).order.join(", "))
}
```

There's one `security`, with both members. demo/shared_group.stet is the same program.

    auth, session, router

A name may be listed any number of times, so long as at most one of its listings is unmarked. Together they're one entry:
- Its main listing is the unmarked one, or the first if all are marked. It counts as listed there, both in the order and in `indexes`.
- It makes the requests of all its listings.
- It's a member of any group that a listing puts it inside, so the others needn't name the group. If they name several that are within one another, it goes directly in the innermost.
- If they name two groups of which neither is within the other, the call fails with `:groups_apart`. That has the entry's name as `member`, and the groups as `first` and `second`, in the order in which its listings first name them.
- Two unmarked listings, or an item and a group, fail with `:duplicate_name`, whatever they're inside.

The mark changes nothing for a name that's listed once.

## Calls

| Call | What it gives |
|-|-|
| `item(name, requests, inside: group)` | Something to put in order. Only the name is required. |
| `group(name, requests, inside: group)` | A group, which can make requests and be inside another. Items and groups share one set of names, and can be listed in any order. |
| `entry.shared()` | The same item or group, marked so that its name may be listed again. |
| `before(target, strength)`, `after(target, strength)` | A request. Its strength is `:firm` or `:priority(n)`, for any Int. Higher is stronger. |
| `first(strength, inside: group)`, `last(strength, inside: group)` | A request to be first or last in that group, or in the whole order if you leave out `inside`. |
| `request.if_present()` | The same request, which asks for nothing if its target or its named group isn't listed. |
| `arrange(entries)` | `order` has the items' names, and `indexes` has the positions of their main listings in `entries`, for finding your own values. `dropped` has a `Conflict` for each dropped request, strongest first. |

A `Conflict` has the request, its `owner` and a `cause`:
- `:chain(links)` is a shortest chain of requests that were accepted before it, and that put its two ends the other way around. Each link has a request, its `owner`, and the siblings that it puts `earlier` and `later`.
- `:grouping` means that the owner and the target are the same entry, or one is inside the other.

For first or last, the chain has one link, which puts a sibling in the way, and `:grouping` means that the named entry doesn't hold the owner. You can tell such a request by its `scope`, which is `:rest_of_group` or `:rest_of_order` and not `:target`. Its `side` is `:before` for first, and its `target` is the named group, or empty.

`arrange` fails with `:firm_conflict(conflict)` at the first firm request that can't hold. It also fails with `:duplicate_name`, `:unknown_target`, `:unknown_group`, `:not_a_group`, `:group_loop` or `:groups_apart`. Conflicts and failures print as sentences.

## How the order is chosen

1. Each request is lifted to the level where its two ends are siblings. So a request about one member moves that member's whole group.
2. Firm requests are admitted first, and then optional ones from the strongest to the weakest. Of two that are equally strong, the one that's written first in the list goes first, whichever listing it's in.
3. Where that leaves a choice, the next sibling is the first one in your list that's free to go. An entry counts from its main listing. A group counts from its own and not its members', and keeps a place even if it's empty.

## Time and memory

100,000 items with 500,000 requests take about 1 s if few are dropped, or 3 s for the slowest such shape that was tried. At worst, four times as many accepted requests take about ten times as long. 5,000 items with 25,000 random requests, of which 7,000 are dropped, take about 0.15 s.

100,000 items with ten first or last requests and no others take about 0.1 s and 100 MB. 300 items that all ask to be first take 0.01 s.

A request that's made again, at any strength, costs about as much as reading it and, if it's dropped, reporting it. 100,000 plugins that each ask for a shared item to be last, or for a shared group to be before something, take about 0.1 s.

**At worst, time grows with the cube of the input, and memory with its square.** So limit its size if it comes from someone you don't trust. These are the costly shapes:
- **Many firsts or lasts** take time that grows with the cube. Each counts as a request for every sibling that it passes, and may go through all that earlier ones gained. 1,000 items that all ask to be last take 0.3 s, 2,000 take 2 s, 4,000 take 30 s and 600 MB, and 8,000 take four minutes and over 2 GB. Firsts take about as long. 100 that ask among 100,000 take 2 s and 800 MB.
- **One first or last can cause many drops with long chains,** in a list that had none, since it goes ahead of siblings that weaker requests wanted elsewhere. Take 500 steps in a firm row, and 20,000 plugins that ask to be before the first step. If the last step asks more strongly to be first, every plugin's request is dropped with 500 links, which takes 2 s and 2 GB. 100,000 items that each ask to be before five of the 50 listed just ahead take 1 s. With ten firsts or lasts at random among them, three tries had 20,000 to 80,000 drops, and took from 15 s and 1 GB to 90 s and 8 GB.
- **Many long chains** grow with the square, since each drop has its own copy of its chain. 4,000 items in a firm row that each ask to be before the first give 8 million links, which take 2 s and 1.6 GB.
- **Many drops** grow with the square too. Each needs a search, which is quick only if there are few dead ends on the way from one end of its chain or the other. 25,000 items that each ask to be before five others at random have 35,000 drops and take 3 s, 50,000 take 15 s, and 100,000 take a minute. 50,000 drops whose chains all pass one item, with 50,000 requests on each side of it, take 5 s.
- **Deep nesting** grows with the square. Lifting a request takes a step for each level. 50,000 requests from groups that are nested up to 50,000 deep take about 3 s. Checking a name that's listed inside several groups takes such steps too, so one item in each of those 50,000 takes about 3 s.

## What's proved

The claims are on `arrange`, in ordering.stet, and hold for every input. An empty group has a place in the order, though `order` doesn't show it. So a request can be dropped, or fail the call, when only an empty group is in its way.

**Whether you get an order**
- A list with a mistake is refused, and the mistake that's reported is really there. The mistakes are a name with two unmarked listings or two kinds, an entry that's inside two groups that are apart, a missing target that isn't `if_present`, a missing group, an item used as a group, and a loop of groups.
- `:groups_apart` names two groups that the entry's own listings name, in that order, and neither is within the other. It's never reported for a list that has a duplicate name.
- Any other list gets an order, unless its firm requests can't all hold with the groups kept together. Then `:firm_conflict` shows the first that can't hold.
- A call always ends, and never panics.

**The order**
- It has every item exactly once, however often it's listed, and `indexes` has the position of its main listing.
- Each group's members sit together. An entry is a member of every group that a listing puts it inside, and of no others but the groups around those.
- Every request, in any listing, is either honored in full or in `dropped`. A firm one is never dropped.
- If a first or last request isn't in `dropped`, no other item of the named group, or of the whole order, gets past its owner.
- If a first or last request is dropped with a chain, its owner still gets as near as it can. At every level, a sibling stays in the way only if requests that were accepted earlier put it there.
- Where there's a choice, the next sibling is the first listed one that's free to go, counting by main listings.

**The conflicts**
- `dropped` has just the requests that the order doesn't honor in full, strongest first. Equally strong ones are in the order in which they're written.
- The cause is `:grouping` exactly when the owner and the target are the same entry, or one is inside the other. For first or last, it's exactly when the named entry doesn't hold the owner.
- Otherwise the cause is a chain, and no order that keeps groups together honors both the request and that chain.
- Each link was accepted before the request, so it's stronger, or as strong and written earlier.
- The links run end to end, `earlier` and `later` name the right siblings, and no such chain is shorter. The chain of a first or last request has one link.
- Every request in a conflict or a chain is one that its owner made.
- The order honors each link's request. If that's a first or last that was itself dropped, the order still has the link's `earlier` before its `later`.

**Where the proofs stop**
- The proofs rely on the claims of Stet's own sort, heap and map. They don't cover time, or running out of memory.
- A program that says `must not panic` can't call `arrange` yet, since Stet doesn't carry the proof over to it. One that says `must only panic explicitly` can.
- The claims don't say which mistake is reported if there are several, or which of two equally short chains. `arrange` uses no port, such as a clock or random numbers, so that depends only on the entries.

**Only tested:** the wording of messages, that `item`, `group`, `shared`, `before`, `after`, `first`, `last` and `if_present` build what they say, and that marking a name that's listed once leaves the answer exactly the same. test/growth.stet limits the time for large inputs with one drop, and for some with first and last. test/hubs.stet limits it for many drops whose chains pass an item that many requests name, and test/repeats.stet limits the time and memory of repeated requests. The times above were measured by hand.

The tests also check what's proved, without using the claims. tests/model.tests compares small inputs, some of them malformed, with a model that tries every order. tests/audit.stet checks all of a larger answer: the order, each drop and each chain. It's run on random inputs of up to 80 names, and by test/large.stet on inputs of up to 110,000.
