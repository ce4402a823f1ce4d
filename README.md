# ordering

Puts plugins, middleware or startup steps in one order, when each knows only a little about where it belongs. An item asks to come before or after other items or whole groups, either firmly or with a priority. Groups stay together, and each optional request that had to be dropped comes back with the reason.

Add this folder to a Stet project, where DIR is its path:

    stet add DIR local/ordering

```stet
import local/ordering { after, before, group, item }

fn main() {
  arrangement = ordering.arrange([
    item("router"),
    group("security", [before("router", :firm)]),
    item("auth", [after("session", :firm)], inside: "security"),
    item("session", inside: "security"),
    item("logging", [before("session", :priority(10)), after("auth", :priority(1))]),
  ])

  Console.print(arrangement.order.join(", "))
  for conflict in arrangement.dropped { Console.print("dropped: {conflict}") }
}
```

Logging can't sit between two members of `security`, so its weaker request is dropped. demo/main.stet is the same program.

    logging, session, auth, router
    dropped: logging after auth (priority 1) conflicts with logging before session (priority 10), which puts logging before security

## Calls

| Call | What it gives |
|-|-|
| `item(name, requests, inside: group)` | Something to put in order. Only the name is required. |
| `group(name, requests, inside: group)` | A group, which can make requests and be inside another. Items and groups share one set of names, and can be listed in any order. |
| `before(target, strength)`, `after(target, strength)` | A request. Its strength is `:firm` or `:priority(n)`, for any Int. Higher is stronger. |
| `request.if_present()` | The same request, which asks for nothing if its target isn't listed. |
| `arrange(entries)` | `order` has the items' names, and `indexes` has their positions in `entries`, for finding your own values. `dropped` has a `Conflict` for each dropped request, strongest first. |

A `Conflict` has the request, its `owner` and a `cause`:
- `:chain(links)` is a shortest chain of requests that were accepted before it, and that put its two ends the other way around. Each link has a request, its `owner`, and the siblings that it puts `earlier` and `later`.
- `:grouping` means that the owner and the target are the same entry, or one is inside the other.

`arrange` fails with `:firm_conflict(conflict)` at the first firm request that can't hold. It also fails with `:duplicate_name`, `:unknown_target`, `:unknown_group`, `:not_a_group` or `:group_loop`. Conflicts and failures print as sentences.

## How the order is chosen

1. Each request is lifted to the level where its two ends are siblings. So a request about one member moves that member's whole group.
2. Firm requests are admitted first, and then optional ones from the strongest to the weakest. Of two that are equally strong, the one that's listed first goes first.
3. Where that leaves a choice, the next sibling is the first one in your list that's free to go. A group counts from where it's listed itself, and keeps a place even if it's empty.

Requests that agree cost little: 100,000 items with 500,000 requests take about 0.4 s. Lifting a request takes a step for each level of nesting. Among entries whose requests form cycles, time can grow with the square of their number, as can the total length of the chains. 5,000 items with 25,000 random requests take about 0.7 s.

## What's proved

The claims are on `arrange`, in ordering.stet. They hold for every input, and count an empty group as having a place in the order.

- A firm request is never dropped.
- A request is dropped only for a real conflict. The requests in its chain were made and accepted, none is weaker than it, and no order that keeps groups together honors both them and it.
- `:firm_conflict` shows firm requests that no such order honors.

**Checked on every call.** The final sort isn't proved, so its answer is checked, and a wrong one would panic. It's proved that an order which passes has every item exactly once, keeps each group's members together, and honors every request that wasn't dropped.

**Only tested:** that a call ends without a panic, how ties are broken, the order of `dropped`, that a chain is shortest, the `earlier` and `later` names in its links, when the other five failures happen, and the wording of messages. tests/model.tests compares the package with a model that tries every order, and test/large.stet runs large inputs.
