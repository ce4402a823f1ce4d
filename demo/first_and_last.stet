// Puts tracing first and the error handler last, though neither knows the other plugins' names.

import ordering { first, group, item, last }

fn main() {
  arrangement = ordering.arrange([
    item("errors", [last(:firm)]),
    group("web"),
    item("router", inside: "web"),
    item("auth", [first(:firm, inside: "web")], inside: "web"),
    item("metrics", [first(:priority(5))]),
    item("tracing", [first(:priority(9))]),
  ])

  Console.print(arrangement.order.join(", "))
  for conflict in arrangement.dropped { Console.print("dropped: {conflict}") }
}
