// Orders a web server's middleware. Each piece knows a little about where it belongs.

import ordering { after, before, group, item }

fn main() {
  arrangement = ordering.arrange([
    item("router"),
    group("security", [before("router", :firm)]),
    item("auth", [after("session", :firm)], inside: "security"),
    item("session", inside: "security"),
    item("logging", [before("session", :priority(10)), after("auth", :priority(1))]),
  ])

  Console.print(arrangement.order.join(", "))
  for conflict in arrangement.dropped { Console.print("dropped: {conflict}") }
}
