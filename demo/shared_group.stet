// Two plugins each list the security group, since neither knows whether the other is installed.

import ordering { Entry, before, group, item }

fn main() {
  auth: List<Entry> = [group("security").shared(), item("auth", inside: "security")]
  session: List<Entry> = [
    group("security", [before("router", :firm)]).shared(),
    item("session", inside: "security"),
  ]

  Console.print(ordering.arrange([item("router")] + auth + session).order.join(", "))
}
