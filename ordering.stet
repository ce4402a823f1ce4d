// Orders items from firm and optional requests to be before, after, first or last. It keeps nested
// groups together, and reports each optional request that it had to drop.
//
//     arrangement = ordering.arrange([
//       item("router"),
//       group("security", [before("router", :firm)]),
//       item("auth", [after("session", :priority(5))], inside: "security"),
//       item("session", inside: "security"),
//     ])
//     // arrangement.order is ["session", "auth", "router"].

pub module

part engine/proofs/ordering

import ./engine/admission { Admission, is_settled }
import ./engine/catalog { Catalog }
import ./engine/demands {
  Refusal, are_in_turn, bears_out, blocked_is_not_followed, chain_rules_out_nesting, contradicts,
  followed_pair_is_met, follows_chain, is_earliest, is_justified, is_lifted, is_refused, meets,
  refusal_is_unavoidable,
}
import ./engine/ends { End }
import ./engine/layout { Layout }
import ./engine/paths { Edge, Route, is_granted, is_path_before }
import ./engine/roster { Roster }
import ./engine/terms/conflicts { escapes, explains, has_right_drops, is_real, reports }
import ./engine/terms/honoring {
  firm_requests_agree, follows_the_list, honors, honors_chain, honors_link, honors_or_reports,
  is_clear, is_in_the_way, keeps_ends_clear, links_of, yields_only_to_earlier,
}
import ./engine/terms/items { is_item, items_in, lists_each_item_once, nodes_at }
import ./engine/terms/listings {
  has_mistake, has_no_clash, has_unique_names, is_listed, is_main, is_well_formed, nests_as_listed,
}
import ./engine/terms/orders { is_full_order, keeps_groups_together }
import ./engine/tree { Tree }

// A listing of an item or a group. The two share one set of names. `inside` names the group that
// it's in, which may be anywhere in the list.
pub data Entry {
  name: Text,
  kind: Kind,
  requests: List<Request> = [],
  inside: Text? = none,
  is_shared: Bool = false,
}

pub type Kind = item | group

// Asks that the entry that makes it come somewhere before or after all that's in its scope.
pub data Request {
  side: Side,
  target: Text,
  strength: Strength,
  needs_target: Bool = true,
  scope: Scope = :target,
}

pub type Side = before | after

// The scope of a before or after request is its target, which is an item or a whole group. To be
// first or last is to be before or after the rest of the group that the target names, or the rest
// of the whole order. That needs no target, and ignores it.
pub type Scope = target | rest_of_group | rest_of_order

// A request with a priority is optional. A higher priority is stronger.
pub type Strength = firm | priority(Int)

pub data Arrangement {
  // The items' names, first to last. Groups aren't listed.
  order: List<Text>,

  // The same order, as the positions of the items' main listings in the list of entries.
  indexes: List<Size>,

  // The optional requests that couldn't be honored in full, strongest first.
  dropped: List<Conflict>,
}

// A request that can't be honored in full. `owner` is the entry that made it.
pub data Conflict { owner: Text, request: Request, cause: Cause }

// With `grouping`, the owner and the target are the same entry, or one is inside the other. A
// `chain` has accepted requests that put them the other way around. Each link's `later` is the next
// one's `earlier`.
//
// For first or last, `grouping` means that the target doesn't hold the owner. A `chain` has one
// link, which puts a sibling in the way of the owner or of a group around it.
pub type Cause = grouping | chain(List<Link>)

// An accepted request, and the two siblings that it puts in order. Those are its owner and its
// target, or groups that hold them. For first or last, any sibling that it passed takes the
// target's place.
pub data Link { owner: Text, request: Request, earlier: Text, later: Text }

// In a `group_loop`, each group is inside the next, and the last is inside the first.
pub type Problem =
  | firm_conflict(Conflict)
  | duplicate_name(Text)
  | unknown_target(UnknownTarget)
  | unknown_group(Membership)
  | not_a_group(Membership)
  | group_loop(List<Text>)
  | groups_apart(GroupsApart)

pub data UnknownTarget { owner: Text, request: Request }
pub data Membership { member: Text, group: Text }

// The member's listings put it inside two groups, and neither is within the other. They name
// `first` before they name `second`.
pub data GroupsApart { member: Text, first: Text, second: Text }

pub fn item(name: Str, requests: [Request] = [], inside: Str? = none) -> Entry {
  Entry { name, kind: :item, requests, inside }
}

pub fn group(name: Str, requests: [Request] = [], inside: Str? = none) -> Entry {
  Entry { name, kind: :group, requests, inside }
}

// Returns the same listing, marked so that others may list its name too. At most one of them can be
// unmarked. Together they're one entry, which counts as listed at the unmarked one, or else at the
// first. It makes the requests of them all, and is a member of every group that they name.
pub fn Entry.shared(take self) -> Entry { Entry { ..self, is_shared: true } }

pub fn before(target: Str, strength: Strength) -> Request {
  Request { side: :before, target, strength }
}

pub fn after(target: Str, strength: Strength) -> Request {
  Request { side: :after, target, strength }
}

// Asks to be first in the whole order, or in a group that holds the owner at any depth. An optional
// request that can't be met in full is reported, and still gets as near as it can.
pub fn first(strength: Strength, inside: Str? = none) -> Request {
  at_end(:before, strength, inside)
}

// The mirror image of `first`.
pub fn last(strength: Strength, inside: Str? = none) -> Request { at_end(:after, strength, inside) }

fn at_end(side: Side, strength: Strength, inside: Str?) -> Request {
  target = inside else return Request { side, target: "", strength, scope: :rest_of_order }
  Request { side, target, strength, scope: :rest_of_group }
}

// Returns the same request, except that it asks for nothing if its target isn't listed. It suits a
// plugin that may not be installed.
pub fn Request.if_present(self) -> Request { Request { ..self, needs_target: false } }

// Puts the items in one order. Firm requests are admitted first, and then optional ones from the
// strongest to the weakest. A tie between two requests goes to the first written, and one between
// two siblings goes to the one whose main listing is first.
pub fn arrange(entries: [Entry]) -> Arrangement fails Problem uses nothing {
  claim terminates
  claim never panics

  // The entries' names, the groups as they describe them, and the requests in the order of their
  // turns. Each entry has one node, however often it's listed.
  spec listed = Catalog.of(entries)
  spec names = Catalog.of(entries).roster.names
  spec nesting = Catalog.of(entries).tree
  spec items = nodes_at(Catalog.of(entries).roster, result.indexes)

  claim if succeeds or fails :firm_conflict(_) {
    nests_as_listed(entries, names, nesting) and listed.describes(entries)
  }

  // A mistake in the entries fails the call, and the one that's reported is really there.
  claim if succeeds or fails :firm_conflict(_) { is_well_formed(entries) }
  claim if fails problem {
    problem is :firm_conflict(_) or has_mistake(entries, problem)
  }

  // Listings that clash are a duplicate name, whatever they're inside.
  claim if fails :groups_apart(_) { has_no_clash(entries) }

  // Well-formed entries whose firm requests agree are never refused.
  claim if is_well_formed(entries) and firm_requests_agree(entries, names, nesting) { succeeds }

  // Every item is in the order exactly once, with its main listing's position, and nothing else is.
  claim if succeeds {
    lists_each_item_once(entries, result.indexes)
      and result.order == result.indexes.map(index => entries[index].name)
  }

  // However often a name is listed, it's never in the order twice, and no item is left out.
  claim if succeeds {
    has_unique_names(result.order)
      and every entry in entries { result.order.has(entry.name) == (entry.kind is :item) }
  }

  // A group's members sit together.
  claim if succeeds { keeps_groups_together(nesting, items) }

  // Every request of every listing is honored or reported as dropped.
  claim if succeeds {
    honors_or_reports(entries, names, nesting, items, result.dropped)
  }

  // Unless a first or last request is reported, no other item in its scope gets past its owner.
  claim if succeeds {
    keeps_ends_clear(entries, names, nesting, items, result.dropped)
  }

  // Only an optional request is dropped, and only for a real conflict with honored links.
  claim if succeeds {
    every conflict in result.dropped {
      conflict.request.strength is not :firm
        and is_real(entries, names, nesting, conflict)
        and honors_chain(names, nesting, items, conflict)
    }
  }

  // The items alone can't show where an empty group is. So the same holds of one full order, which
  // has these items in it. Just the requests that it doesn't honor are reported, each with a
  // shortest chain of honored ones that had earlier turns. A first or last request is passed only
  // where earlier ones put a sibling in its way. Any choice that's left follows the list.
  claim if succeeds {
    any full: List<Size> {
      is_full_order(nesting, full)
        and items == items_in(entries, listed.roster, full)
        and honors_or_reports(entries, names, nesting, full, result.dropped)
        and (every conflict in result.dropped { honors_chain(names, nesting, full, conflict) })
        and has_right_drops(listed, full, result.dropped)
        and yields_only_to_earlier(listed, full)
        and follows_the_list(listed, full)
    }
  }

  // A conflict fails the call only if it's a real one among firm requests.
  claim if fails :firm_conflict(conflict) {
    conflict.request.strength is :firm and is_real(entries, names, nesting, conflict)
  }

  // It's the first request that can't hold, with a shortest chain of those before it.
  claim if fails :firm_conflict(conflict) {
    any refusal: Refusal {
      explains(listed, [], refusal, conflict) and is_earliest(nesting, listed.demands, refusal)
    }
  }

  known = Catalog.of(entries)
  admitted = admission.admit(known.tree, known.demands) catch refusal {
    conflict = conflict_of(entries, known, refusal)
    proof reported_conflict_is_real(entries, known, refusal, conflict)
    proof chain_rules_out_nesting(known.tree, known.demands, refusal)
    prove explains(known, [], refusal, conflict)

    // An order that honored every firm request would escape this conflict, and none does.
    proof firm_conflict_is_disagreement(entries, known.roster.names, known.tree, conflict)
    fail :firm_conflict(conflict)
  }

  placed = layout.lay_out(known.tree, admitted.accepted)
  var indexes = placed.nodes.map(node => known.roster.mains[node])
  indexes.retain(index => entries[index].kind == :item)
  order = indexes.map(index => entries[index].name)
  dropped = admitted.refusals.map(refusal => conflict_of(entries, known, refusal))

  spec nodes = items_in(entries, known.roster, placed.nodes)
  proof items_keep_their_order(entries, known, placed, nodes)
  proof mains_of_items(entries, known.roster, placed.nodes)
  proof items_are_at_their_mains(entries, known.roster, placed, nodes, indexes)
  proof names_come_once(entries, known.roster, indexes, order)
  proof accepted_are_followed(known.tree, placed, nodes, admitted.accepted)
  proof no_request_is_lost(entries, known, admitted, nodes, dropped)
  proof ends_are_clear(entries, known.roster.names, known.tree, nodes, dropped)
  proof each_drop_is_explained(entries, known, admitted, nodes, dropped)
  proof full_order_bears_it_out(entries, known, admitted, placed, dropped)

  Arrangement { order, indexes, dropped }
}

fn conflict_of(entries: [Entry], known: Catalog, refusal: Refusal) -> Conflict {
  proved require known.describes(entries) and is_justified(known.tree, known.demands, refusal)

  claim never panics
  claim reports(known, refusal, result)

  source = known.sources[refusal.turn]
  cause: Cause = match refusal.chain {
    none => :grouping
    some(edges) => :chain(edges.map(edge => Link {
      owner: known.roster.main(entries, known.sources[edge.turn].owner).name,
      request: known.sources[edge.turn].request,
      earlier: known.roster.main(entries, edge.from).name,
      later: known.roster.main(entries, edge.to).name,
    }))
  }

  Conflict { owner: known.roster.main(entries, source.owner).name, request: source.request, cause }
}

// As in "before router (firm)" or "first in security (priority 5)".
Request is Shown {
  fn text(self) -> Text {
    end = if @side is :before { "first" } else { "last" }
    place = match @scope {
      :target => "{@side.name} {@target}"
      :rest_of_group => "{end} in {@target}"
      :rest_of_order => "{end}"
    }

    match @strength {
      :firm => "{place} (firm)"
      :priority(priority) => "{place} (priority {priority})"
    }
  }
}

// As in "auth before router (firm), which puts security before router".
Link is Shown {
  fn text(self) -> Text {
    named = [@owner, @request.target]
    if @request.scope is :target and named.has(@earlier) and named.has(@later) {
      return "{@owner} {@request}"
    }

    "{@owner} {@request}, which puts {@earlier} before {@later}"
  }
}

Conflict is Shown {
  fn text(self) -> Text {
    reason = match @cause {
      :chain(links) => links.map(link => "{link}").join("; ")
      :grouping if @request.scope is :rest_of_group =>
        "the grouping, since {@request.target} doesn't hold {@owner}"
      :grouping if @owner == @request.target => "the grouping, since they're the same entry"
      :grouping => "the grouping, since one is inside the other"
    }

    "{@owner} {@request} conflicts with {reason}"
  }
}

Problem is Shown {
  fn text(self) -> Text {
    match self {
      :firm_conflict(conflict) => "{conflict}"
      :duplicate_name(name) => "two entries are named {name}"
      :unknown_target(asked) => "{asked.owner} {asked.request} names no item or group"
      :unknown_group(place) => "{place.member} is inside {place.group}, which isn't listed"
      :not_a_group(place) => "{place.member} is inside {place.group}, which isn't a group"
      :group_loop(groups) =>
        "a group is inside itself: {(groups + groups.first_items(1)).join(" inside ")}"
      :groups_apart(GroupsApart { member, first, second }) =>
        "{member} is inside both {first} and {second}, and neither is within the other"
    }
  }
}
