// Finds the loops that could make an index at each turn, and throw it away before it has paid.
part of survey

// Whether a loop can give a list's variable one new list after another, and not scan them.
fn Survey.is_replaced_unscanned(self, members: [Id], uses: [Use]) -> Bool {
  values = uses.filter(use => use.standing == :renewal and not @is_written_out(use.node))
  if values.is_empty() { return false }

  scans = uses.filter(use => use.needs_index()).map(use => use.node)
  sites = @find_occasions(members, scans).sites
  values.any(value => @may_repeat_without(value.node, sites))
}

// Whether a node lists its items one by one, so that there are too few to cost much.
fn Survey.is_written_out(self, node: Id) -> Bool {
  node.kind == :list and node.children.all(item => item.kind != :starred)
}

// Whether a node's own function can run it twice, with none of these sorted sites in between. A
// loop that has a site counts as that site, though it may have no turns.
fn Survey.may_repeat_without(self, node: Id, sites: [Id]) -> Bool {
  if @flow.calls.loop_around(node) is none { return false }

  focus = Focus { sites, extra: node }
  points = graph.reachable([Point.start(node)], point => {
    is_site = point is :end(passed)
      and if passed.kind is :for_loop | :while_loop | :clause {
        not @tree().holds(passed, node) and @tree().whole(passed).holds_any(sites)
      } else {
        is_in_sorted(passed, sites)
      }

    if is_site { [] } else { @flow.calls.before(point, focus) }
  })

  points.has(:end(node))
}
