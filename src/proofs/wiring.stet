// What the records are like partway through a rewiring.
part of wiring

spec fn linked(edges: Edges, before: EdgeId, after: EdgeId) -> Edges {
  opaque

  claim every id: EdgeId {
    result.get(id)
      == if edges.get(id) is some(edge) {
        some(Edge {
          ..edge,
          next: if id == before { after } else { edge.next },
          previous: if id == after { before } else { edge.previous },
        })
      } else {
        none
      }
  }

  halfway = if edges.get(before) is some(edge) {
    edges.with_entry(before, Edge { ..edge, next: after })
  } else {
    edges
  }

  if halfway.get(after) is some(edge) {
    halfway.with_entry(after, Edge { ..edge, previous: before })
  } else {
    halfway
  }
}

spec fn with_stretch(
  edges: Edges,
  id: EdgeId,
  from: MarkerId,
  to: MarkerId,
  left: AreaId,
  right: AreaId,
) -> Edges {
  edges
    .with_entry(id, Edge { origin: from, area: left, next: no_edge, previous: no_edge })
    .with_entry(id.twin(), Edge { origin: to, area: right, next: no_edge, previous: no_edge })
}

spec fn is_paired(edges: Edges) -> Bool {
  every id: EdgeId {
    if edges.has(id) { edges.has(id.twin()) }
  }
}

// The edge leaves this marker, between these two areas.
spec fn starts(edges: Edges, id: EdgeId, marker: MarkerId, left: AreaId, right: AreaId) -> Bool {
  edges.get(id) is some(edge)
    and edge.origin == marker
    and edge.area == left
    and edges.get(id.twin())?.area == right
}

// `now` is `before` with a line added, whose edges are linked to each other except at its ends.
spec fn has_new_line(before: Edges, now: Edges, first: EdgeId, last: EdgeId) -> Bool {
  now.has(first)
    and not before.has(first)
    and now.has(last)
    and not before.has(last)
    and first != last.twin()
    and (every id: EdgeId {
      if before.has(id) { now.get(id) == before.get(id) }
    })
    and every id: EdgeId {
      if now.get(id) is some(edge) and not before.has(id) {
        now.has(id.twin())
          and (id == last
            or id == first.twin()
            or (is_link(now, id, edge.next)
              and not before.has(edge.next)
              and edge.next != first
              and edge.next != last.twin()))
          and (id == first
            or id == last.twin()
            or (is_link(now, edge.previous, id)
              and not before.has(edge.previous)
              and edge.previous != last
              and edge.previous != first.twin()))
      }
    }
}

proof fn line_grows(
  before: Edges,
  now: Edges,
  first: EdgeId,
  last: EdgeId,
  added: EdgeId,
  from: MarkerId,
  to: MarkerId,
  left: AreaId,
  right: AreaId,
) {
  require is_paired(before), has_new_line(before, now, first, last), not now.has(added)
  require starts(now, last.twin(), from, right, left)

  spec longer = linked(
    linked(with_stretch(now, added, from, to, left, right), last, added),
    added.twin(),
    last.twin(),
  )
  claim has_new_line(before, longer, first, added)
  claim starts(longer, added.twin(), to, right, left)
  claim longer.get(first)?.origin == now.get(first)?.origin
    and longer.get(first)?.area == now.get(first)?.area
  claim longer.get(first.twin())?.area == now.get(first.twin())?.area

  records.sides_come_in_pairs()
  prove not now.has(added.twin())
}

proof fn line_fills_gaps(
  before: Edges,
  now: Edges,
  line: Line,
  from: MarkerId,
  to: MarkerId,
  left: Gap,
  right: Gap,
) {
  require is_open_at(before, left, right), has_new_line(before, now, line.first, line.last)
  require before.get(right.after)?.origin == from, before.get(left.after)?.origin == to
  require starts(now, line.first, from, left.area, right.area)
  require starts(now, line.last.twin(), to, right.area, left.area)

  spec left_done = linked(linked(now, left.before, line.first), line.last, left.after)
  spec done =
    linked(linked(left_done, right.before, line.last.twin()), line.first.twin(), right.after)
  claim is_linked(done)
  claim if changes_only(before, now, left.area, right.area) {
    changes_only(before, done, left.area, right.area)
  }

  records.sides_come_in_pairs()
  prove is_link(done, left.before, line.first) and is_link(done, line.last, left.after)
  prove is_link(done, right.before, line.last.twin())
    and is_link(done, line.first.twin(), right.after)
  spec tails = [left.before, line.last, right.before, line.first.twin()]
  spec heads = [line.first, left.after, line.last.twin(), right.after]
  loose_ends_are_tied(now, done, tails, heads)
  prove every id in tails + heads { is_either(now.get(id), left.area, right.area) }
  prove changes_only(now, done, left.area, right.area)
}

// The edges in `tails` lead nowhere yet, and nothing leads to those in `heads`. All else is linked.
spec fn is_linked_but(edges: Edges, tails: [EdgeId], heads: [EdgeId]) -> Bool {
  (every id: EdgeId {
    if edges.get(id) is some(edge) and not tails.has(id) {
      is_link(edges, id, edge.next) and not heads.has(edge.next)
    }
  })
    and every id: EdgeId {
      if edges.get(id) is some(edge) and not heads.has(id) {
        is_link(edges, edge.previous, id) and not tails.has(edge.previous)
      }
    }
}

proof fn loose_ends_are_tied(loose: Edges, tied: Edges, tails: [EdgeId], heads: [EdgeId]) {
  require is_linked_but(loose, tails, heads), tails.size == heads.size
  require every i in 0..tails.size { is_link(tied, tails[i], heads[i]) }
  require every id: EdgeId {
    tied.get(id)?.origin == loose.get(id)?.origin
      and tied.get(id)?.area == loose.get(id)?.area
      and (tails.has(id) or tied.get(id)?.next == loose.get(id)?.next)
      and (heads.has(id) or tied.get(id)?.previous == loose.get(id)?.previous)
  }

  claim is_linked(tied)
}

// All is linked, except that a loop's edges from `start` to just before `next` are already
// `area`'s.
spec fn is_handed_up_to(edges: Edges, start: EdgeId, next: EdgeId, area: AreaId) -> Bool {
  if next == start { return is_linked(edges) }
  edges.get(start)?.area == area
    and edges.get(next) is some(waiting)
    and edges.get(waiting.previous)?.area == area
    and every id: EdgeId {
      if edges.get(id) is some(edge)
          and edges.get(edge.next) is some(after)
          and edge.next != start
          and edge.next != next {
        after.area == edge.area
      }
    }
}

// All is linked, except at the start of one stretch, which has the same area on both sides.
spec fn is_loose_end(edges: Edges, id: EdgeId) -> Bool {
  is_paired(edges)
    and edges.has(id)
    and edges.get(id)?.area == edges.get(id.twin())?.area
    and is_linked_but(edges, [id.twin()], [id])
}

proof fn a_loose_end_comes_away(edges: Edges, id: EdgeId, edge: Edge, twin: Edge) {
  require is_loose_end(edges, id), edges.get(id) == edge, edges.get(id.twin()) == twin

  spec rest = edges.without(id).without(id.twin())
  claim if edge.next == id.twin() { is_linked(rest) }
  claim if edge.next != id.twin() and edge.next.twin() != twin.previous {
    is_linked(linked(rest, twin.previous, edge.next))
  }

  claim if edge.next != id.twin() and edge.next.twin() == twin.previous {
    is_loose_end(rest, edge.next)
  }

  records.sides_come_in_pairs()
  if edge.next != id.twin() {
    prove is_linked_but(rest, [twin.previous], [edge.next])
    spec tied = linked(rest, twin.previous, edge.next)
    prove is_link(tied, twin.previous, edge.next)
    loose_ends_are_tied(rest, tied, [twin.previous], [edge.next])
  }
}

pub proof fn a_bypass_keeps_links(before: Edges, now: Edges, id: EdgeId) {
  require is_linked(before), leaves_bend(before, id), is_bypassed(before, now, id)
  claim is_linked(now)

  records.sides_come_in_pairs()
}
