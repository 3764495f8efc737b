// The proof that the depth-first numbers follow the parents. It keeps a stage for each row, which
// the code doesn't need, and shows that each step of the walk keeps `is_walk` true.

part of categories

// How far the walk has got with a row. `slot` is where its visit is in the pending list.
spec type Stage =
  | waiting
  | queued(Int)
  | open(slot: Int, position: Int)
  | closed(position: Int, end: Int)

spec fn position_of(stages: [Stage], row: Int) -> Int? {
  match stages.get(row) {
    some(:open(_, position)) | some(:closed(position, _)) => position
    else => none
  }
}

// Both rows have been entered, and `inner` was entered while `outer` was open.
spec fn encloses(stages: [Stage], outer: Int, inner: Int) -> Bool {
  position_of(stages, inner) is some(at) and match stages.get(outer) {
    some(:open(_, position)) => position <= at
    some(:closed(position, end)) => position <= at < end
    else => false
  }
}

spec fn encloses_parent(stages: [Stage], outer: Int, parent: Size?) -> Bool {
  parent is some(row) and encloses(stages, outer, row)
}

// What holds between any two steps of the walk.
spec fn is_walk(parents: [Size?], pending: [Visit], stages: [Stage], next_position: Int) -> Bool {
  stages.size == parents.size
    and next_position >= 0
    and are_pending(pending, stages)
    and are_in_order(parents, stages, next_position)
    and are_enclosed(parents, stages)
}

// Each pending visit is for a row at that stage, and each open row is still to be left.
spec fn are_pending(pending: [Visit], stages: [Stage]) -> Bool {
  (every slot, visit in pending {
    match visit {
      :enter(row) => row < stages.size and stages[row] == :queued(slot)
      :leave(row, position) => row < stages.size and stages[row] == :open(slot, position)
    }
  })
    and every row, stage in stages {
      match stage {
        :queued(slot) => pending.get(slot) is some(:enter(own)) and own == row
        :open(slot, _) => pending.get(slot) is some(:leave(own, _)) and own == row
        else => true
      }
    }
}

// A row is only reached once its parent has been entered, and no number is ahead of the count.
spec fn are_in_order(parents: [Size?], stages: [Stage], next_position: Int) -> Bool {
  every row, stage in stages {
    (if position_of(stages, row) is some(position) { 0 <= position < next_position })
      and (if stage is :closed(_, end) { end <= next_position })
      and if stage is not :waiting and parents.get(row) is some(some(parent)) {
        position_of(stages, parent) is some(earlier)
          and if position_of(stages, row) is some(position) { earlier < position }
      }
  }
}

// A row is enclosed by itself and by whatever encloses its parent. For a queued row, those are the
// rows that will still be open when its turn comes.
spec fn are_enclosed(parents: [Size?], stages: [Stage]) -> Bool {
  every inner, parent in parents {
    every outer in 0..stages.size {
      match stages.get(inner) {
        none | some(:waiting) => true
        some(:queued(slot)) =>
          encloses_parent(stages, outer, parent) == (stages[outer] is :open(own, _) and own < slot)
        else => encloses(stages, outer, inner)
          == (outer == inner or encloses_parent(stages, outer, parent))
      }
    }
  }
}

// The row is open, and is enclosed by just the rows that are open.
spec fn is_innermost(stages: [Stage], row: Int) -> Bool {
  stages.get(row) is some(:open(_, _))
    and every outer, stage in stages { encloses(stages, outer, row) == (stage is :open(_, _)) }
}

proof fn after_queuing(parents: [Size?], pending: [Visit], stages: [Stage], next: Int, row: Size) {
  require is_walk(parents, pending, stages, next) and stages.get(row) is some(:waiting)
  require match parents[row] {
    some(parent) => is_innermost(stages, parent)
    none => every stage in stages { stage is not :open(_, _) }
  }

  claim is_walk(
    parents,
    pending + [Visit.enter(row)],
    stages.with_item_at(row, :queued(pending.size)),
    next,
  )
}

proof fn after_entering(parents: [Size?], pending: [Visit], stages: [Stage], next: Int, row: Size) {
  require is_walk(parents, pending, stages, next) and pending.last() == :enter(row)
  require next <= Int.max_value()

  spec top = pending.size - 1
  spec after = stages.with_item_at(row, :open(top, next))
  claim is_walk(parents, pending[..top] + [Visit.leave(row, next)], after, next + 1)
  claim is_innermost(after, row)
  claim every child, parent in parents {
    if parent == row { after[child] is :waiting }
  }
}

proof fn after_leaving(
  parents: [Size?],
  pending: [Visit],
  stages: [Stage],
  next: Int,
  row: Size,
  position: Int,
) {
  require is_walk(parents, pending, stages, next)
  require pending.last() is some(:leave(own, start)) and own == row and start == position
  claim is_walk(
    parents,
    pending[..pending.size - 1],
    stages.with_item_at(row, :closed(position, next)),
    next,
  )
}

// Each of the rows before `end` is listed at most once, and only under its parent.
spec fn are_children(children: [List<Size>], parents: [Size?], end: Int) -> Bool {
  children.size == parents.size and every parent, rows in children {
    every at, row in rows {
      row < end
        and parents.get(row) is some(some(own))
        and own == parent
        and every earlier in 0..at { rows[earlier] < row }
    }
  }
}

spec fn are_recorded(spans: [Span?], stages: [Stage]) -> Bool {
  spans.size == stages.size and every row, span in spans {
    match span {
      some(known) => stages[row] == :closed(known.position, known.end)
      none => stages[row] is not :closed(_, _)
    }
  }
}

spec fn is_inside(spans: [Span?], inner: Int, outer: Int) -> Bool {
  spans.get(inner) is some(some(small))
    and spans.get(outer) is some(some(large))
    and large.position <= small.position < large.end
}

// A row comes after its parent, and is inside itself and whatever its parent is inside.
spec fn are_nested(spans: [Span?], parents: [Size?]) -> Bool {
  spans.size == parents.size and every inner, span in spans {
    if span is some(own) {
      own.position >= 0
        and (if parents[inner] is some(parent) {
          spans.get(parent) is some(some(above)) and above.position < own.position
        })
        and every outer in 0..spans.size {
          is_inside(spans, inner, outer)
            == (outer == inner
              or (parents[inner] is some(parent) and is_inside(spans, parent, outer)))
        }
    }
  }
}

spec fn is_parent_row(parent: Size?, entries: [CategoryEntry], row: Int) -> Bool {
  entries.get(row) is some(entry) and match parent {
    some(above) => above < entries.size and entry.parent == entries[above].id
    none => entry.parent is none
  }
}

spec fn is_numbered(category: Category, span: Span?) -> Bool {
  span is some(own) and category.position == own.position and category.end == own.end
}

// Both sides follow the same rule from a parent to its child, so they agree all the way down.
proof fn spans_follow_parents(
  entries: [CategoryEntry],
  parents: [Size?],
  spans: [Span?],
  inner: Int,
  outer: Int,
) {
  require parents.size == entries.size and are_nested(spans, parents)
  require every row, parent in parents { is_parent_row(parent, entries, row) }
  require every row, entry in entries {
    every other in 0..row { entries[other].id != entry.id }
  }

  require 0 <= inner < entries.size and 0 <= outer < entries.size and spans[inner] is not none
  decreases spans[inner]?.position else 0
  claim is_inside(spans, inner, outer) == is_below(entries, entries[inner].id, entries[outer].id)

  one_level_up(entries, entries[inner], entries[outer].id)
  if parents[inner] is some(parent) { spans_follow_parents(entries, parents, spans, parent, outer) }
}

proof fn one_level_up(entries: [CategoryEntry], entry: CategoryEntry, outer: Str) {
  require entries.first_where(each => each.id == entry.id) == entry
  claim is_below(entries, entry.id, outer)
    == (entry.id == outer or (entry.parent is some(parent) and is_below(entries, parent, outer)))

  if entry.id == outer {
    climbing_is_below(entries, entry.id, outer, Levels { count: 0 })
  }

  if entry.parent is some(parent) {
    prove every levels: Levels {
      if climbs_to(entries, parent, outer, levels.count) { is_below(entries, entry.id, outer) }
    } by {
      climbing_is_below(entries, entry.id, outer, Levels { count: max(levels.count, 0) + 1 })
    }

    prove every levels: Levels {
      if levels.count > 0 and climbs_to(entries, entry.id, outer, levels.count) {
        is_below(entries, parent, outer)
      }
    } by {
      climbing_is_below(entries, parent, outer, Levels { count: levels.count - 1 })
    }
  }
}

proof fn climbing_is_below(entries: [CategoryEntry], inner: Str, outer: Str, levels: Levels) {
  require climbs_to(entries, inner, outer, levels.count)
  claim is_below(entries, inner, outer)
}
