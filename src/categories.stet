// The store's category tree.

part proofs/categories

import json { Json }
import ./lookalikes

// A category as the store lists it. One with no parent is at the top of the tree.
pub data CategoryEntry is Json { id: Text, name: Text, parent: Text? = none }

// The categories are numbered depth first, so this one and those below it are `position..end`.
pub data Category {
  name: Text,
  label: Text,  // What to show a shopper: the name, and more if another name looks the same.
  position: Int,
  end: Int,
}

// Returns whether this is `other`, or is anywhere below it.
internal fn Category.is_within(self, other: Category) -> Bool {
  other.position <= @position < other.end
}

pub type TreeError = repeated(Text) | unknown_parent(id: Text, parent: Text) | circular(Text)

pub TreeError is Shown {
  fn text(self) -> Text {
    match self {
      :repeated(id) => "the category \"{id}\" is listed twice"
      :unknown_parent(id, parent) => "the category \"{id}\" has the unknown parent \"{parent}\""
      :circular(id) => "the parents of the category \"{id}\" go round in a circle"
    }
  }
}

pub type Tree { by_id: Map<Text, Category> }

// The entries may come in any order.
pub fn Tree.of(entries: [CategoryEntry]) -> Tree {
  claim if succeeds { is_tree_of(result, entries) }
  claim if succeeds {
    every entry in entries { result.by_id.get(entry.id)?.name == entry.name }
  }

  var rows = Map<Text, Size>()
  for row, entry in entries {
    invariant every id, at in rows { at < row and entries[at].id == id }
    invariant every at in 0..row { rows.get(entries[at].id) == at }

    if rows.has(entry.id) { fail TreeError.repeated(entry.id) }
    rows[entry.id] = row
  }

  var parents = List<Size?>()
  for row, entry in entries {
    invariant parents.size == row and every at in 0..row { is_parent_row(parents[at], entries, at) }

    if entry.parent is some(parent) {
      parents.push(rows.get(parent) else fail TreeError.unknown_parent(entry.id, parent))
    } else {
      parents.push(none)
    }
  }

  spans = number_depth_first(parents)
  labels = labels_of(entries, parents)
  var by_id = Map<Text, Category>()
  for row, entry in entries {
    invariant every at in 0..row {
      spans[at] is not none and by_id.get(entries[at].id)?.name == entries[at].name
    }

    invariant every id, category in by_id {
      rows.get(id) is some(at) and is_numbered(category, spans[at])
    }

    // Every parent exists, so only a circle keeps a category from being reached from the top.
    span = spans[row] else fail TreeError.circular(entry.id)
    by_id[entry.id] = Category {
      name: entry.name,
      label: labels[row],
      position: span.position,
      end: span.end,
    }
  }

  prove every inner in 0..entries.size {
    every outer in 0..entries.size {
      is_inside(spans, inner, outer) == is_below(entries, entries[inner].id, entries[outer].id)
    }
  } by {
    spans_follow_parents(entries, parents, spans, inner, outer)
  }

  Tree { by_id }
}

// Without a limit, a long chain of categories with one name would have huge labels.
const most_levels_named = 5

// A name that isn't enough gets those above it, up to one that is, as in "Men > Clothes > Tops". If
// that still doesn't pick out one category, it gets its id too.
fn labels_of(entries: [CategoryEntry], parents: [Size?]) -> List<Text> {
  is_name_shared = lookalikes.find(entries.map(entry => entry.name[..]))
  var paths = List<Text>(), is_top_shared = List<Bool>()
  for row, entry in entries {
    var path = copy entry.name, top = row
    for _ in 1..most_levels_named {
      if not is_name_shared[top] { break }
      top = parents[top] else break
      path = "{entries[top].name} > {path}"
    }

    paths.push(path)
    is_top_shared.push(is_name_shared[top])
  }

  is_path_shared = lookalikes.find(paths.map(path => path[..]))
  List.filled_by(entries.size, row => {
    needs_id = is_top_shared[row] or is_path_shared[row]
    if needs_id { "{paths[row]} (category {entries[row].id})" } else { paths[row] }
  })
}

data Span { position: Int, end: Int }

type Visit = enter(Size) | leave(row: Size, position: Int)

// `parents` has the row of each row's parent. A row that isn't reached from the top gets no span.
fn number_depth_first(parents: [Size?]) -> List<Span?> {
  proved require every parent in parents {
    if parent is some(row) { row < parents.size }
  }

  claim are_nested(result, parents)

  var children = List.filled(parents.size, List<Size>()), pending = List<Visit>()
  spec var stages = List.filled(parents.size, Stage.waiting)
  for row, parent in parents {
    invariant are_children(children, parents, row)
    invariant is_walk(parents, pending, stages, 0)
    invariant every at, stage in stages { stage is :waiting or (at < row and stage is :queued(_)) }

    if parent is some(parent_row) {
      children[parent_row].push(row)
    } else {
      proof after_queuing(parents, pending, stages, 0, row)
      spec stages[row] = :queued(pending.size)
      pending.push(:enter(row))
    }
  }

  var spans = List<Span?>.filled(parents.size, none), next_position = 0
  loop {
    invariant is_walk(parents, pending, stages, next_position)
    invariant are_recorded(spans, stages)

    spec before = pending
    visit = pending.pop() else return spans
    match visit {
      :enter(row) => {
        proof after_entering(parents, before, stages, next_position, row)
        spec stages[row] = :open(pending.size, next_position)
        pending.push(:leave(row, next_position))
        next_position += 1
        for at, child in children[row] {
          invariant is_walk(parents, pending, stages, next_position)
          invariant are_recorded(spans, stages) and is_innermost(stages, row)
          invariant every later in at..children[row].size {
            stages[children[row][later]] is :waiting
          }

          proof after_queuing(parents, pending, stages, next_position, child)
          spec stages[child] = :queued(pending.size)
          pending.push(:enter(child))
        }
      }
      :leave(row, position) => {
        proof after_leaving(parents, before, stages, next_position, row, position)
        spec stages[row] = :closed(position, next_position)
        spans[row] = Span { position, end: next_position }
      }
    }
  }
}

pub fn Tree.find(self, id: Str) -> read Category? {
  claim if result is some(category) { @gives(id, category) }

  @by_id.get(id)
}

pub spec fn Tree.gives(self, id: Str, category: Category) -> Bool { @by_id.get(id) == category }

// The tree's numbers put one category within another exactly when the store's list does.
pub spec fn is_tree_of(tree: Tree, entries: [CategoryEntry]) -> Bool {
  every inner_id, inner in tree.by_id {
    every outer_id, outer in tree.by_id {
      (outer.position <= inner.position < outer.end) == is_below(entries, inner_id, outer_id)
    }
  }
}

// `inner` is `outer`, or its parent is, or its parent's parent, and so on.
pub spec fn is_below(entries: [CategoryEntry], inner: Str, outer: Str) -> Bool {
  opaque
  any levels: Levels { climbs_to(entries, inner, outer, levels.count) }
}

pub spec data Levels { count: Int }

pub spec fn climbs_to(entries: [CategoryEntry], inner: Str, outer: Str, levels: Int) -> Bool {
  if levels <= 0 { return inner == outer }
  entry = entries.first_where(each => each.id == inner) else return false
  entry.parent is some(parent) and climbs_to(entries, parent, outer, levels - 1)
}
