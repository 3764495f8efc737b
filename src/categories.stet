// The store's category tree.

import json { Json }

// A category as the store lists it. One with no parent is at the top of the tree.
pub data CategoryEntry is Json { id: Text, name: Text, parent: Text? = none }

// The categories are numbered depth first, so this one and those below it are `position..end`.
pub data Category { name: Text, position: Int, end: Int }

// Returns whether this is `other`, or is anywhere below it.
pub fn Category.is_within(self, other: Category) -> Bool { other.position <= @position < other.end }

pub type TreeError = repeated(Text) | unknown_parent(id: Text, parent: Text) | circular(Text)

pub TreeError is Shown {
  fn text(self) -> Text {
    match self {
      :repeated(id) => "the category \"{id}\" is listed twice"
      :unknown_parent(id, parent) => "the category \"{id}\" has the unknown parent \"{parent}\""
      :circular(id) => "the parents of the category \"{id}\" go round in a circle"
    }
  }
}

pub type Tree { by_id: Map<Text, Category> }

type Visit = enter(Int) | leave(row: Int, position: Int)

// The entries may come in any order.
pub fn Tree.of(entries: [CategoryEntry]) -> Tree {
  var rows = Map<Text, Int>()
  for row, entry in entries {
    if rows.has(entry.id) { fail TreeError.repeated(entry.id) }
    rows[entry.id] = row
  }

  var children = List.filled(entries.size, List<Int>()), pending = List<Visit>()
  for row, entry in entries {
    if entry.parent is some(parent) {
      parent_row = rows.get(parent) else fail TreeError.unknown_parent(entry.id, parent)
      children[parent_row].push(row)
    } else {
      pending.push(:enter(row))
    }
  }

  var by_id = Map<Text, Category>(), next_position = 0
  while pending.pop() is some(visit) {
    match visit {
      :enter(row) => {
        pending.push(:leave(row, next_position))
        next_position += 1
        for child in children[row] { pending.push(:enter(child)) }
      }
      :leave(row, position) => {
        entry = entries[row]
        by_id[entry.id] = Category { name: entry.name, position, end: next_position }
      }
    }
  }

  // Every parent exists, so only a circle keeps a category from being reached from the top.
  if entries.first_where(entry => not by_id.has(entry.id)) is some(unreached) {
    fail TreeError.circular(unreached.id)
  }

  Tree { by_id }
}

pub fn Tree.find(self, id: Str) -> read Category? {
  claim if result is some(category) { @gives(id, category) }

  @by_id.get(id)
}

pub spec fn Tree.gives(self, id: Str, category: Category) -> Bool { @by_id.get(id) == category }
