// The links of all the lists in a store. Lists and nodes are only numbers here: the store chooses
// them, and keeps the values.

import ./arena { Index }

// Forward is from a list's front to its back.
pub type Direction = forward | backward

// Where in a list something is to go.
pub type Place = before(Index) | after(Index) | front(Index) | back(Index)

// A node that's in no list has no tag.
type Node { previous: Index? = none, next: Index? = none, tag: Index? = none }

// The nodes of a list all carry its tag. They don't name the list itself, so that two lists can
// swap their nodes without visiting them.
type Header { tag: Index, first: Index? = none, last: Index? = none, size: Size = 0 }

// The space between two neighbors in a list. At an end of the list, one of them is none.
data Gap { list: Index, previous: Index?, next: Index? }

pub type Links { nodes: List<Node>, lists: List<Header>, list_of_tag: List<Index> }

pub fn Links.new() -> Links { Links { nodes: [], lists: [], list_of_tag: [] } }

// ## Reading

pub fn Links.size(self, list: Index) -> Size { @lists[list].size }
pub fn Links.first(self, list: Index) -> Index? { @lists[list].first }
pub fn Links.last(self, list: Index) -> Index? { @lists[list].last }
pub fn Links.next(self, node: Index) -> Index? { @nodes[node].next }
pub fn Links.previous(self, node: Index) -> Index? { @nodes[node].previous }

// The node that a walk in this direction starts with.
pub fn Links.start(self, list: Index, direction: Direction) -> Index? {
  if direction is :forward { @first(list) } else { @last(list) }
}

pub fn Links.neighbor(self, node: Index, direction: Direction) -> Index? {
  if direction is :forward { @next(node) } else { @previous(node) }
}

pub fn Links.list_of(self, node: Index) -> Index {
  @list_of_tag[@nodes[node].tag else panic("only a linked node is asked for its list")]
}

fn Links.gap(self, place: Place) -> Gap {
  match place {
    :before(node) => Gap { list: @list_of(node), previous: @previous(node), next: node }
    :after(node) => Gap { list: @list_of(node), previous: node, next: @next(node) }
    :front(list) => Gap { list, previous: none, next: @first(list) }
    :back(list) => Gap { list, previous: @last(list), next: none }
  }
}

// ## Adding and removing

// Makes room for a list. A number that's been used before still has its empty list.
pub fn Links.add_list(edit self, list: Index) {
  require list <= @lists.size

  if list < @lists.size { return }
  @lists.push(Header { tag: list })
  @list_of_tag.push(list)
}

// Links in a node that's in no list. It's either the next new one, or one that was removed.
pub fn Links.insert(edit self, node: Index, place: Place) {
  require node == @nodes.size or @nodes[node].tag is none

  gap = @gap(place)
  if node == @nodes.size { @nodes.push(Node {}) }
  @nodes[node].tag = @lists[gap.list].tag
  @connect(gap.list, gap.previous, node)
  @connect(gap.list, node, gap.next)
  @lists[gap.list].size += 1
}

pub fn Links.remove(edit self, node: Index) {
  list = @list_of(node)
  @connect(list, @previous(node), @next(node))
  @nodes[node] = Node {}
  @lists[list].size -= 1
}

// Makes two nodes neighbors. None stands for the list's end on that side.
fn Links.connect(edit self, list: Index, left: Index?, right: Index?) {
  if left is some(node) { @nodes[node].next = right } else { @lists[list].first = right }
  if right is some(node) { @nodes[node].previous = left } else { @lists[list].last = left }
}
