// Finds the largest magnitude in any part of a list of integers that changes, without reading all
// of that part. When a change shrinks the largest entry, this is how the next largest is found.
import ./entry { Entry }
import ./magnitudes { Magnitude, is_bound, largest_magnitude }

const block_size = 64

// A binary tree, in which node n is the larger of nodes 2n and 2n + 1. Its second half is the
// leaves, and each of those is the largest magnitude in one block of the list.
pub type Peaks { nodes: List<Magnitude> }

pub fn Peaks.new<T: Entry>(items: [T]) -> Peaks {
  claim result.covers(items)
  claim never panics

  count = items.size.ceil_div(block_size)
  var nodes = List<Magnitude>.filled(2 * count, 0)
  nodes[count..].parallel_each((block, edit leaf) => {
    leaf = largest_magnitude(items.chunk_up_to(block, block_size))
  })

  for node in reverse 1..count {
    invariant every child in 2 * node..2 * count { nodes[child] <= nodes[child / 2] }

    nodes[node] = max(nodes[2 * node], nodes[2 * node + 1])
  }

  Peaks { nodes }
}

// Takes account of a change to `items[at]`.
internal fn Peaks.update<T: Entry>(edit self, items: [T], at: Size) {
  proved require @covers_others(items, at) and at < items.size
  claim @covers(items)
  claim never panics

  block = at / block_size
  var node = @nodes.size / 2 + block
  @nodes[node] = largest_magnitude(items.chunk_up_to(block, block_size))
  while node > 1 {
    invariant has_leaves(@nodes, items, -1) and 1 <= node < @nodes.size
    invariant every child in 2..@nodes.size { child == node or @nodes[child] <= @nodes[child / 2] }

    node /= 2
    @nodes[node] = max(@nodes[2 * node], @nodes[2 * node + 1])
  }
}

// Returns the largest magnitude in `items[start..end]`.
internal fn Peaks.largest_in<T: Entry>(self, items: [T], start: Size, end: Size) -> Magnitude {
  proved require @covers(items) and start <= end <= items.size
  claim is_bound(result, items[start..end])
  claim never panics

  (first, last) = (start.ceil_div(block_size), end / block_size)
  if first >= last { return largest_magnitude(items[start..end]) }

  before = largest_magnitude(items[start..first * block_size])
  after = largest_magnitude(items[last * block_size..end])
  max(max(before, after), @largest_node(@nodes.size / 2 + first, @nodes.size / 2 + last))
}

// Returns the largest of the nodes in `start..end`. A pair's parent stands in for both.
fn Peaks.largest_node(self, start: Size, end: Size) -> Magnitude {
  proved require is_tree(@nodes) and 1 <= start <= end <= @nodes.size
  claim every node in start..end { @nodes[node] <= result }
  claim never panics

  var largest: Magnitude = 0, low = start, high = end
  while low < high {
    invariant 1 <= low and high <= @nodes.size
    invariant every node in start..end {
      @nodes[node] <= largest or any above in low..high { @nodes[node] <= @nodes[above] }
    }

    largest = max(largest, max(@nodes[low], @nodes[high - 1]))
    (low, high) = ((low + 1) / 2, high / 2)
  }

  largest
}

// No node is less than the magnitude of an item below it.
pub spec fn Peaks.covers<T: Entry>(self, items: [T]) -> Bool { @covers_others(items, -1) }

pub spec fn Peaks.covers_others<T: Entry>(self, items: [T], changed: Int) -> Bool {
  has_leaves(@nodes, items, changed) and is_tree(@nodes)
}

spec fn has_leaves<T: Entry>(nodes: [Magnitude], items: [T], changed: Int) -> Bool {
  count = (items.size + 63) / 64
  nodes.size == 2 * count
    and (not T.is_integer or every at, item in items {
      at == changed or -nodes[count + at / 64] <= item.as_integer() <= nodes[count + at / 64]
    })
}

spec fn is_tree(nodes: [Magnitude]) -> Bool {
  every child in 2..nodes.size { nodes[child] <= nodes[child / 2] }
}
