// Finds the largest magnitude in any part of a list of integers that changes, without reading all
// of that part. When a change shrinks the largest entry, this is how the next largest is found.
import ./entry { Entry, largest_magnitude }

const block_size = 64

// A binary tree, in which node n is the larger of nodes 2n and 2n + 1. Its second half is the
// leaves, and each of those is the largest magnitude in one block of the list.
pub type Peaks { nodes: List<i128> }

pub fn Peaks.new<T: Entry>(items: [T]) -> Peaks {
  count = items.size.ceil_div(block_size)
  var nodes = List<i128>.filled(2 * count, 0)
  nodes[count..].parallel_each((block, edit leaf) => {
    leaf = largest_magnitude(items.chunk_up_to(block, block_size))
  })

  for node in reverse 1..count { nodes[node] = max(nodes[2 * node], nodes[2 * node + 1]) }
  Peaks { nodes }
}

// Takes account of a change to `items[at]`.
internal fn Peaks.update<T: Entry>(edit self, items: [T], at: Size) {
  block = at / block_size
  var node = @nodes.size / 2 + block
  @nodes[node] = largest_magnitude(items.chunk_up_to(block, block_size))
  while node > 1 {
    node /= 2
    @nodes[node] = max(@nodes[2 * node], @nodes[2 * node + 1])
  }
}

// Returns the largest magnitude in `items[start..end]`.
internal fn Peaks.largest_in<T: Entry>(self, items: [T], start: Size, end: Size) -> i128 {
  (first, last) = (start.ceil_div(block_size), end / block_size)
  if first >= last { return largest_magnitude(items[start..end]) }

  before = largest_magnitude(items[start..first * block_size])
  after = largest_magnitude(items[last * block_size..end])
  max(max(before, after), @largest_node(@nodes.size / 2 + first, @nodes.size / 2 + last))
}

// Returns the largest of the nodes in `start..end`. A pair's parent stands in for both.
fn Peaks.largest_node(self, start: Size, end: Size) -> i128 {
  var largest: i128 = 0, low = start, high = end
  while low < high {
    largest = max(largest, max(@nodes[low], @nodes[high - 1]))
    (low, high) = ((low + 1) / 2, high / 2)
  }

  largest
}
