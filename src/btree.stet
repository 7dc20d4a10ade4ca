// B+trees in pages, whose keys and values are fixed numbers of words.
//
// A node's body has its height, its count of rows, and then the rows in the order of their keys. A
// leaf has height 0, and its rows are a key and a value. So a blank page is an empty tree. A
// branch's rows are a key and the page of a child, which has the keys from that one up to the next
// row's. The first child also has all the lower keys.
import ./page { Body, Damaged, body_words }
import ./pager { Pager }

const height_word = 0
const count_word = 1
const rows_at = 2
const room = body_words - rows_at

// Keys have k words, and values v. The root stays in the same page for good.
pub data Tree<k, v> { root: Int }

// A node's page. It has to be lower than the node that led to it, so every descent ends.
data Node { number: Int, parent_height: Int = Int.max_value() }

// Where a key belongs in a node. In a branch, `at` is the row of the child.
type Spot = leaf(at: Int, is_present: Bool) | branch(at: Int, child: Node)

// A node that overflowed has a new sibling, which has the keys from `key` on.
data Split<k> { key: [Int; k], sibling: Int }

pub fn Tree.get<k, v>(self, edit pager: Pager, key: [Int; k]) -> [Int; v]? {
  var node = Node { number: @root }
  loop {
    match pager.view(node.number, body => @find(node, body, key)) {
      :branch(_, child) => node = child
      :leaf(_, false) => return none
      :leaf(at, true) => return pager.view(node.number, body => @leaf_row(body, at).1)
    }
  }
}

// Adds a row, or replaces its value.
pub fn Tree.put<k, v>(self, edit pager: Pager, key: [Int; k], value: [Int; v]) {
  split = @put_under(edit pager, Node { number: @root }, key, value) else return

  // What's left in the root moves to a new page, and the root becomes the parent of both halves.
  left = pager.allocate()
  left_body = pager.view(@root, body => body)
  pager.body_to_edit(left) = left_body
  rows = left_body[rows_at..rows_at + k] + [left] + split.key + [split.sibling]
  set_rows(edit pager.body_to_edit(@root), left_body[height_word] + 1, rows, k + 1)
}

// Removes a row, if it's there. Pages that are no longer needed are freed.
pub fn Tree.remove<k, v>(self, edit pager: Pager, key: [Int; k]) {
  if not @remove_under(edit pager, Node { number: @root }, key) { return }

  // A root that has only one child left takes that child's place.
  only_child = pager.view(@root, body => {
    if body[height_word] > 0 and body[count_word] == 1 { @child(body, 0) } else { none }
  }) else return

  child_body = pager.view(only_child.number, body => body)
  pager.body_to_edit(@root) = child_body
  pager.free(only_child.number)
}

// Passes the rows from `from` on to `visit`, in order, until it returns false.
pub fn Tree.scan<k, v, E>(
  self,
  edit pager: Pager,
  from: [Int; k],
  visit: fn([Int; k], [Int; v]) -> Bool fails E,
) {
  var start = from
  loop {
    // `next` is the lowest key that a later leaf may have.
    var node = Node { number: @root }, next: [Int; k]? = none, first = 0
    loop {
      match pager.view(node.number, body => @find(node, body, start)) {
        :branch(at, child) => {
          next = pager.view(node.number, body => @separator(body, at + 1)) else next
          node = child
        }
        :leaf(at, _) => {
          first = at
          break
        }
      }
    }

    wants_more = pager.view(node.number, body => {
      for at in first..body[count_word] {
        (key, value) = @leaf_row(body, at)
        if not visit(key, value) { return false }
      }

      true
    })

    if not wants_more { return }
    start = next else return
  }
}

// Takes a tree whose keys are pairs of ids, and visits the second id of each pair that starts with
// `first`, in increasing order.
pub fn each_under(edit pager: Pager, tree: Tree<2, 0>, first: Int, visit: fn(Int)) {
  tree.scan(edit pager, [first, 0], (key, _) => {
    if key[0] == first { visit(key[1]) }
    key[0] == first
  })
}

// Returns the highest key that's lower than `key`.
pub fn Tree.last_before<k, v>(self, edit pager: Pager, key: [Int; k]) -> [Int; k]? {
  @last_under(edit pager, Node { number: @root }, key)
}

// Returns the numbers of the tree's pages. Fails if a search could miss one of their rows.
pub fn Tree.checked_pages<k, v>(self, edit pager: Pager) -> List<Int> {
  @pages_under(edit pager, Node { number: @root }, none, none)
}

// The node may have the keys from `low` up to `high`.
fn Tree.pages_under<k, v>(
  self,
  edit pager: Pager,
  node: Node,
  low: [Int; k]?,
  high: [Int; k]?,
) -> List<Int> {
  body = pager.view(node.number, body => body)
  (height, count) = (body[height_word], body[count_word])
  is_root = node.number == @root
  is_level = if is_root {
    0 <= height < node.parent_height
  } else {
    height == node.parent_height - 1
  }

  fewest = if is_root and height == 0 { 0 } else { 1 }
  if not is_level or not fewest <= count <= room / @row_width(height) {
    fail misplaced(node.number)
  }

  // A search never reads a branch's first key, but a merge does, unless no key is lower.
  keys = List.filled_by(count, at => words_at<k>(body, rows_at + at * @row_width(height)))
  if height > 0 and low is some(lowest) and keys[0] != lowest { fail misplaced(node.number) }

  searched = keys[min(height, 1)..]
  for at, key in searched {
    is_inside = (low else key) <= key and (high.map(limit => key < limit) else true)
    if not is_inside or (at > 0 and key <= searched[at - 1]) { fail misplaced(node.number) }
  }

  var pages: List<Int> = [node.number]
  if height == 0 { return pages }
  for at, key in keys {
    from = if at == 0 { low } else { some(key) }
    pages.append(
      @pages_under(edit pager, @child(body, at), from, @separator(body, at + 1) else high)
    )
  }

  pages
}

fn Tree.last_under<k, v>(self, edit pager: Pager, node: Node, key: [Int; k]) -> [Int; k]? {
  match pager.view(node.number, body => @find(node, body, key)) {
    :leaf(0, _) => none
    :leaf(at, _) => pager.view(node.number, body => @leaf_row(body, at - 1).0)
    :branch(0, child) => @last_under(edit pager, child, key)
    :branch(at, child) => @last_under(edit pager, child, key) else {
      // No leaf below a branch is empty, so the answer is in the previous child.
      @last_under(edit pager, pager.view(node.number, body => @child(body, at - 1)), key)
    }
  }
}

fn Tree.put_under<k, v>(
  self,
  edit pager: Pager,
  node: Node,
  key: [Int; k],
  value: [Int; v],
) -> Split<k>? {
  match pager.view(node.number, body => @find(node, body, key)) {
    :leaf(at, true) => {
      start = rows_at + at * (k + v) + k
      pager.body_to_edit(node.number)[start..start + v].copy_from(value)
      none
    }
    :leaf(at, false) => @insert_row(edit pager, node.number, at, key, value)
    :branch(at, child) => {
      split = try @put_under(edit pager, child, key, value)
      @insert_row(edit pager, node.number, at + 1, split.key, [split.sibling])
    }
  }
}

fn Tree.insert_row<k, v>(
  self,
  edit pager: Pager,
  number: Int,
  at: Int,
  key: [Int; k],
  rest: [Int],
) -> Split<k>? {
  width = k + rest.size
  edit body = pager.body_to_edit(number)
  start = rows_at + at * width
  end = rows_at + body[count_word] * width
  if end + width <= body_words {
    body.copy_items(start, start + width, end - start)
    body[start..start + k].copy_from(key)
    body[start + k..start + width].copy_from(rest)
    body[count_word] += 1
    return none
  }

  height = body[height_word]
  rows = body[rows_at..start] + key + rest + body[start..end]
  sibling = pager.allocate()
  Split { key: @share_rows(edit pager, number, sibling, height, rows), sibling }
}

// Returns true if this leaves the node less than a quarter full.
fn Tree.remove_under<k, v>(self, edit pager: Pager, node: Node, key: [Int; k]) -> Bool {
  match pager.view(node.number, body => @find(node, body, key)) {
    :leaf(_, false) => false
    :leaf(at, true) => @delete_row(edit pager.body_to_edit(node.number), at)
    :branch(at, child) => {
      @remove_under(edit pager, child, key) and @rebalance(edit pager, node.number, max(at, 1))
    }
  }
}

// Merges the children at `at - 1` and `at`, or evens them out if they don't fit in one page.
// Returns true if this leaves the parent less than a quarter full.
fn Tree.rebalance<k, v>(self, edit pager: Pager, parent: Int, at: Int) -> Bool {
  (left, right, height) = pager.view(parent, body => {
    (@child(body, at - 1).number, @child(body, at).number, body[height_word] - 1)
  })

  // If these are branches, the right one's first key is the parent's key for it, so it stays valid.
  var rows = List<Int>()
  for number in [left, right] {
    pager.view(number, body => {
      if body[height_word] != height { fail misplaced(number) }
      rows.extend(body[rows_at..rows_at + body[count_word] * @row_width(height)])
    })
  }

  if rows.size <= room {
    set_rows(edit pager.body_to_edit(left), height, rows, @row_width(height))
    pager.free(right)
    return @delete_row(edit pager.body_to_edit(parent), at)
  }

  separator = @share_rows(edit pager, left, right, height, rows)
  start = rows_at + at * (k + 1)
  pager.body_to_edit(parent)[start..start + k].copy_from(separator)
  false
}

// Returns true if this leaves the node less than a quarter full.
fn Tree.delete_row<k, v>(self, edit body: Body, at: Int) -> Bool {
  width = @row_width(body[height_word])
  start = rows_at + at * width
  end = rows_at + body[count_word] * width
  body.copy_items(start + width, start, end - start - width)
  body[end - width..end].fill(0)
  body[count_word] -= 1
  body[count_word] * width < room / 4
}

// Gives each of two siblings half of the rows, and returns the first key of the right one.
fn Tree.share_rows<k, v>(
  self,
  edit pager: Pager,
  left: Int,
  right: Int,
  height: Int,
  rows: [Int],
) -> [Int; k] {
  width = @row_width(height)
  middle = rows.size / width / 2 * width
  set_rows(edit pager.body_to_edit(left), height, rows[..middle], width)
  set_rows(edit pager.body_to_edit(right), height, rows[middle..], width)
  words_at<k>(rows, middle)
}

fn set_rows(edit body: Body, height: Int, rows: [Int], width: Int) {
  body.fill(0)
  body[height_word] = height
  body[count_word] = rows.size / width
  body[rows_at..rows_at + rows.size].copy_from(rows)
}

inline fn Tree.find<k, v>(self, node: Node, body: Body, key: [Int; k]) -> Spot {
  height = body[height_word]
  if not 0 <= height < node.parent_height { fail misplaced(node.number) }

  count = body[count_word]
  if height == 0 {
    at = first_row_not(0, count, row => words_at<k>(body, rows_at + row * (k + v)) < key)
    :leaf(at, at < count and @leaf_row(body, at).0 == key)
  } else {
    at = first_row_not(1, count, row => words_at<k>(body, rows_at + row * (k + 1)) <= key) - 1
    :branch(at, @child(body, at))
  }
}

// A binary search of the rows `from..to`, in which those that pass the test come first.
inline fn first_row_not(from: Int, to: Int, passes: fn(Int) -> Bool) -> Int {
  var low = from, high = to
  while low < high {
    middle = (low + high) >> 1
    if passes(middle) { low = middle + 1 } else { high = middle }
  }

  low
}

fn Tree.row_width<k, v>(self, height: Int) -> Int {
  if height == 0 { k + v } else { k + 1 }
}

fn Tree.leaf_row<k, v>(self, leaf: Body, at: Int) -> ([Int; k], [Int; v]) {
  start = rows_at + at * (k + v)
  (words_at<k>(leaf, start), words_at<v>(leaf, start + k))
}

fn Tree.child<k, v>(self, branch: Body, at: Int) -> Node {
  Node { number: branch[rows_at + at * (k + 1) + k], parent_height: branch[height_word] }
}

fn Tree.separator<k, v>(self, branch: Body, at: Int) -> [Int; k]? {
  if at < branch[count_word] { words_at<k>(branch, rows_at + at * (k + 1)) } else { none }
}

inline fn words_at<n>(words: [Int], start: Int) -> [Int; n] {
  var found = [0; n]
  found.copy_from(words[start..start + n])
  found
}

fn misplaced(number: Int) -> Damaged {
  Damaged { what: "page {number} doesn't belong where it is in its tree" }
}
