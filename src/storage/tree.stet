// An ordered map from bytes to bytes: a copy-on-write B+ tree in a file of pages. A write appends
// the leaves that it changes and the branches above them, so every earlier root stays readable.
import bytes { Bytes }
import ./pages { PageFile, PageRef }

pub data Entry { key: List<u8>, value: List<u8> }

// A value of none removes the key.
pub data Write { key: List<u8>, value: List<u8>? }

// `first_key` is the smallest key below `page`.
data Child { first_key: List<u8>, page: PageRef }

// No node is empty.
type Node = leaf(List<Entry>) | branch(List<Child>)
Node is Bytes { is_saved = true }

// `live_bytes` is the size of the pages that `root` reaches. The rest of the file is garbage.
pub data Root { page: PageRef? = none, live_bytes: Size = 0 }

pub type Tree {
  file: PageFile,
  pub readonly root: Root,
  cache: Map<Int, Frozen<Node>> = Map(),  // By position. Pages don't change, so it's never stale.
}

const page_bytes = 4096
const page_ref_bytes = 16  // Roughly, which is enough for filling pages.
const cached_pages = 256

pub fn Tree.new(take file: PageFile, root: Root) -> Tree { Tree { file, root } }

pub fn Tree.file_bytes(self) -> Size { @file.size() }

pub fn Tree.sync(edit self) { @file.sync() }

pub fn Tree.get(edit self, key: [u8]) -> List<u8>? {
  entry = try @last_where(candidate => candidate <= key)
  if entry.key == key { take entry.value } else { none }
}

pub fn Tree.last_before(edit self, key: [u8]) -> Entry? {
  @last_where(candidate => candidate < key)
}

// `is_early` has to be true of the keys up to some point, and false of the rest.
fn Tree.last_where(edit self, is_early: fn([u8]) -> Bool) -> Entry? {
  var page = try @root.page
  loop {
    node = @load(page)
    match node.value {
      :leaf(entries) => return entries.get(entries.partition_point(each => is_early(each.key)) - 1)
      :branch(children) => {
        early = children.partition_point(child => is_early(child.first_key))
        page = (try children.get(early - 1)).page
      }
    }
  }
}

// Visits the entries from `from` up to but not including `until`.
pub fn Tree.each<E>(edit self, from: [u8], until: [u8], visit: fn(Entry) fails E) {
  page = @root.page else return
  _ = @scan_below(page, from, until, entry => {
    visit(entry)
    true
  })
}

// Returns the first entry that `each` would visit.
pub fn Tree.first(edit self, from: [u8], until: [u8]) -> Entry? {
  var found: Entry? = none
  _ = @scan_below(try @root.page, from, until, entry => {
    found = entry
    false
  })

  found
}

// Returns false once the scan has reached `until`, or `visit` has returned false.
fn Tree.scan_below<E>(
  edit self,
  page: PageRef,
  from: [u8],
  until: [u8],
  visit: fn(Entry) -> Bool fails E,
) -> Bool {
  node = @load(page)
  match node.value {
    :leaf(entries) => for entry in entries[entries.partition_point(each => each.key < from)..] {
      if entry.key >= until or not visit(entry) { return false }
    }
    :branch(children) => {
      first = max(children.partition_point(child => child.first_key <= from) - 1, 0)
      for child in children[first..] {
        if child.first_key >= until or not @scan_below(child.page, from, until, visit) {
          return false
        }
      }
    }
  }

  true
}

// If several writes have the same key, the last one counts.
pub fn Tree.write(edit self, take writes: List<Write>) {
  if writes.is_empty() { return }
  writes.sort_by(write => write.key[..])

  var level = match @root.page {
    some(page) => @rewrite(page, writes)
    none => @store_leaves(apply([], writes))
  }

  while level.size > 1 { level = @store_branches(level) }
  @root.page = level.first()?.page
}

// Returns the nodes that replace `page`. One that becomes empty is dropped, but small ones aren't
// merged, since a repair puts back about as much as it removes.
fn Tree.rewrite(edit self, page: PageRef, writes: [Write]) -> List<Child> {
  node = @load(page)
  @root.live_bytes -= page.size
  match node.value {
    :leaf(entries) => @store_leaves(apply(entries, writes))
    :branch(children) => {
      var replaced = List<Child>(), rest = writes
      for at, child in children {
        count = match children.get(at + 1) {
          some(next) => rest.partition_point(write => write.key < next.first_key)
          none => rest.size
        }

        if count == 0 {
          replaced.push(child)
        } else {
          replaced += @rewrite(child.page, rest[..count])
        }

        rest = rest[count..]
      }

      @store_branches(replaced)
    }
  }
}

// Both lists are in order of key.
fn apply(entries: [Entry], writes: [Write]) -> List<Entry> {
  var merged = List<Entry>(), rest = entries
  for write in writes {
    unchanged = rest.partition_point(entry => entry.key <= write.key)
    merged.extend(rest[..unchanged])
    rest = rest[unchanged..]
    if merged.last() is some(last) and last.key == write.key { merged.pop() }
    if write.value is some(value) { merged.push(Entry { key: write.key, value }) }
  }

  merged.extend(rest)
  merged
}

fn Tree.store_leaves(edit self, entries: [Entry]) -> List<Child> {
  page_ranges(entries.map(entry => entry.key.size + entry.value.size), 1)
    .map(((start, end)) => Child {
      first_key: entries[start].key,
      page: @store(:leaf(copy entries[start..end])),
    })
}

// A branch only splits into parts of two children or more, which keeps the tree shallow.
fn Tree.store_branches(edit self, children: [Child]) -> List<Child> {
  page_ranges(children.map(child => child.first_key.size + page_ref_bytes), 2)
    .map(((start, end)) => Child {
      first_key: children[start].first_key,
      page: @store(:branch(copy children[start..end])),
    })
}

// Divides items of these sizes into pages. A remainder of under half a page, or of fewer than
// `min_items`, joins the page before it.
fn page_ranges(sizes: [Int], min_items: Int) -> List<(Int, Int)> {
  var ranges = List<(Int, Int)>(), start = 0, filled = 0, remaining = sizes.sum()
  for at, size in sizes {
    filled += size
    remaining -= size
    is_full = filled >= page_bytes and at + 1 - start >= min_items
    is_enough_left = remaining >= page_bytes / 2 and sizes.size - (at + 1) >= min_items
    if at + 1 == sizes.size or (is_full and is_enough_left) {
      ranges.push((start, at + 1))
      (start, filled) = (at + 1, 0)
    }
  }

  ranges
}

// Returns the same tree in `file`, without the garbage.
pub fn Tree.compacted(edit self, take file: PageFile) -> Tree {
  var target = Tree(file, Root {})
  if @root.page is some(page) { target.root.page = @copy_below(page, edit target) }
  target
}

fn Tree.copy_below(edit self, page: PageRef, edit target: Tree) -> PageRef {
  node = @load(page)
  :branch(children) = node.value else return target.store(node.value)
  copies = children.map(child => Child { ..child, page: @copy_below(child.page, edit target) })
  target.store(:branch(copies))
}

fn Tree.store(edit self, node: Node) -> PageRef {
  page = @file.append(bytes.encode(node))
  @root.live_bytes += page.size
  page
}

fn Tree.load(edit self, page: PageRef) -> Frozen<Node> {
  if @cache.get(page.at) is some(cached) { return cached }

  node = bytes.try_decode<Node>(@file.read(page)) else fail pages.bad_page(page, "isn't a node")
  if @cache.size >= cached_pages { @cache.clear() }
  @cache.get_or_insert(page.at, Frozen.of(node))
}
