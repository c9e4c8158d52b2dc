import io
import system { FakeDisk }

with Fs, Disk, FileInfo, FileControl = FakeDisk.new()

pub fn empty_tree() -> Tree { Tree(PageFile(io.open_to_write("pages"), 0), Root {}) }

fn Tree.entries(edit self, from: [u8] = [], until: [u8] = [255]) -> List<Entry> {
  var found = List<Entry>()
  @each(from, until, entry => found.push(entry))
  found
}

fn Tree.bytes_below(edit self, page: PageRef) -> Int {
  node = @load(page)
  :branch(children) = node.value else return page.size
  page.size + children.sum(child => @bytes_below(child.page))
}

type KeyNumber = u8 where it < 40

// Long keys make a few dozen entries into a tree of several levels.
fn key_of(number: KeyNumber) -> List<u8> { List.filled(1 + Int(number) % 4 * 1500, number) }

test "a tree agrees with a map" (
  batches: List<List<(KeyNumber, u8?)>>,
  from: KeyNumber,
  until: KeyNumber,
) {
  var tree = empty_tree(), model = Map<List<u8>, List<u8>>()
  for batch in batches {
    writes = batch.map(((number, byte)) => Write {
      key: key_of(number),
      value: byte.map(fill => List.filled(Int(fill) * 8, fill)),
    })

    tree.write(writes)
    for write in writes {
      if write.value is some(value) {
        model[write.key] = value
      } else {
        model.swap_remove(write.key)
      }
    }
  }

  expected = model.map((key, value) => Entry { key, value }).sorted_by(entry => entry.key[..])
  (low, high) = (key_of(from), key_of(until))
  expect tree.entries() == expected
  expect tree.entries(low, high) == expected.filter(entry => low <= entry.key < high)
  expect tree.first(low, high) == expected.first_where(entry => low <= entry.key < high)
  expect tree.get(low) == model.get(low)
  expect tree.last_before(high) == expected.last_where(entry => entry.key < high)
  expect tree.root.live_bytes
    == if tree.root.page is some(page) { tree.bytes_below(page) } else { 0 }

  var compacted = tree.compacted(PageFile(io.open_to_write("compacted"), 0))
  expect compacted.entries() == expected
  expect compacted.file_bytes() == compacted.root.live_bytes
}

fn numbered(number: Int, value: Str?) -> Write {
  Write { key: copy number.zero_pad(6).bytes, value: value.map(text => copy text.bytes) }
}

test "one write to a large tree appends a few pages, and leaves the old root readable" {
  var tree = empty_tree()
  tree.write(List.filled_by(20_000, number => numbered(number, "before".repeat(10))))
  (old_root, old_size) = (tree.root, tree.file_bytes())

  tree.write([numbered(12_345, "after")])
  expect tree.file_bytes() - old_size < 5 * page_bytes
  expect tree.get("012345") == "after".bytes

  tree.sync()
  var earlier = Tree(PageFile(io.open("pages"), old_size), old_root)
  expect earlier.get("012345") == "before".repeat(10).bytes
  expect earlier.entries().size == 20_000

  tree.write(List.filled_by(20_000, number => numbered(number, none)))
  expect tree.root == Root {}
}

test "long keys that arrive in falling order take up room in proportion" {
  var tree = empty_tree()
  for number in reverse 0..100 {
    tree.write([Write { key: List.filled(2500, u8(number)), value: [] }])
  }

  expect tree.root.live_bytes < 4 * 100 * 2500
}

fn Tree.levels_below(edit self, page: PageRef) -> Int {
  node = @load(page)
  :branch(children) = node.value else return 1
  1 + @levels_below(children[0].page)
}

type KeySize = Int where 1 <= it <= 2 * page_bytes
type FewKeys = List<(u8, KeySize)> where it.size <= 40

test "whatever the keys and their order, a tree needs twice as many for each new level" (
  drawn: FewKeys,
) {
  keys = drawn.map(((fill, size)) => List.filled(size, fill))
  var tree = empty_tree()
  for earlier, key in each(keys, keys.sorted(), keys.sorted().reversed()) {
    tree.write([Write { key, value: [] }])
    root = tree.root.page else panic("the tree has a key")
    expect 2.pow(tree.levels_below(root) - 1) <= earlier + 1
  }
}
