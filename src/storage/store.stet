// A store is a folder that holds one tree. `pages.N` has its pages, and `head` says which root is
// current. A change appends pages, syncs them and then replaces `head`, which is what commits it.
// Once most of the file is garbage, a change then copies the tree to pages.N+1, and commits again.
//
// Each call opens the folder once, and reaches its files only through that handle. So it stays with
// one store, even if the path comes to name another.
import bytes { Bytes }
import crc
import io
import system
import ./pages { Damaged, PageFile }
import ./tree { Root, Tree }

// The committed pages are the first `file_bytes` of pages.`generation`.
data Head { generation: Size, file_bytes: Size, root: Root }
Head is Bytes { is_saved = true }

const magic = "fifm store 1\n"
const pages_prefix = "pages."

// Without this, a small store would be copied all the time.
const tolerated_garbage_bytes = 1 << 16

pub table Unusable | message: LogLine {
  no_store         | "there's no store here: `init` makes one"
  occupied         | "there's already a store here"
}

// The change may or may not have been committed.
pub data Unconfirmed { cause: io.Error }

pub fn create(path: Path) {
  folder = io.Folder.open_or_create(path)
  _lock = folder.lock()

  // Pages that have lost their head may be the only copy of someone's data.
  if has_pages(folder) or folder.exists("head") { fail Unusable.occupied }

  var empty = Tree(empty_pages(folder, 1), Root {})
  commit(folder, 1, edit empty)
}

// Returns the tree as it's committed now. Later changes neither show in it nor wait for it.
pub fn snapshot(path: Path) -> Tree {
  folder = io.Folder.open_to_read(path) catch io.Error { reason: :missing, .. } {
    fail Unusable.no_store
  }

  _lock = folder.lock(shared: true)
  head = read_head(folder)
  Tree(PageFile(folder.open(pages_name(head.generation)), head.file_bytes), head.root)
}

// Commits all that `work` writes, or none of it if it fails. Changes take turns.
pub fn change<T: Owned, E>(path: Path, work: fn(edit Tree) -> T fails E) -> T {
  claim if succeeds { commit returned _ }

  // Compacting can't cost a change: that's committed first, and from then on it can't fail.
  claim before empty_pages(_, _) { commit returned _ }
  claim before Tree.compacted(_, _) { commit returned _ }
  claim if fails { commit never returned _ }

  // All that's removed is a copy that the head doesn't name yet, or what a commit has left behind.
  claim before io.Folder.remove(_, name, _) {
    (last read_head returned head and name == pages_name(head.generation + 1))
      or (last commit(generation: kept) returned _
        and generation_of(name) is some(other)
        and other != kept)
  }

  claim before remove_other_generations(_, kept) { last commit(generation: kept) returned _ }

  folder = io.Folder.open_to_edit(path) catch io.Error { reason: :missing, .. } {
    fail Unusable.no_store
  }

  lock = folder.lock()
  head = read_head(folder)
  var changed = open_to_change(folder, head)
  outcome = work(edit changed)

  // This is needed even if nothing was written, since a killed run may not have synced its head.
  commit(folder, head.generation, edit changed)
  reclaim_space(folder, lock, head.generation, edit changed)
  outcome
}

// Returns the committed tree, without what an interrupted run may have left after it or beside it.
fn open_to_change(folder: io.Folder, head: Head) -> Tree {
  file = folder.open_to_write(pages_name(head.generation), create: false)
  opened = Tree(PageFile.for_writing(file, head.file_bytes), head.root)
  discard_copy(folder)
  opened
}

fn commit(folder: io.Folder, generation: Size, edit changed: Tree) {
  // The head is only replaced after this tree's own pages have all been written and synced.
  claim before io.Folder.save(_, _, _, _, _) {
    io.File.sync returned _
      and last PageFile.sync(synced) returned _
      and synced.size() == (old changed).file_bytes()
  }

  // The head names that tree, and no more of its file than was synced.
  claim before save_head(_, head) {
    head.generation == generation
      and head.root == (old changed).root
      and head.file_bytes == (old changed).file_bytes()
  }

  // A commit doesn't succeed until the head is durable.
  claim before io.Folder.save(durable: is_durable) { is_durable }
  claim if succeeds { io.Folder.save returned _ }

  changed.sync()
  save_head(folder, Head { generation, file_bytes: changed.file_bytes(), root: changed.root })
}

fn save_head(folder: io.Folder, head: Head) {
  body = concat([magic, bytes.encode(head)])
  folder.save("head", concat([crc.crc32c(0, body).be_bytes(), body])) catch cause {
    fail Unconfirmed { cause }
  }
}

// Reclaiming space

// The change is saved by now, so this can't fail. It only warns, and the next change tries again.
fn reclaim_space(folder: io.Folder, take lock: io.Lock, generation: Size, edit current: Tree) {
  remove_other_generations(folder, generation)
  if not is_mostly_garbage(current) { return }

  compact(folder, generation + 1, edit current) catch e {
    discard_copy(folder)
    drop(lock)  // Standard error may block, and other commands shouldn't wait for it.
    Log.line(match e {
      Damaged(damage) =>
        "the store couldn't be compacted, since it's damaged: {system.unquoted_line(damage.detail)}"
      io.Error(cause) | Unconfirmed { cause } => "the store couldn't be compacted: {cause}"
    })
  }
}

fn is_mostly_garbage(current: Tree) -> Bool {
  current.file_bytes() > 2 * current.root.live_bytes + tolerated_garbage_bytes
}

fn compact(folder: io.Folder, generation: Size, edit current: Tree) {
  var compacted = current.compacted(empty_pages(folder, generation))
  commit(folder, generation, edit compacted)
  remove_other_generations(folder, generation)
}

// Removing files of pages
//
// Three functions do this, at different times, and none can stand in for another.
// - `discard_copy` frees the room that an unfinished compaction took, which the next change may
//   need. It's safe without a commit, since it only removes the generation after the head's. It
//   ignores a failure, which `remove_other_generations` would report after the next commit.
// - `remove_other_generations` removes older files too, so it has to follow a commit. Until the
//   head is durable, a power cut could bring back one that names such a file. It only warns of a
//   failure, since the change is saved.
// - `empty_pages` clears the name for a new file, since a leftover that the others missed could
//   have other permissions, and `create` calls neither. It can't go on without that, so it fails.

// It reads the head afresh, since a commit that failed may still have replaced it, and then the
// copy is the store.
fn discard_copy(folder: io.Folder) {
  folder.remove(pages_name(read_head(folder).generation + 1), durable: false) catch _ {}
}

// A snapshot that has one of them open can still read it.
fn remove_other_generations(folder: io.Folder, current: Size) {
  claim before io.Folder.remove(_, name, _) {
    generation_of(name) is some(other) and other != current
  }

  {
    for name in folder.list_names() {
      if generation_of(name) is some(other) and other != current { folder.remove(name) }
    }
  } catch e {
    Log.line("couldn't remove pages that are no longer needed: {e}")
  }
}

// The new file has the permissions of the generation before it, if there's one.
fn empty_pages(folder: io.Folder, generation: Size) -> PageFile {
  // A head may name the file next, so its name has to be durable by then.
  claim if succeeds {
    after io.Folder.create_new returned _ { io.Folder.sync returned _ }
  }

  name = pages_name(generation)
  folder.remove(name)
  file = folder.create_new(name, replacing: pages_name(generation - 1))
  folder.sync()
  PageFile(file, 0)
}

// What these share

fn read_head(folder: io.Folder) -> Head {
  saved = folder.read("head") catch io.Error { reason: :missing, .. } {
    if has_pages(folder) { fail Damaged { detail: "its head is missing" } }
    fail Unusable.no_store
  }

  decode_head(saved) else fail Damaged { detail: "its head can't be read" }
}

fn decode_head(saved: [u8]) -> Head? {
  checksum = try saved.be32(0)
  body = saved[4..]
  if crc.crc32c(0, body) != checksum { return none }
  bytes.try_decode<Head>(try body.strip_prefix(magic))
}

// An empty file doesn't count, since an interrupted `create` leaves one.
fn has_pages(folder: io.Folder) -> Bool {
  folder.list().any(file => generation_of(file.name) is not none and file.stat.size > 0)
}

fn pages_name(generation: Int) -> Text { "{pages_prefix}{generation}" }

fn generation_of(name: Str) -> Int? { (try name.strip_prefix(pages_prefix)).parse_digits(10) }
