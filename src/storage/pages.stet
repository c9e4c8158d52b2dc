// An append-only file of pages. A page is never changed once it's written, so a reader needs no
// lock, and a crash can only harm pages that nothing refers to yet.
import crc
import io

// The checksum is kept by whoever refers to a page, so a whole page in the wrong place is caught
// too.
pub data PageRef { at: Size, size: Size, checksum: u32 }

pub data Damaged { detail: Text }

// `unwritten` has the newest pages, which follow the file's first `written` bytes.
pub type PageFile { file: io.File, written: Size, unwritten: List<u8> = [] }

const write_buffer_bytes = 1 << 20

// `size` is where the last committed page ends.
pub fn PageFile.new(take file: io.File, size: Size) -> PageFile {
  if file.size() < size {
    fail Damaged { detail: "the file of pages has been cut short" }
  }

  PageFile { file, written: size }
}

// Drops whatever an interrupted writer left after `size`. Writing over it wouldn't do: if its sync
// failed, the system may never save that part of the file until it has been cut off.
pub fn PageFile.for_writing(take file: io.File, size: Size) -> PageFile {
  opened = PageFile(file, size)
  opened.file.resize(size)
  opened
}

pub fn PageFile.size(self) -> Size { @written + @unwritten.size }

pub fn PageFile.read(self, page: PageRef) -> List<u8> {
  // No page is handed on unless it has the checksum that it was written with.
  claim if succeeds { crc.crc32c(0, result) == page.checksum }

  if page.size > @size() - page.at { fail bad_page(page, "is past the end of its file") }

  contents = if page.at >= @written {
    copy @unwritten[page.at - @written..][..page.size]
  } else {
    @file.read_exact(page.at, page.size) else fail bad_page(page, "has been cut short")
  }

  if crc.crc32c(0, contents) != page.checksum { fail bad_page(page, "has the wrong checksum") }
  contents
}

pub fn PageFile.append(edit self, contents: [u8]) -> PageRef {
  page = PageRef { at: @size(), size: contents.size, checksum: crc.crc32c(0, contents) }
  @unwritten.extend(contents)
  if @unwritten.size >= write_buffer_bytes { @flush() }
  page
}

pub fn PageFile.sync(edit self) {
  // What was still in memory is written at the end of the file, and only then is the file synced.
  claim before io.File.sync(file) {
    file.name == old @file.name
      and last io.File.write_at(target, at, contents) returned _
      and target.name == file.name
      and at == old @written
      and contents == old @unwritten
  }

  claim if succeeds { io.File.sync returned _ }

  @flush()
  @file.sync()
}

fn PageFile.flush(edit self) {
  @file.write_at(@written, @unwritten)
  @written += @unwritten.size
  @unwritten.clear()
}

pub fn bad_page(page: PageRef, problem: Str) -> Damaged {
  Damaged { detail: "the page at byte {page.at} {problem}" }
}
