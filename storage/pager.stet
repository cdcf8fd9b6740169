// Keeps chains of pages in the file, and switches from one state to the next atomically.
//
// Pages 0 to 3 are roots. A root names the catalog's chain and the journal's, and everything else
// is found from those. No page that the newest root leads to is ever overwritten. A commit syncs
// its new pages, then writes a root, and syncs again. Even generations of the root go in pages 0
// and 1, and odd ones in 2 and 3, so a torn root leaves the one before it. Each is written twice so
// that one worn page can't quietly undo a commit, and opening restores a copy that's missing. A
// root page that keeps giving an io_error counts as worn, since a power cut can leave one like
// that.
//
// A disk doesn't say how much room it has left, so the only way to keep some back is as free pages
// inside the file. A change makes the file longer before it uses those spare pages.
//
//   root        "tiplog/1", generation, catalog's link, journal's link, checksum of all those
//   other page  link to the previous page, size of the payload (2 bytes), payload, zeros
//   link        page number or 0 for none, checksum of that whole page
//
// Numbers are little-endian, and take 8 bytes unless it says otherwise. Since a checksum is kept in
// the link and not in the page, a stale or misplaced page is caught just as a torn one is.

import xxh { xxh64 }
import ../disk { Disk, DiskError, page_size }

const root_pages = 4
const root_magic = "tiplog/1"
const root_body_size = 48
const root_read_tries = 3
const link_size = 16
const header_size = link_size + 2
pub const payload_size = page_size - header_size

pub type FileError = damaged(Size) | unrecognized | must_reopen

FileError is Shown {
  fn text(self) -> Text {
    match self {
      :damaged(page) => "page {page} of the file is damaged"
      :unrecognized => "the file isn't a tip store, or its first pages are damaged"
      :must_reopen => "an earlier write failed, so the store has to be opened again"
    }
  }
}

pub data Link { page: Size = 0, checksum: u64 = 0 }

// Pages that hold one string of bytes, in order. The checksum is that of the last page.
pub data Chain { pages: List<Size> = [], checksum: u64 = 0 }

pub fn Chain.link(self) -> Link {
  if @pages.last() is some(page) { Link { page, checksum: @checksum } } else { Link {} }
}

pub data Root { generation: Size = 0, catalog: Link = Link {}, journal: Link = Link {} }

// How many free pages a change must leave, and how many it leaves if the disk has room.
pub data Reserve { required: Size = 0, wanted: Size = 0 }

// What's in each of the root pages that the file has, and which of them gave an io_error.
data RootPages { roots: List<Root?> = [], unreadable: List<Size> = [] }

pub type Pager<D: Disk> {
  pub disk: D,
  pub readonly root: Root,
  free: List<Size> = [],
  taken: List<Size> = [],  // the pages that the current change has written
  held_back: Size = 0,     // how many of the free pages the current change uses only on a full disk
  end: Size,               // Pages from here on have never been used.
  pub readonly is_mid_change: Bool = false,
  buffer: List<u8>,
}
  claim every method except [abandon, commit] {
    if old @is_mid_change { @is_mid_change }
  }

// Finds the newest root, or writes the first one on a blank disk.
pub fn Pager.open(take disk: D) -> Pager<D> {
  end = max(disk.page_count(), root_pages)
  var pager = Pager { disk, root: Root {}, end, buffer: List.filled(page_size, u8(0)) }
  pager.recover()
  pager
}

fn Pager.recover(edit self) {
  // If the last run stopped with the power still on, a root can be readable and not yet durable.
  @disk.sync()
  found = @read_roots()
  if found.roots.filter_map(root => root).max_by(root => root.generation) is some(newest) {
    // A power cut may have saved just one copy, and its entries are about to be advertised.
    @root = newest
    var stale = missing_copies(newest, found.roots)

    // An unreadable page may hide a later root, which mustn't come back once its pages are reused.
    for page in found.unreadable { stale.push_unique(page) }
    @restore_root(stale)
  } else if @is_blank() {
    @save_root(@root, pages_of(@root))
  } else {
    fail FileError.unrecognized
  }
}

// Whether the file is too short to have held an entry, as it is if its first root was torn.
fn Pager.is_blank(self) -> Bool { @disk.page_count() <= 2 }

// Returns the pages that should have a copy of the newest root, and don't.
pub fn Pager.worn_roots(edit self) -> List<Size> {
  found = @read_roots()
  missing_copies(@root, found.roots)
}

// Writes the newest root's missing copies. A good copy isn't written again, since a power cut could
// tear it.
pub fn Pager.restore_root(edit self, missing: [Size]) {
  if not missing.is_empty() { @save_root(@root, missing) }
}

// Lets later writes reuse every page but these.
pub fn Pager.free_all_except(edit self, used: [Size]) {
  var is_used = List.filled(@end, false)
  for page in used {
    if not root_pages <= page < @end or is_used[page] { fail FileError.damaged(page) }
    is_used[page] = true
  }

  @free.clear()
  for page in reverse root_pages..@end {
    if not is_used[page] { @free.push(page) }
  }
}

// If the last change didn't reach the end of its commit, the disk may have either root, so no page
// is known to be safe to write.
pub fn Pager.refuse_if_mid_change(self) {
  if @is_mid_change { fail FileError.must_reopen }
}

// Starts a change, which uses the last `spare` free pages only if the disk is full.
pub fn Pager.begin(edit self, spare: Size = 0) {
  claim @is_mid_change and fails == old @is_mid_change

  @refuse_if_mid_change()
  @is_mid_change = true
  @held_back = spare
}

// Gives up a change that hasn't begun to commit. No root leads to its pages, so they're free again.
pub fn Pager.abandon(edit self) {
  @free.append(replace(edit @taken, []))
  @is_mid_change = false
}

pub fn Pager.free_count(self) -> Size { @free.size }

// Makes the file longer, until the wanted pages will be free once the replaced ones are. If the
// disk fills first, it fails unless the required ones will be.
pub fn Pager.keep_spare(edit self, reserve: Reserve, replaced: [Size] = []) {
  @buffer.fill(0)
  while @free.size + replaced.size < reserve.wanted {
    page = @append_buffer() catch DiskError.full {
      if @free.size + replaced.size >= reserve.required { return }
      fail DiskError.full
    }

    @free.push(page)
  }
}

// Does that durably and outside any change, for a file that was saved without spare pages.
pub fn Pager.restore_spare(edit self, reserve: Reserve) {
  if @free.size >= reserve.wanted { return }
  @keep_spare(reserve)
  @disk.sync()
}

// Writes bytes to free pages, as a continuation of the chain that ends at `previous`, and returns
// just the new pages.
pub fn Pager.write(edit self, bytes: [u8], previous: Link = Link {}) -> Chain {
  require @is_mid_change

  var pages = List<Size>(), link = previous
  for payload in bytes.chunks(payload_size) {
    store_link(edit @buffer, 0, link)
    @buffer.store_le16(link_size, u16(payload.size))
    @buffer[header_size..header_size + payload.size].copy_from(payload)
    @buffer[header_size + payload.size..].fill(0)

    link = Link { page: @save_buffer(), checksum: xxh64(@buffer) }
    pages.push(link.page)
  }

  Chain { pages, checksum: link.checksum }
}

// Writes a chain's bytes again in free pages, and adds its old ones to those that are replaced.
pub fn Pager.rewrite(edit self, edit chain: Chain, bytes: [u8], edit replaced: List<Size>) {
  replaced.extend(chain.pages)
  chain = @write(bytes)
}

// Makes the change durable, and only then frees the pages that it has replaced.
pub fn Pager.commit(edit self, catalog: Link, journal: Link, replaced: [Size]) {
  require @is_mid_change
  claim @is_mid_change == fails
  claim if fails { @root == old @root and @free == old @free }
  claim if succeeds {
    @root == Root { generation: old @root.generation + 1, catalog, journal }
  }

  @disk.sync()
  root = Root { generation: @root.generation + 1, catalog, journal }
  @save_root(root, pages_of(root))
  @root = root
  @free.extend(replaced)
  @taken.clear()
  @is_mid_change = false
}

// Returns the chain that ends at a link, and the bytes that it holds.
pub fn Pager.read(edit self, last: Link) -> (Chain, List<u8>) {
  var pages = List<Size>(), payloads = List<List<u8>>(), link = last
  page_count = @disk.page_count()
  while link.page != 0 {
    // A chain that's longer than the file has a loop in it.
    if link.page >= page_count or pages.size >= page_count { fail FileError.damaged(link.page) }
    @disk.read(link.page, edit @buffer)
    size = Int(@buffer.load_le16(link_size))
    if xxh64(@buffer) != link.checksum or size > payload_size { fail FileError.damaged(link.page) }

    pages.push(link.page)
    payloads.push(copy @buffer[header_size..header_size + size])
    link = load_link(@buffer, 0) else fail FileError.damaged(link.page)
  }

  pages.reverse()
  var bytes = payloads.pop() else []
  for payload in reverse payloads { bytes.extend(payload) }
  (Chain { pages, checksum: last.checksum }, bytes)
}

// Returns a chain's bytes, or none if a page has worn. An error of the disk's isn't wear, and is
// passed on.
pub fn Pager.read_unless_worn(edit self, last: Link) -> List<u8>? {
  @read(last).1 catch FileError.damaged(_) { none }
}

// Reads all of a worn chain's pages. Returns the bytes that they'd hold if they were full, and the
// positions of the pages that can't be trusted. A page that matches its link is sound, even if the
// link is in a worn one.
pub fn Pager.read_worn(edit self, chain: Chain) -> (List<u8>, List<Size>) {
  var bytes = List.filled(chain.pages.size * payload_size, u8(0)), checksum = chain.checksum
  var unsound = List<Size>()
  for at, page in reverse chain.pages {
    if page < @disk.page_count() { @disk.read(page, edit @buffer) } else { @buffer.fill(0) }
    if xxh64(@buffer) != checksum { unsound.push(at) }
    bytes[at * payload_size..(at + 1) * payload_size].copy_from(@buffer[header_size..])
    checksum = @buffer.load_le64(8)
  }

  (bytes, unsound)
}

// Writes the buffer to a page that isn't in use, and returns which.
fn Pager.save_buffer(edit self) -> Size {
  if @free.size <= @held_back {
    appended: Size? = @append_buffer() catch DiskError.full { none }
    if appended is some(page) {
      @taken.push(page)
      return page
    }

    @held_back = 0
  }

  page = @free.pop() else fail DiskError.full
  @taken.push(page)
  @disk.write(page, @buffer)
  page
}

fn Pager.append_buffer(edit self) -> Size {
  @disk.write(@end, @buffer)
  @end += 1
  @end - 1
}

// Passes an io_error on, unless the same pages give one each time while another can be read. Taking
// a passing error for wear could undo the last commit.
fn Pager.read_roots(edit self) -> RootPages {
  found = @read_roots_once()
  if found.unreadable.is_empty() { return found }

  for _ in 1..root_read_tries {
    if @read_roots_once().unreadable != found.unreadable { fail DiskError.io_error }
  }

  if found.unreadable.size == found.roots.size and not @is_blank() { fail DiskError.io_error }
  found
}

fn Pager.read_roots_once(edit self) -> RootPages {
  var found = RootPages {}
  for page in 0..min(root_pages, @disk.page_count()) {
    @disk.read(page, edit @buffer) catch DiskError.io_error {
      found.unreadable.push(page)
      found.roots.push(none)
      continue
    }

    found.roots.push(load_root(@buffer))
  }

  found
}

fn Pager.save_root(edit self, root: Root, pages: [Size]) {
  @buffer.fill(0)
  store_root(edit @buffer, root)
  for page in pages { @disk.write(page, @buffer) }
  @disk.sync()
}

fn pages_of(root: Root) -> [Size; 2] {
  if root.generation % 2 == 0 { [0, 1] } else { [2, 3] }
}

fn missing_copies(root: Root, found: [Root?]) -> List<Size> {
  pages_of(root).filter(page => page >= found.size or found[page] != root)
}

fn store_root(edit page: [u8], root: Root) {
  page[..8].copy_from(root_magic)
  page.store_le64(8, u64(root.generation))
  store_link(edit page, 16, root.catalog)
  store_link(edit page, 32, root.journal)
  page.store_le64(root_body_size, xxh64(page[..root_body_size]))
}

fn load_root(page: [u8]) -> Root? {
  if not page.starts_with(root_magic) { return none }
  if page.load_le64(root_body_size) != xxh64(page[..root_body_size]) { return none }
  Root {
    generation: try Size.of(page.load_le64(8)),
    catalog: try load_link(page, 16),
    journal: try load_link(page, 32),
  }
}

fn store_link(edit page: [u8], at: Size, link: Link) {
  page.store_le64(at, u64(link.page))
  page.store_le64(at + 8, link.checksum)
}

fn load_link(page: [u8], at: Size) -> Link? {
  Link { page: try Size.of(page.load_le64(at)), checksum: page.load_le64(at + 8) }
}
