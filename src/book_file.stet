// The file that a book is kept in. This module knows nothing about the game.
//
// A game locks the file itself, so that no second game gets in by another name, and nothing is left
// beside it. `io.save` would put a new, unlocked file in its place. So a save goes in place: it
// first adds a spare copy of the new record, then writes over the old one, and then cuts the spare
// off. Wherever that's stopped, one of the two is whole.
import crc { crc32 }
import io

pub type Trouble = unmade(io.Error) | unreadable(io.Error) | unsaved(io.Error) | damaged | in_use

const signature = "The Dragon's Miscount\n"

// The spare is kept out of the disk blocks that the record is written to.
const block_size = 4096

// A book may be of any size, but no move adds anything like this much to it.
const max_growth = 1 << 19

fn record_of(contents: [u8]) -> List<u8> {
  var record = copy signature.bytes
  record.put_le32(u32(contents.size))
  record.put_le32(crc32(0, contents))
  record + contents
}

const header_size = signature.size + 8

// The record that begins here, if it's whole. Its header comes first, so that a huge file that
// isn't a book is never read.
fn record_at(file: io.File, at: Size) -> List<u8>? {
  header = try file.read_exact(at, header_size)
  size = header_size + try header.le32(signature.size)
  if not header.starts_with(signature) or size > file.size() - at { return none }
  record = try file.read_exact(at, size)
  if record == record_of(record[header_size..]) { record } else { none }
}

// A file is just one record, except during a save. Then it has two halves of whole blocks, and the
// second is for the spare.
fn latest_record(file: io.File) -> List<u8>? {
  size = file.size()
  has_halves = size % (2 * block_size) == 0
  if has_halves and record_at(file, size / 2) is some(spare) { return spare }
  record = try record_at(file, 0)
  awaits_spare = has_halves and size / 2 - record.size <= max_growth
  if record.size == size or awaits_spare { record } else { none }
}

// No other game can open the book until this is dropped.
pub type BookFile { path: Path, file: io.File }

// Something has this name, though it may not be a book.
pub fn exists(path: Path) -> Bool {
  io.exists(path) catch e { fail Trouble.unreadable(e) }
}

// Makes a book with these contents. Returns false, and does nothing, if its name is taken.
pub fn create(path: Path, contents: [u8]) -> Bool {
  if exists(path) { return false }
  io.save_new(path, record_of(contents)) catch e {
    if e.reason is :exists { return false }
    fail Trouble.unmade(e)
  }

  true
}

pub fn BookFile.open(path: Path) -> BookFile {
  file = io.open_to_write(path, create: false) catch e {
    is_read_only = e.reason is :denied | :read_only and can_be_read(path)
    fail if is_read_only { Trouble.unsaved(e) } else { Trouble.unreadable(e) }
  }

  file.lock(0s) catch e {
    fail if e.reason is :busy { Trouble.in_use } else { Trouble.unreadable(e) }
  }

  // The last game may have been killed before its last move reached the disk.
  file.sync() catch e { fail Trouble.unsaved(e) }
  io.sync_parent(path) catch e { fail Trouble.unsaved(e) }
  BookFile { path, file }
}

fn can_be_read(path: Path) -> Bool {
  _ = io.open(path) catch _ { return false }
  true
}

fn BookFile.read_record(self) -> List<u8> {
  record = latest_record(@file) catch e { fail Trouble.unreadable(e) }
  record else fail Trouble.damaged
}

pub fn BookFile.read(self) -> List<u8> { @read_record()[header_size..] }

// Finishes or drops a save that was stopped partway. Call this before showing what was read, since
// until then damage to the spare would bring back the older record.
pub fn BookFile.settle(self) {
  record = @read_record()
  {
    if record.size < @file.size() { @put_in_front(record) }
  } catch e {
    fail Trouble.unsaved(e)
  }
}

// Fails, and writes nothing, unless the book is settled and still has the `previous` contents. Once
// this returns, the new contents survive a kill or a power cut.
pub fn BookFile.save(self, previous: [u8], contents: [u8]) {
  record = record_of(contents)
  {
    @fail_if_moved()
    @fail_if_changed(record_of(previous))
    @add_spare(record)
    @put_in_front(record)
  } catch io.Error(e) {
    fail Trouble.unsaved(e)
  }
}

// Writes to a file that has lost its name would succeed, but no later game would find them.
fn BookFile.fail_if_moved(self) {
  named = io.stat(@path) else fail @file.error(:missing)
  if not named.is_same_file(@file.stat()) { fail @file.error(:changed) }
}

// The lock doesn't stop other programs, and a file's times don't tell whether its bytes changed.
fn BookFile.fail_if_changed(self, record: [u8]) {
  if @file.size() != record.size or @file.read_exact(0, record.size) != record {
    fail @file.error(:changed)
  }
}

// The zeros before the spare claim the room that the record will need. So if the disk is full, it's
// this step that fails, while the file can still be put back as it was.
fn BookFile.add_spare(self, record: [u8]) {
  size = @file.size()
  half = max(size, record.size).round_up(block_size)
  {
    @file.resize(2 * half)
    @file.sync()  // Or a power cut could keep part of the spare, in a file of some other size.
    @file.write_at(size, List.filled(half - size, u8(0)) + record)
    @file.sync()
  } catch e {
    // A handle is of no more use once its sync has failed. If this fails too, the book still opens.
    io.open_to_write(@path, create: false).resize(size) catch _ {}
    fail e
  }
}

fn BookFile.put_in_front(self, record: [u8]) {
  @file.write_at(0, record)
  @file.sync()
  @file.resize(record.size)
}
