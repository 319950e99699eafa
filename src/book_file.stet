// The file that a book is kept in. This module knows nothing about the game.
//
// A game locks the file itself, so that no second game gets in by another name, and nothing is left
// beside it. `io.save` would put a new, unlocked file in its place. So a save goes in place: it
// first adds a spare copy of the new record, then writes over the old one, and then cuts the spare
// off. Wherever that's stopped, one of the two is whole.
import crc { crc32 }
import io

pub type Trouble = unmade(io.Error) | unreadable(io.Error) | unsaved(io.Error) | damaged | in_use

const signature = "The Dragon's Miscount\n"

// The spare is kept out of the disk blocks that the record is written to.
const block_size = 4096

// A cut-off save leaves room after the record, which the next start drops. No move needs this much,
// so a file with more was added to by something else. It's refused as damaged, and not cut down.
const max_room_for_move = 1 << 19

fn record_of(contents: [u8]) -> List<u8> {
  var record = copy signature.bytes
  record.put_le32(u32(contents.size))
  record.put_le32(crc32(0, contents))
  record + contents
}

const header_size = signature.size + 8

// The record that begins here, if it's whole. Its header comes first, so that a huge file that
// isn't a book is never read.
fn record_at(file: io.File, at: Size) -> List<u8>? {
  header = try file.read_exact(at, header_size)
  size = header_size + try header.le32(signature.size)
  if not header.starts_with(signature) or size > file.size() - at { return none }
  record = try file.read_exact(at, size)
  if record == record_of(record[header_size..]) { record } else { none }
}

// A file is just one record, except during a save. Then it has two halves of whole blocks, and the
// second is for the spare.
fn latest_record(file: io.File) -> List<u8>? {
  size = file.size()
  has_halves = size % (2 * block_size) == 0
  if has_halves and record_at(file, size / 2) is some(spare) { return spare }
  record = try record_at(file, 0)
  awaits_spare = has_halves and size / 2 - record.size <= max_room_for_move
  if record.size == size or awaits_spare { record } else { none }
}

// No other game can open the book until this is dropped. A game has one book open at a time.
pub type BookFile { path: Path, file: io.File }

// All that the open book held when this game last read or saved it. This isn't a field of BookFile,
// because the screen saves from a task, and a task can change shared state only through a port.
shared port LastRecord = Record { get, set }
default LastRecord = Record {}

type Record { bytes: List<u8> = [] }

fn Record.get(self) -> List<u8> { @bytes }

fn Record.set(edit self, take bytes: List<u8>) { @bytes = bytes }

// Something has this name, though it may not be a book.
pub fn exists(path: Path) -> Bool {
  io.exists(path) catch e { fail Trouble.unreadable(e) }
}

// Makes a book. Returns false, and does nothing, if its name is taken.
pub fn create(path: Path, make_contents: fn() -> List<u8>) -> Bool {
  if exists(path) { return false }
  io.save_new(path, record_of(make_contents())) catch e {
    if e.reason is :exists { return false }
    fail Trouble.unmade(e)
  }

  true
}

// Opens a book for play, and returns the game that `decode` finds in its contents. If it finds
// none, the book is damaged, and is left as it is.
pub fn open<T: Owned>(path: Path, decode: fn([u8]) -> T?) -> (BookFile, T) {
  book = BookFile.lock(path)
  (record, game) = book.read(decode)
  book.finish_cut_off_save()
  LastRecord.set(record)
  (book, game)
}

// Reads a book as `open` does, but changes nothing. The game may be from a save that isn't
// finished, so it mustn't be shown to the player.
pub fn peek<T: Owned>(path: Path, decode: fn([u8]) -> T?) -> T {
  BookFile.lock(path).read(decode).1
}

fn BookFile.lock(path: Path) -> BookFile {
  file = io.open_to_write(path, create: false) catch e {
    is_read_only = e.reason is :denied | :read_only and can_be_read(path)
    fail if is_read_only { Trouble.unsaved(e) } else { Trouble.unreadable(e) }
  }

  file.lock(0s) catch e {
    fail if e.reason is :busy { Trouble.in_use } else { Trouble.unreadable(e) }
  }

  // The last game may have been killed before its last move reached the disk.
  file.sync() catch e { fail Trouble.unsaved(e) }
  io.sync_parent(path) catch e { fail Trouble.unsaved(e) }
  BookFile { path, file }
}

fn can_be_read(path: Path) -> Bool {
  _ = io.open(path) catch _ { return false }
  true
}

fn BookFile.read_record(self) -> List<u8> {
  record = latest_record(@file) catch e { fail Trouble.unreadable(e) }
  record else fail Trouble.damaged
}

// Returns the latest record, and what `decode` makes of its contents.
fn BookFile.read<T: Owned>(self, decode: fn([u8]) -> T?) -> (List<u8>, T) {
  record = @read_record()
  game = decode(record[header_size..]) else fail Trouble.damaged
  (record, game)
}

// Leaves the file with just its latest record. Until then, damage to the spare would bring back the
// older one, and so give back a move that the player had seen.
fn BookFile.finish_cut_off_save(self) {
  // This is read afresh, since another program may have changed the book while it was decoded.
  record = @read_record()
  {
    if record.size < @file.size() { @put_in_front(record) }
  } catch e {
    fail Trouble.unsaved(e)
  }
}

// Fails, and writes nothing, unless the book is just as this game left it. Once this returns, the
// new contents survive a kill or a power cut.
pub fn BookFile.save(self, contents: [u8]) {
  record = record_of(contents)
  {
    @fail_if_moved()
    @fail_if_changed()
    @add_spare(record)
    @put_in_front(record)
  } catch io.Error(e) {
    fail Trouble.unsaved(e)
  }

  LastRecord.set(record)
}

// Writes to a file that has lost its name would succeed, but no later game would find them.
fn BookFile.fail_if_moved(self) {
  named = io.stat(@path) else fail @file.error(:missing)
  if not named.is_same_file(@file.stat()) { fail @file.error(:changed) }
}

// The lock doesn't stop other programs, and a file's times don't tell whether its bytes changed.
fn BookFile.fail_if_changed(self) {
  record = LastRecord.get()
  if @file.size() != record.size or @file.read_exact(0, record.size) != record {
    fail @file.error(:changed)
  }
}

// The zeros before the spare claim the room that the record will need. So if the disk is full, it's
// this step that fails, while the file can still be put back as it was.
fn BookFile.add_spare(self, record: [u8]) {
  size = @file.size()
  half = max(size, record.size).round_up(block_size)
  {
    @file.resize(2 * half)
    @file.sync()  // Or a power cut could keep part of the spare, in a file of some other size.
    @file.write_at(size, List.filled(half - size, u8(0)) + record)
    @file.sync()
  } catch e {
    // A handle is of no more use once its sync has failed. If this fails too, the book still opens.
    io.open_to_write(@path, create: false).resize(size) catch _ {}
    fail e
  }
}

fn BookFile.put_in_front(self, record: [u8]) {
  @file.write_at(0, record)
  @file.sync()
  @file.resize(record.size)
}
