import random
import system { FakeDisk }

with Fs, Disk, FileInfo, FileControl = FakeDisk.new()

const megabyte = 1 << 20

// Opening a book makes two changes to the disk and a save makes seven. One more lets both finish.
const stopping_points = 2 + 7 + 1

// Finishing a save that was cut off makes three more.
const stopping_points_after_cut_off = stopping_points + 3

// Any two sizes give contents that differ throughout.
fn contents_of_size(size: Size) -> List<u8> {
  var rng = random.new(size)
  rng.bytes(size)
}

fn as_they_are(contents: [u8]) -> List<u8>? { copy contents }

fn open_book(path: Path = "book") -> BookFile {
  (book, _) = open(path, as_they_are)
  book
}

fn new_book(contents: [u8]) -> BookFile {
  expect create("book", () => copy contents)
  open_book()
}

fn read_again() -> List<u8> { peek("book", as_they_are) }

test "a book gives back what was saved last, whatever its size" {
  book = new_book("first")
  for size in [
    100,
    5000,
    2 * block_size - header_size,
    0,
    block_size - header_size,
    megabyte,
    100,
  ] {
    book.save(contents_of_size(size))
    expect book.read(as_they_are).1 == contents_of_size(size) and Fs.files.keys() == ["book"]
  }
}

test "a book isn't made twice, and is in use until it's closed" {
  book = new_book("first")
  expect not create("book", () => panic("a book that exists needs no contents"))
  book.save("third")
  expect open_book("./book") fails :in_use
  _ = take book
  expect read_again() == "third".bytes
}

fn expect_damaged(stored: List<u8>) {
  Fs.files["book"] = stored
  expect read_again() fails :damaged
  expect open_book() fails :damaged

  // A game that had the book open before the damage doesn't save over it.
  LastRecord.set(record_of(contents_of_size(40)))
  expect BookFile.lock("book").save("new") fails :unsaved(io.Error { reason: :changed, .. })
  expect io.read("book") == stored
}

test "a book that's cut short, added to or changed in any byte is damaged, and is left alone" {
  record = record_of(contents_of_size(40))
  for at in 0..record.size {
    expect_damaged(record[..at])
    expect_damaged(record + record[..=at])
    var changed = copy record
    changed[at] ^= 1
    expect_damaged(changed)
  }

  expect_damaged(List.filled(megabyte + 1, u8(0)))
  expect_damaged(record + List.filled(megabyte + 2 * block_size - record.size, u8(0)))
}

test "a save on a full disk leaves the file as it was" {
  book = new_book("first")
  Fs.free_bytes = each(0, 100, 6000, 9000)
  expect book.save(contents_of_size(5000)) fails :unsaved(io.Error { reason: :full, .. })
  expect io.read("book") == record_of("first")
}

test "a save fails if the book has been removed or replaced" {
  book = new_book("first")
  io.remove("book")
  expect book.save("second") fails :unsaved(io.Error { reason: :missing, .. })
  io.save("book", "other")
  expect book.save("second") fails :unsaved(io.Error { reason: :changed, .. })
  expect io.read("book") == "other".bytes
}

test "a book that's changed while its game is being checked isn't written over" {
  _ = new_book("first")
  backup = record_of("a longer backup")
  (book, _) = open("book", contents => {
    io.open_to_write("book").write_at(0, backup)
    as_they_are(contents)
  })

  expect book.save("second") fails :unsaved(io.Error { reason: :changed, .. })
  expect io.read("book") == backup
}

// Opens the book as a game does, and returns whether a save succeeded.
fn try_to_save(contents: [u8]) -> Bool {
  open_book().save(contents) catch _ { return false }
  true
}

test "a disk that fails at any step of a save leaves the old contents or the new" {
  (before, after) = (contents_of_size(1500), contents_of_size(each(1400, 5000)))
  _ = new_book(before)
  Fs.failing_changes = [each(0..stopping_points)]
  is_saved = try_to_save(after)
  Fs.failing_changes = []
  seen = read_again()
  expect seen == after or (seen == before and not is_saved)
  Disk.restart(each(0..4))
  expect read_again() == seen
}

// Saves these contents, with the power cut after this many of the disk's changes.
fn expect_old_or_new(after: List<u8>, changes: Int, seed: Int) {
  before = read_again()
  Disk.power_loss_after = changes
  is_saved = try_to_save(after)
  Disk.restart(seed)
  expect read_again() == after or (read_again() == before and not is_saved)
}

test "a power cut at any step of a save leaves the old contents or the new" {
  _ = new_book(contents_of_size(each(1500, 4500)))
  expect_old_or_new(contents_of_size(each(1400, 5000)), each(0..stopping_points), each(0..20))
}

test "so does a power cut while a very large book grows or shrinks" {
  _ = new_book(contents_of_size(megabyte))
  expect_old_or_new(
    contents_of_size(each(1400, megabyte + 5000)),
    each(0..stopping_points),
    each(0..2),
  )
}

test "so does a power cut in one save after another" (seed: Int) {
  var rng = random.new(seed)
  _ = new_book("first")
  for _ in 0..20 {
    if rng.chance(0.3) { expect try_to_save(contents_of_size(rng.below(9000))) }
    contents = contents_of_size(rng.below(9000))
    expect_old_or_new(contents, rng.below(stopping_points_after_cut_off), rng.below(1000))
  }
}
