import system { Disks, FakeDisk, FakeLog }
import ./samples { about, answer, pairs }

with Fs, Disk, Disks, FileInfo, FileControl = FakeDisk.new(), Log = FakeLog.new()

// Records a question about each domain in a line of its own, along with the previous one's answer.
fn ask(domains: [Str]) {
  var (journal, book) = open("journal", "journal.size", 100)
  var replies = List<Reply>()
  for domain in domains {
    ticket = book.charge(about(domain), 5) else panic("it's new")
    journal.record(replies, [Order { helper: 0, ticket }])
    replies = [Reply { question: about(domain), outcome: answer("size=1") }]
  }
}

fn reopened(budget: Cents = 100) -> Ledger { open("journal", "journal.size", budget).1 }

test "the next run knows the answers, and still counts the question that got none" {
  ask(["a", "b"])
  book = reopened()
  expect book.spent == 10
  expect book.entries[about("a")].settled?.outcome == :matched(pairs("size=1"))
  expect book.entries[about("b")].settled?.outcome == :interrupted
}

// Folders in use have lines like these, so a change to the format mustn't lose them.
test "a journal that an earlier version wrote is read, and a line is still written the same way" {
  saved = `d372a17e {"settled":[],`
    + `"asked":[{"question":{"helper":"firms","fields":[["domain","a"]]},"cents":5}]}`
    + "\n"
    + `3025bf5c {"settled":[{"question":{"helper":"firms","fields":[["domain","a"]]},`
    + `"outcome":{"answered":{"size":"1"}}}],`
    + `"asked":[{"question":{"helper":"firms","fields":[["domain","b"]]},"cents":5}]}`
    + "\n"
  ask(["a", "b"])
  expect Fs.files["journal"].utf8_lossy() == saved
  Fs.files["journal"] = copy saved.bytes
  expect reopened().entries[about("a")].settled?.outcome == :matched(pairs("size=1"))
}

test "a budget below what has been spent is refused" {
  ask(["a", "b"])
  expect reopened(10).cents_left() == 0
  expect reopened(9) fails Unusable.over_budget(10)
}

test "a second run is kept out" {
  _first = open("journal", "journal.size", 100)
  expect reopened() fails Unusable.in_use
}

test "a torn last line is dropped, and the next line follows the one before" {
  ask(["a"])
  mark = copy Fs.files["journal.size"]
  ask(["b"])
  Fs.files["journal.size"] = mark  // The crash came before the mark was moved.
  var contents = copy Fs.files["journal"]
  at = contents.size - each(1, 2, 50)
  if each(true, false) { contents.truncate(at) } else { contents[at] = 0 }
  Fs.files["journal"] = contents
  ask(["c"])
  expect reopened().entries.keys() == [about("a"), about("c")]
}

test "a line that's cut short anywhere is dropped, even if a value looks like the start of another" {
  ask(["a"])
  first = copy Fs.files["journal"]
  question = Question { helper: ` {`, fields: [("settled", first.utf8_lossy())] }
  line = line_of(Batch { asked: [Charge { question, cents: 1 }] })
  for size in 0..line.size {
    Fs.files["journal"] = first + line.bytes[..size]
    expect reopened().spent == 5 and Fs.files["journal"] == first
  }
}

test "damage before the last line is refused, and left as it is" (position: u8, flip: u8) {
  ask(["a", "b", "c"])
  first_line = Fs.files["journal"].find('\n') else panic("there are three lines")
  Fs.files["journal"][Int(position) % (first_line + 1)] ^= max(flip, 1)
  before = copy Fs.files["journal"]
  if each(false, true) { io.remove("journal.size") }
  expect reopened() fails Unusable.damaged(1)
  expect Fs.files["journal"] == before
}

test "damage to any byte before the last line is refused, even to the break that precedes it" {
  ask(["a", "b"])
  whole = copy Fs.files["journal"]
  first_break = whole.find('\n') else panic("there are two lines")
  torn_off = each(0, 1, 50)  // The last line may be torn too.
  if each(false, true) { io.remove("journal.size") }
  for at in 0..=first_break {
    var damaged = copy whole[..whole.size - torn_off]
    damaged[at] ^= 1
    Fs.files["journal"] = damaged
    expect reopened() fails Unusable.damaged(1)
    expect Fs.files["journal"] == damaged
  }
}

type Damage = overwritten(u8) | taken_out | cut_off | deleted

test "whatever becomes of the file, a run knows all that was recorded, or doesn't start" (
  damage: Damage,
  start: u16,
  length: u16,
) {
  ask(["a", "b", "c"])
  recorded = reopened().entries

  whole = copy Fs.files["journal"]
  from = Int(start) % whole.size
  to = min(from + Int(length), whole.size)
  left: List<u8> = match damage {
    :overwritten(byte) => concat([whole[..from], List.filled(to - from, byte), whole[to..]])
    :taken_out => concat([whole[..from], whole[to..]])
    :cut_off => whole[..from]
    :deleted => []
  }

  Fs.files["journal"] = left
  if damage is :deleted { io.remove("journal") }

  // A refusal mustn't make the next try any different.
  for _ in 0..2 {
    book = reopened() catch Unusable(_) {
      expect left != whole and Fs.files["journal"] == left
      continue
    }

    expect book.entries == recorded
  }
}

test "a line that's missing or repeated is refused" {
  ask(["a", "b"])
  lines = Fs.files["journal"].utf8_lossy().lines().map(line => "{line}\n")
  Fs.files["journal"] = copy each(lines[1], lines[0] + lines[0]).bytes
  if each(false, true) { io.remove("journal.size") }
  expect reopened() fails Unusable.damaged(_)
}

test "a mark that's missing or torn doesn't stop a run, which makes a new one" {
  ask(["a", "b"])
  match each(0..3) {
    0 => io.remove("journal.size")  // As in a folder that an earlier version wrote.
    1 => Fs.files["journal.size"].insert(prefix_size, '9')
    else => Fs.files["journal.size"] = List.filled(100, u8('9'))
  }

  expect reopened().spent == 10
  _ = Fs.files["journal"].pop()
  expect reopened() fails Unusable.damaged(2)
}

test "any batch reads back" (batch: Batch) {
  line = line_of(batch)
  expect read_batches(line) == ([batch], line.size)
}
