// The ledger on disk, so that a later run neither repeats a question nor spends its price again.
//
// Each line is one round's batch: a CRC-32 in hex, a space and JSON. A line is synced before any of
// its questions is sent and before the next line is begun. So a crash can only tear the last line,
// and nobody has been asked what's in it.
//
// Damage to the end of the file can look just like that. So before the questions are sent, a second
// file, the *mark*, is given the journal's new size. All that comes before the mark has to be
// whole.
import codec
import crc
import io
import json { Json }
import ./config { Cents }
import ./desk { Order }
import ./leads { Question }
import ./ledger { Ledger, MatchedOutcome, Outcome, Reply }

part proofs/journal

data Charge { question: Question, cents: Cents }
data Batch { settled: List<Reply> = [], asked: List<Charge> = [] }

Batch is Json { is_saved = true }

pub type Unusable = in_use | damaged(line: Size) | over_budget(spent: i128)

pub Unusable is Shown {
  fn text(self) -> LogLine {
    match self {
      :in_use => "another run is using it"
      :damaged(line) =>
        "line {line} is damaged or missing, so there's no telling what has been spent"
      :over_budget(spent) => "earlier runs spent {spent}c, which is more than this budget"
    }
  }
}

// It keeps other runs out until it's dropped.
pub type Journal { log: io.Appender, mark: io.File, found: ProofOnly<List<u8>> }
  // The next record will begin a line.
  claim @log.added.size <= @log.size <= @found.size + @log.added.size and ends_a_line(@contents())
  // The file is only added to, and keeps every batch.
  claim every method {
    (old self).contents().is_prefix_of(@contents()) and every batch: Batch {
      if has_batch((old self).contents(), batch) { has_batch(@contents(), batch) }
    }
  }

// What the file holds, if no other program has written it and no write has failed.
pub spec fn Journal.contents(self) -> [u8] { @log.contents(@found) }

// The file has a whole line which says that this question was asked, at this price.
pub spec fn has_charge(contents: [u8], question: Question, cents: Int) -> Bool {
  any batch: Batch {
    has_batch(contents, batch)
      and any charge in batch.asked { charge.question == question and charge.cents == cents }
  }
}

// The file has a whole line which says that this question had this outcome.
pub spec fn has_outcome(contents: [u8], question: Question, outcome: Outcome) -> Bool {
  any batch: Batch {
    has_batch(contents, batch)
      and any reply in batch.settled { reply.question == question and reply.outcome == outcome }
  }
}

// Returns the journal, and the ledger as the earlier runs left it.
pub fn open(path: Path, mark_path: Path, budget: Cents) -> (Journal, Ledger) {
  claim if succeeds { result.1.budget == budget }
  claim if succeeds {
    io.Appender.sync returned _ and result.0.log.synced_size == result.0.log.size
  }

  // It reads the file at this path, and cuts off no batch.
  claim if succeeds {
    result.0.log.file.name == path.display() and any io.File.read_all(file, _) returned found {
      file.name == path.display() and found == result.0.found and every batch: Batch {
        has_batch(result.0.contents(), batch) == has_batch(found, batch)
      }
    }
  }

  // Its whole lines reach the mark that it found.
  claim if succeeds {
    last read_mark returned marked and marked <= result.0.log.size
  }

  // Every question in the file is in the ledger, at its price.
  claim if succeeds {
    every question: Question {
      every cents: Cents {
        if has_charge(result.0.contents(), question, cents) {
          result.1.entries.get(question)?.cents == cents
        }
      }
    }
  }

  // Every outcome in the file is in the ledger.
  claim if succeeds {
    every question: Question {
      every outcome: Outcome {
        if has_outcome(result.0.contents(), question, outcome) {
          result.1.entries.get(question)?.settled is some(settled)
            and settled.outcome.is_entered_for(outcome)
        }
      }
    }
  }

  // Every answer in the ledger is in the file, under the same question.
  claim if succeeds {
    every question, entry in result.1.entries {
      if entry.settled is some(settled) and settled.outcome is :matched(_) {
        any given: Outcome {
          has_outcome(result.0.contents(), question, given)
            and settled.outcome.is_entered_for(given)
        }
      }
    }
  }

  var log = io.open_appender(path, wait: 0s) catch io.Error { reason: :busy, .. } {
    fail Unusable.in_use
  }

  mark = io.open_to_write(mark_path)
  found = log.file.read_all()
  (batches, end) = read_batches(found)
  if end < read_mark(mark.read_all()) { fail Unusable.damaged(batches.size + 1) }
  book = replay(batches, budget)
  if end < log.size {
    Log.line("leads: dropping the journal's last line, which an earlier run didn't finish")
  }

  log.cut_to(end)
  log.sync()  // A run that was killed may have left its last line unsynced.
  write_mark(mark, log)
  (Journal { log, mark, found: proof_only(found) }, book)
}

// Makes these replies and charges durable.
pub fn Journal.record(edit self, replies: [Reply], orders: [Order]) {
  claim if succeeds and not (replies.is_empty() and orders.is_empty()) {
    io.Appender.add returned _ and @log.synced_size == @log.size
  }

  // The mark then covers the new line.
  claim if succeeds and not (replies.is_empty() and orders.is_empty()) {
    last write_mark(_, marked) returned _ and marked.size == @log.size
  }

  // The file then has each order at its price, and each reply.
  claim if succeeds {
    (every order in orders {
      has_charge(@contents(), order.ticket.question, order.ticket.cents)
    }) and every reply in replies { has_outcome(@contents(), reply.question, reply.outcome) }
  }

  // It adds at most one line, which has just these replies and orders.
  claim @contents() == (old self).contents() or any batch: Batch {
    spec start = (old self).contents().size
    batch.is_record_of(replies, orders)
      and start < @contents().size
      and is_line_of(@contents()[start..@contents().size - 1], batch)
  }

  if replies.is_empty() and orders.is_empty() { return }
  asked = orders.map(order => Charge { question: order.ticket.question, cents: order.ticket.cents })
  line = line_of(Batch { settled: copy replies, asked })
  proof adding_a_line(@contents(), line.bytes[..line.size - 1])
  @log.add(line)
  @log.sync()
  write_mark(@mark, @log)
}

fn write_mark(mark: io.File, log: io.Appender) {
  // A mark that was ahead of the disk would get the journal refused after a power cut.
  proved require log.synced_size == log.size

  digits = "{log.size}"
  mark.write_at(0, "{prefix_for(digits)}{digits}\n")
  mark.sync()
}

// A mark that's new, or that a crash has torn, says nothing about the journal, and so is 0.
fn read_mark(contents: [u8]) -> Int {
  digits = checked_body(contents.cut('\n').0) else return 0
  digits.to_int() else 0
}

spec fn Batch.is_record_of(self, replies: [Reply], orders: [Order]) -> Bool {
  @settled == replies and @asked.size == orders.size and every at, order in orders {
    @asked[at].question == order.ticket.question and @asked[at].cents == order.ticket.cents
  }
}

const prefix_size = 9

spec fn checksum_of(body: [u8]) -> [u8] {
  opaque

  claim result.size == 8 and not result.has('\n')

  codec.hex_of(crc.crc32_of(0, body).be_bytes())
}

// The line, which is without its line break, has the right checksum and stands for this batch.
spec fn is_line_of(line: [u8], batch: Batch) -> Bool {
  opaque
  line.size >= prefix_size and not line.has('\n') and {
    body = line[prefix_size..]
    line[..prefix_size] == checksum_of(body) + " "
      and is_utf8(json.unmarked(body))
      and json.means_as_saved(json.unmarked(body), batch)
  }
}

// There's a whole line from `start` to the line break at `stop`.
spec fn is_line_at(contents: [u8], start: Int, stop: Int) -> Bool {
  0 <= start <= stop < contents.size
    and (start == 0 or contents[start - 1] == '\n')
    and contents[stop] == '\n'
}

// One of the file's lines stands for this batch, whatever the others hold.
spec fn has_batch(contents: [u8], batch: Batch) -> Bool {
  opaque
  any stop in 0..contents.size {
    any start in 0..stop {
      is_line_at(contents, start, stop) and is_line_of(contents[start..stop], batch)
    }
  }
}

fn prefix_for(body: [u8]) -> Text {
  claim result == checksum_of(body) + " "

  "{codec.hex(crc.crc32(0, body).be_bytes())} "
}

fn line_of(batch: Batch) -> Text {
  claim result.bytes.last() == '\n' and is_line_of(result.bytes[..result.size - 1], batch)

  body = json.encode(batch)
  "{prefix_for(body)}{body}\n"
}

// Returns the batches, and where the last whole one ends.
fn read_batches(contents: [u8]) -> (List<Batch>, Size) {
  claim if succeeds {
    result.1 <= contents.size
      and ends_a_line(contents[..result.1])
      and are_batches_of(result.0, contents[..result.1])
  }

  // What's left over has no batch.
  claim if succeeds {
    every batch: Batch {
      has_batch(contents, batch) == has_batch(contents[..result.1], batch)
    }
  }

  var batches = List<Batch>(), end = 0
  while contents[end..].cut('\n') is (line, some(rest)) {
    // The part that has been read is whole lines, and `batches` is just what they stand for.
    invariant 0 <= end <= contents.size
      and ends_a_line(contents[..end])
      and are_batches_of(batches, contents[..end])

    proof adding_a_line(contents[..end], line)
    batch = read_line(line) catch _ { fail Unusable.damaged(batches.size + 1) } else {
      if not rest.is_empty() or is_two_lines(line) { fail Unusable.damaged(batches.size + 1) }
      return (batches, end)
    }

    batches.push(batch)
    end += line.size + 1
  }

  if is_two_lines(contents[end..]) { fail Unusable.damaged(batches.size + 1) }
  (batches, end)
}

// Whether a second record begins in what looks like one line, because the break before it is
// damaged. The first one was synced, so its questions were sent, and it can't be dropped as torn.
// No value can imitate a record's start, since JSON escapes its quotes.
fn is_two_lines(tail: [u8]) -> Bool { tail[min(prefix_size, tail.size)..].contains(` {"settled":`) }

// Returns none if the checksum is wrong.
fn read_line(line: [u8]) -> Batch? {
  proved require not line.has('\n')
  claim if succeeds and result is some(read) { is_line_of(line, read) }
  claim every batch: Batch {
    if is_line_of(line, batch) { succeeds and json.is_copy(result, batch) }
  }

  json.decode_saved<Batch>(try checked_body(line))
}

// Returns what follows the line's checksum, or none if that's wrong.
inline fn checked_body(line: [u8]) -> [u8]? {
  body = try line.slice(prefix_size, line.size)
  if line.starts_with(prefix_for(body)) { body } else { none }
}

spec fn ends_a_line(contents: [u8]) -> Bool { contents.is_empty() or contents.last() == '\n' }

// Each of these batches is in the file, and each one in the file is among them.
spec fn are_batches_of(batches: [Batch], contents: [u8]) -> Bool {
  (every read in batches { has_batch(contents, read) }) and every batch: Batch {
    if has_batch(contents, batch) {
      any read in batches { json.is_copy(read, batch) }
    }
  }
}

fn replay(batches: [Batch], budget: Cents) -> Ledger {
  // The ledger has every question at its price, and has spent no more than those prices.
  claim if succeeds {
    result.budget == budget
      and (every batch in batches { has_charges(result, batch.asked) })
      and result.spent == batches.sum(batch => batch.asked.sum(charge => charge.cents))
      and result.entries.size == batches.sum(batch => batch.asked.size)
  }

  // It has every recorded outcome, and each of its answers was recorded for that question.
  claim if succeeds {
    (every batch in batches { has_replies(result, batch.settled) })
      and has_only_answers_from(result, batches)
  }

  spent = batches.sum(batch => batch.asked.sum(charge => i128(charge.cents)))
  if spent > budget { fail Unusable.over_budget(spent) }

  var book = Ledger.new(budget)
  for at, batch in batches {
    invariant book.budget == budget and has_only_answers_from(book, batches)
    invariant every done in batches[..at] { has_charges(book, done.asked) }
    invariant every done in batches[..at] { has_replies(book, done.settled) }
    invariant book.spent == batches[..at].sum(done => done.asked.sum(charge => charge.cents))
    invariant book.entries.size == batches[..at].sum(done => done.asked.size)

    spec earlier = book
    for count, reply in batch.settled {
      invariant has_replies(book, batch.settled[..count])
      invariant book.follows(earlier) and book.spent == earlier.spent
      invariant book.entries.size == earlier.entries.size
      invariant has_only_answers_from(book, batches)

      if not book.settle(reply.question, reply.outcome) { fail Unusable.damaged(at + 1) }
    }

    for count, charge in batch.asked {
      invariant has_replies(book, batch.settled)
      invariant book.follows(earlier) and has_charges(book, batch.asked[..count])
      invariant book.spent == earlier.spent + batch.asked[..count].sum(done => done.cents)
      invariant book.entries.size == earlier.entries.size + count
      invariant has_only_answers_from(book, batches)

      if book.charge(charge.question, charge.cents) is none { fail Unusable.damaged(at + 1) }
    }
  }

  book.abandon_awaited()
  book
}

spec fn has_charges(book: Ledger, charges: [Charge]) -> Bool {
  every charge in charges { book.entries.get(charge.question)?.cents == charge.cents }
}

spec fn has_replies(book: Ledger, replies: [Reply]) -> Bool {
  every reply in replies {
    book.entries.get(reply.question)?.settled is some(settled)
      and settled.outcome.is_entered_for(reply.outcome)
  }
}

spec fn has_only_answers_from(book: Ledger, batches: [Batch]) -> Bool {
  every question, entry in book.entries {
    if entry.settled is some(settled) and settled.outcome is :matched(_) {
      any batch in batches { batch.has_reply(question, settled.outcome) }
    }
  }
}

spec fn Batch.has_reply(self, question: Question, outcome: MatchedOutcome) -> Bool {
  any reply in @settled {
    reply.question == question and outcome.is_entered_for(reply.outcome)
  }
}
