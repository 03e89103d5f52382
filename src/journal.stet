// The ledger on disk, so that a later run neither repeats a question nor spends its price again.
//
// Each line is one round's batch: a CRC-32 in hex, a space and JSON. A line is synced before any of
// its questions is sent and before the next line is begun. So a crash can only tear the last line,
// and nobody has been asked what's in it.
import crc
import io
import json { Json }
import ./config { Cents }
import ./desk { Order }
import ./leads { Question }
import ./ledger { Ledger, Outcome, Reply }

data Charge { question: Question, cents: Cents }
data Batch { settled: List<Reply> = [], asked: List<Charge> = [] }

Batch is Json { is_saved = true }

pub type Unusable = in_use | damaged(line: Size) | over_budget(spent: i128)

pub Unusable is Shown {
  fn text(self) -> LogLine {
    match self {
      :in_use => "another run is using it"
      :damaged(line) => "line {line} is damaged, so there's no telling what has been spent"
      :over_budget(spent) => "earlier runs spent {spent}c, which is more than this budget"
    }
  }
}

// It keeps other runs out until it's dropped.
pub type Journal { log: io.Appender }

// Returns the journal, and the ledger as the earlier runs left it.
pub fn open(path: Path, budget: Cents) -> (Journal, Ledger) {
  claim if succeeds { result.1.budget == budget }

  var log = io.open_appender(path, wait: 0s) catch io.Error { reason: :busy, .. } {
    fail Unusable.in_use
  }

  (batches, end) = read_batches(log.file.read_all())
  book = replay(batches, budget)
  if end < log.size {
    Log.line("leads: dropping the journal's last line, which an earlier run didn't finish")
    log.cut_to(end)
  }

  log.sync()  // A run that was killed may have left its last line unsynced.
  (Journal { log }, book)
}

// Makes these replies and charges durable.
pub fn Journal.record(edit self, replies: [Reply], orders: [Order]) {
  claim if succeeds and not orders.is_empty() {
    io.Appender.add returned _ and @log.synced_size == @log.size
  }

  if replies.is_empty() and orders.is_empty() { return }
  asked = orders.map(order => Charge { question: order.ticket.question, cents: order.ticket.cents })
  @log.add(line_of(Batch { settled: copy replies, asked }))
  @log.sync()
}

fn prefix_for(body: [u8]) -> Text { "{Int(crc.crc32(0, body)).hex(8)} " }

fn line_of(batch: Batch) -> Text {
  body = json.encode(batch)
  "{prefix_for(body)}{body}\n"
}

// Returns the batches, and where the last whole one ends.
fn read_batches(contents: [u8]) -> (List<Batch>, Size) {
  var batches = List<Batch>(), end = 0
  while contents[end..].cut('\n') is (line, some(rest)) {
    damaged = Unusable.damaged(batches.size + 1)
    body = line.cut(' ').1 else []
    if not line.starts_with(prefix_for(body)) {
      if rest.is_empty() { break } else { fail damaged }
    }

    batches.push(json.decode_saved<Batch>(body) catch _ { fail damaged })
    end += line.size + 1
  }

  (batches, end)
}

fn replay(batches: [Batch], budget: Cents) -> Ledger {
  // The ledger has every question at its price, and has spent no more than those prices.
  claim if succeeds {
    result.budget == budget
      and (every batch in batches { has_charges(result, batch.asked) })
      and result.spent == batches.sum(batch => batch.asked.sum(charge => charge.cents))
  }

  // Each of its answers was recorded for that question.
  claim if succeeds { has_only_answers_from(result, batches) }

  spent = batches.sum(batch => batch.asked.sum(charge => i128(charge.cents)))
  if spent > budget { fail Unusable.over_budget(spent) }

  var book = Ledger.new(budget)
  for at, batch in batches {
    invariant book.budget == budget and has_only_answers_from(book, batches)
    invariant every done in batches[..at] { has_charges(book, done.asked) }
    invariant book.spent == batches[..at].sum(done => done.asked.sum(charge => charge.cents))

    spec earlier = book
    for reply in batch.settled {
      invariant book.follows(earlier) and book.spent == earlier.spent
      invariant has_only_answers_from(book, batches)

      if not book.settle(reply.question, reply.outcome) { fail Unusable.damaged(at + 1) }
    }

    for count, charge in batch.asked {
      invariant book.follows(earlier) and has_charges(book, batch.asked[..count])
      invariant book.spent == earlier.spent + batch.asked[..count].sum(done => done.cents)
      invariant has_only_answers_from(book, batches)

      if book.charge(charge.question, charge.cents) is none { fail Unusable.damaged(at + 1) }
    }
  }

  book.abandon_awaited()
  book
}

spec fn has_charges(book: Ledger, charges: [Charge]) -> Bool {
  every charge in charges { book.entries.get(charge.question)?.cents == charge.cents }
}

spec fn has_only_answers_from(book: Ledger, batches: [Batch]) -> Bool {
  every question, entry in book.entries {
    if entry.settled is some(settled) and settled.outcome is :answered(_) {
      any batch in batches { batch.has_reply(question, settled.outcome) }
    }
  }
}

spec fn Batch.has_reply(self, question: Question, outcome: Outcome) -> Bool {
  any reply in @settled {
    reply.question == question and identical(reply.outcome, outcome)
  }
}
