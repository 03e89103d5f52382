// How each helper has done in this folder, as it bears on one lead.
import ./config { Config, Helper }
import ./leads { Lead, Question }
import ./ledger { Ledger, MatchedOutcome }

// A try is a question that has ended. A hit is one whose answer has a field that's useful to the
// lead.
pub data Score { tries: Size, hits: Size } where hits <= tries

pub type Histories { by_helper: Map<Text, History> }

// Which tries are hits depends on the lead, and there can be very many kinds of lead and of answer.
// So a try is kept as one bit for each field, and a block of tries is counted at a time.
type History {
  fields: List<Text>,  // Those that the helper lists, and that are wanted or required.
  tries: Size = 0,
  full_blocks: List<Block> = [],
  last_block: Block,
  counts: Map<Useful, Count> = Map(),
}

const block_size = 64

// For each field, which of the block's tries found it.
data Block { found: List<u64> }

// The positions of the fields that a lead lacks.
type Useful = List<Size>

// The hits in the first so many full blocks, which never change.
data Count { blocks: Size = 0, hits: Size = 0 }

// Starts from the questions that have ended in the ledger.
pub fn Histories.new(config: Config, book: Ledger) -> Histories {
  var histories = Histories { by_helper: Map() }
  for helper in config.helpers {
    fields = helper.supplies.filter(field => config.needs(field)).map(field => Text(field))
    histories.by_helper[helper.name] = History { last_block: Block.new(fields.size), fields }
  }

  for question, entry in book.entries {
    if entry.settled is some(settled) { histories.add(question, settled.outcome) }
  }

  histories
}

// Counts a question that has just ended. An interruption is no fault of its helper's.
pub fn Histories.add(edit self, question: Question, outcome: MatchedOutcome) {
  if outcome is :interrupted { return }
  if edit @by_helper.get(question.helper) is some(history) { history.add(outcome) }
}

pub fn Histories.score(edit self, helper: Helper, lead: Lead) -> Score {
  @by_helper[helper.name].score(lead)
}

fn History.add(edit self, outcome: MatchedOutcome) {
  if outcome is :matched(answer) {
    for at, field in @fields {
      if answer.has(field) { @last_block.found[at] |= u64(1) << (@tries % block_size) }
    }
  }

  @tries += 1
  if @tries % block_size == 0 {
    @full_blocks.push(replace(edit @last_block, Block.new(@fields.size)))
  }
}

fn History.score(edit self, lead: Lead) -> Score {
  var useful: Useful = []
  for at, field in @fields {
    if not lead.has(field) { useful.push(at) }
  }

  edit count = @counts.get_or_insert(useful, Count {})
  count.hits += @full_blocks[count.blocks..].sum(block => block.hits(useful))
  count.blocks = @full_blocks.size
  Score { tries: @tries, hits: count.hits + @last_block.hits(useful) }
}

fn Block.new(field_count: Size) -> Block { Block { found: List.filled(field_count, u64(0)) } }

fn Block.hits(self, useful: Useful) -> Size {
  var is_hit = u64(0)
  for at in useful { is_hit |= @found[at] }
  is_hit.count_ones()
}
