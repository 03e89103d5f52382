// The helpers' side of a scene: what each one is, what its processes do, and its own accounts.
import io
import json
import tasks

pub const all_three = "size industry region"
pub const all_found = `{"size":250,"industry":"Energy","region":"EMEA"}`
pub const ready_line = `{"ready":true}` + "\n"

// A helper's entry in the helpers file, and what its processes do. Fields are written as in
// "size region". A setting that's none is left out of the file.
pub data Vendor {
  name: Text,
  requires: Text = "domain",
  supplies: Text = all_three,
  cents: Int,
  copies: Int? = none,
  says_ready: Bool? = none,
  timeout_seconds: Int? = none,
  max_line_bytes: Int? = none,
  // Each process that's started plays the next of these, and the last is for all the rest.
  roles: List<Role> = answering([]),
}

// One process, from its start to its exit.
pub data Role {
  opening: List<Step> = [],
  prompt: Text = "",  // It prints this before it reads each question.
  respond: fn(Asked) -> List<Step>,
  questions: Size = Size.max_items(),  // How many it reads before its ending.
  ending: List<Step> = [],
}

pub type Step = print(Text) | sleep(Duration) | crash

// `about` is the fields' values, with a space between them.
pub data Asked { helper: Text, id: Int, fields: Map<Text, Text>, about: Text }

// `fields` is JSON, and is sent just as it's written.
pub fn reply(id: Int, fields: Str) -> Text { "\{\"id\":{id},\"fields\":{fields}}\n" }

// In place of an answer's fields, this makes the process hang.
pub const hang = "hang"

// Replies at once. Each answer is what a question is about, or "*" for anything, and the reply's
// fields. The first that fits is given, and any other question is a miss.
pub fn answering(answers: List<(Text, Text)>) -> List<Role> {
  [Role { respond: listed_answer(_, answers) }]
}

fn listed_answer(asked: Asked, answers: [(Text, Text)]) -> List<Step> {
  fields = answers.first_where(((about, _)) => about == asked.about or about == "*")?.1 else "\{}"
  if fields == hang { [:sleep(1h)] } else { [:print(reply(asked.id, fields))] }
}

fn json_list(names: Str) -> Text { json.encode(names.words().map(name => Text(name))) }

fn Vendor.entry(self) -> Text {
  var entry = "\"name\":\"{@name}\",\"command\":[\"{@name}\"],\"cents\":{@cents},"
    + "\"requires\":{json_list(@requires)},\"supplies\":{json_list(@supplies)}"
  if @copies is some(count) { entry.add(",\"copies\":{count}") }
  if @says_ready is some(does) { entry.add(",\"says_ready\":{does}") }
  if @timeout_seconds is some(seconds) { entry.add(",\"timeout_seconds\":{seconds}") }
  if @max_line_bytes is some(size) { entry.add(",\"max_line_bytes\":{size}") }
  "\{{entry}}"
}

pub fn helpers_file(helpers: [Vendor], wanted: Str?) -> Text {
  opening = if wanted is some(fields) { "\"wanted\":{json_list(fields)}," } else { "" }
  "\{{opening}\"helpers\":[{helpers.map(vendor => vendor.entry()).join(",")}]}"
}

// The helpers' own records. Each question is checked as it arrives, in every scene.
pub shared port Vendors = Accounts { hire, start_copy, receive, bill, questions, copies_started }

pub type Accounts {
  hired: Map<Text, Vendor> = Map(),
  starts: Map<Text, Int> = Map(),
  asked: Set<Text> = Set(),
  ids: Set<Int> = Set(),
  cents: Int = 0,
}

pub fn Accounts.new() -> Accounts { Accounts {} }

// A vendor takes the place of any earlier one with its name.
pub fn Accounts.hire(edit self, vendor: Vendor) { @hired[vendor.name] = vendor }

pub fn Accounts.start_copy(edit self, name: Str) -> Role {
  roles = @hired[name].roles
  @starts.increment(name)
  roles[min(@starts[name], roles.size) - 1]
}

// A question has just the required fields, and neither it nor its id has come before.
pub fn Accounts.receive(edit self, asked: Asked) {
  vendor = @hired[asked.helper]
  expect asked.fields.keys() == vendor.requires.words().map(field => Text(field)).sorted()
  expect asked.fields.all((_, text) => not text.is_blank())
  expect @asked.add("{asked.helper} {asked.about}")
  expect asked.id >= 1 and @ids.add(asked.id)
  @cents += vendor.cents
}

// For the questions that were read, at the prices that the vendors had then.
pub fn Accounts.bill(self) -> Int { @cents }

// As in "firms acme.com", sorted.
pub fn Accounts.questions(self) -> List<Text> { @asked.keys().sorted() }

pub fn Accounts.copies_started(self) -> Int { @starts.values().sum() }

// This stands in for every helper's program.
pub fn play_helper(name: Str) -> u8 {
  play_role(name, Vendors.start_copy(name)) catch _ { return 1 }
  0
}

fn play_role(name: Str, role: Role) {
  var input = io.stdin()
  take_steps(role.opening)
  for _ in 0..role.questions {
    if not role.prompt.is_empty() { io.write_stdout(role.prompt) }
    question = json.parse(input.read_line() else return)
    fields = question.at("fields").decode<Map<Text, Text>>()
    asked = Asked {
      helper: name,
      id: question.at("id").int(),
      about: fields.values().join(" "),
      fields,
    }

    Vendors.receive(asked)
    take_steps(role.respond(asked))
  }

  take_steps(role.ending)
}

fn take_steps(steps: [Step]) {
  for step in steps {
    match step {
      :print(text) => io.write_stdout(text)
      :sleep(time) => _ = tasks.sleep(time)
      :crash => fail NoAnswer {}
    }
  }
}
