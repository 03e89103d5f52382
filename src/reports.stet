// What each helper was asked, what it cost and what came of it, over all of a folder's runs.
import printf
import ./config { Cents, Helper }
import ./leads { Lead, Question }
import ./ledger { Entry, Ledger }

// `found` and `missed` count answers, by whether they have a field that this run lists.
data Account {
  asked: Size = 0,
  spent: Cents = 0,
  found: Size = 0,
  missed: Size = 0,
  cells: Size = 0,
}

// A line for each of these helpers, and then for each other name in the ledger.
pub fn lines(helpers: [Helper], leads: [Lead], book: Ledger) -> List<Text> {
  accounts_of(helpers, leads, book).map((name, account) => {
    is_listed = helpers.any(helper => helper.name == name)
    if is_listed { full_line(name, account) } else { short_line(name, account) }
  })
}

// They're in the report's order.
fn accounts_of(helpers: [Helper], leads: [Lead], book: Ledger) -> Map<Text, Account> {
  // The accounts add up to the summary's figures.
  claim result.values().sum(account => account.spent) == book.spent
  claim result.values().sum(account => account.asked) == book.entries.size

  claim are_bills_for(result, book.entries.entry_list())

  var accounts = Map<Text, Account>()
  for name in names_of(helpers, book) {
    invariant every _, account in accounts { account.asked == 0 and account.spent == 0 }

    accounts[name] = Account {}
  }

  spec paid = book.entries.entry_list()
  for at in 0..book.entries.size {
    invariant are_bills_for(accounts, paid[..at])

    question = book.entries.key_at(at)
    entry = book.entries.value_at(at)
    edit account = accounts[question.helper]
    account.asked += 1
    account.spent += entry.cents
    if entry.settled is some(settled)
        and settled.outcome is :matched(answer)
        and helpers.first_where(one => one.name == question.helper) is some(helper) {
      if helper.finds_any_in(answer) { account.found += 1 } else { account.missed += 1 }
    }
  }

  for lead in leads {
    invariant are_bills_for(accounts, paid)

    for _, value in lead.values {
      invariant are_bills_for(accounts, paid)

      if value.source is :helper(name) { accounts[name].cells += 1 }
    }
  }

  accounts
}

// Each account has just the questions under its name, at the prices that were charged, and together
// they have them all.
spec fn are_bills_for(accounts: Map<Text, Account>, paid: [MapEntry<Question, Entry>]) -> Bool {
  accounts.values().sum(account => account.asked) == paid.size
    and accounts.values().sum(account => account.spent) == paid.sum(one => one.value.cents)
    and every name, account in accounts {
      account.asked == paid.count(one => one.key.helper == name)
        and account.spent
          == paid.sum(one => if one.key.helper == name { one.value.cents } else { 0 })
    }
}

fn names_of(helpers: [Helper], book: Ledger) -> List<Text> {
  listed = helpers.map(helper => Text(helper.name))
  var removed = Set<Text>()
  for question, _ in book.entries {
    if not listed.has(question.helper) { removed.add(question.helper) }
  }

  listed + removed.keys().sorted()
}

fn full_line(name: Str, account: Account) -> Text {
  Account { asked, spent, found, missed, cells } = account
  "{printf.replace_control_chars(name)}: asked {asked}, found {found}, missed {missed}, "
    + "unanswered {asked - found - missed}, spent {spent}c, cells {cells}"
}

fn short_line(name: Str, account: Account) -> Text {
  "{printf.replace_control_chars(name)} (removed): asked {account.asked}, spent {account.spent}c"
}
