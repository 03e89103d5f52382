// What each helper was asked, what it cost and what came of it, over all of a folder's runs.
import printf
import ./config { Cents, Helper }
import ./leads { Lead }
import ./ledger { Ledger }

// `found` and `missed` count answers, by whether they have a field that this run lists.
data Account {
  asked: Size = 0,
  spent: Cents = 0,
  found: Size = 0,
  missed: Size = 0,
  cells: Size = 0,
}

// A line for each of these helpers, and then for each other name in the ledger.
pub fn lines(helpers: [Helper], leads: [Lead], book: Ledger) -> List<Text> {
  var accounts = accounts_of(helpers, book)
  for lead in leads {
    for _, value in lead.values {
      if value.source is :helper(name) { accounts[name].cells += 1 }
    }
  }

  removed = accounts.keys().filter(name => not helpers.any(helper => helper.name == name))
  helpers.map(helper => full_line(helper.name, accounts[helper.name]))
    + removed.sorted().map(name => short_line(name, accounts[name]))
}

fn accounts_of(helpers: [Helper], book: Ledger) -> Map<Text, Account> {
  var accounts = Map<Text, Account>()
  for helper in helpers { accounts[helper.name] = Account {} }
  for question, entry in book.entries {
    edit account = accounts.get_or_insert(question.helper, Account {})
    account.asked += 1
    account.spent += entry.cents
    if entry.settled is some(settled)
        and settled.outcome is :answered(answer)
        and helpers.first_where(one => one.name == question.helper) is some(helper) {
      if helper.finds_any_in(answer) { account.found += 1 } else { account.missed += 1 }
    }
  }

  accounts
}

fn full_line(name: Str, account: Account) -> Text {
  Account { asked, spent, found, missed, cells } = account
  "{printf.replace_control_chars(name)}: asked {asked}, found {found}, missed {missed}, "
    + "unanswered {asked - found - missed}, spent {spent}c, cells {cells}"
}

fn short_line(name: Str, account: Account) -> Text {
  "{printf.replace_control_chars(name)} (removed): asked {account.asked}, spent {account.spent}c"
}
