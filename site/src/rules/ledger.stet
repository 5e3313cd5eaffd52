// Who owes a favor to whom.
import ./heads { Head }
import ./things { Thing }

// The creditor gave way so that the debtor could have this thing. One record is both the debt and
// the credit, so neither can be written without the other. An inherited favor has the name of the
// ancestor in whose week it was earned.
pub data Favor { debtor: Head, creditor: Head, thing: Thing, ancestor: Text? = none }
  where debtor != creditor

// What it's for, such as "the drum", or "the drum in Gerald's week" if it was inherited.
pub fn Favor.reason(self) -> Text {
  if @ancestor is some(name) { "{@thing.noun()} in {name}'s week" } else { @thing.noun() }
}

pub fn Favor.in_words(self) -> Text { "{@debtor.title} owes {@creditor.title} for {@reason()}." }

// The oldest favor comes first.
pub type Ledger { pub readonly favors: List<Favor> }

pub fn Ledger.new() -> Ledger { Ledger { favors: [] } }

pub fn Ledger.debt(self, debtor: Head, creditor: Head) -> Int {
  @favors.count(favor => favor.debtor == debtor and favor.creditor == creditor)
}

pub fn Ledger.oldest(self, debtor: Head, creditor: Head) -> Favor? {
  claim (result is none) == (@debt(debtor, creditor) == 0)

  @favors.first_where(favor => favor.debtor == debtor and favor.creditor == creditor)
}

pub fn Ledger.owed_by(self, head: Head) -> Int { @favors.count(favor => favor.debtor == head) }
pub fn Ledger.due_to(self, head: Head) -> Int { @favors.count(favor => favor.creditor == head) }

pub proof fn favors_balance(ledger: Ledger) {
  claim ledger.owed_by(:lion) + ledger.owed_by(:goat) + ledger.owed_by(:snake) == ledger.favors.size
  claim ledger.due_to(:lion) + ledger.due_to(:goat) + ledger.due_to(:snake) == ledger.favors.size

  // Each head's totals are the sums of the debts between it and the heads.
  claim every head: Head {
    ledger.owed_by(head)
        == ledger.debt(head, :lion) + ledger.debt(head, :goat) + ledger.debt(head, :snake)
      and ledger.due_to(head)
        == ledger.debt(:lion, head) + ledger.debt(:goat, head) + ledger.debt(:snake, head)
  }
}

pub fn Ledger.grant(edit self, favor: Favor) {
  claim @favors == old @favors + [favor]

  @favors.push(favor)
}

pub fn Ledger.passed_down(self, parent: Str) -> Ledger {
  Ledger { favors: @favors.map(favor => Favor { ..favor, ancestor: favor.ancestor else parent }) }
}

// Whether this is `before` without the oldest favor that the debtor owed to the creditor.
pub spec fn Ledger.lacks_oldest(self, before: Ledger, debtor: Head, creditor: Head) -> Bool {
  any i, favor in before.favors {
    favor.debtor == debtor
      and favor.creditor == creditor
      and (every older in before.favors[..i] {
        older.debtor != debtor or older.creditor != creditor
      })
      and @favors == before.favors[..i] + before.favors[i + 1..]
  }
}

// Strikes out the oldest favor between the two.
pub fn Ledger.settle(edit self, debtor: Head, creditor: Head) {
  proved require @debt(debtor, creditor) > 0
  claim @lacks_oldest(old self, debtor, creditor)
  claim every a: Head {
    every b: Head {
      @debt(a, b) == old @debt(a, b) - (if a == debtor and b == creditor { 1 } else { 0 })
    }
  }

  oldest = @favors.find_where(favor => favor.debtor == debtor and favor.creditor == creditor)
    else panic("there's no such favor")
  _ = @favors.remove(oldest)
}
