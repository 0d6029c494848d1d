// What a week's tips come to for each person.
import ../share/money { Money }
import ./sharing { Share }

pub data SharedTip { finder: Text, amount: Money, shares: List<Share> }

pub data Balance { found: Money = 0.00, earned: Money = 0.00 }

// A finder keeps the cash, so this is what they're still to receive. Below zero, they hand it in.
pub fn Balance.due(self) -> Money { @earned - @found }

// Returns the balance of everyone who found one of these tips or shares in one, by their id.
pub fn tally(tips: [SharedTip]) -> Map<Text, Balance> {
  claim every person: Text {
    found_in(result, person) == tips.sum(tip => found_by(person, tip))
  }

  claim every person: Text {
    earned_in(result, person) == tips.sum(tip => earned_by(person, tip))
  }

  // What's handed in is exactly what's received.
  claim if tips.all(tip => left_over(tip) == 0) { total_due(result) == 0 }

  var balances = Map<Text, Balance>()
  for tip in tips {
    balances.get_or_insert(tip.finder, Balance {}).found += tip.amount
    for share in tip.shares {
      balances.get_or_insert(share.cleaner, Balance {}).earned += share.amount
    }
  }

  balances
}

// ## What the claims mean, in cents

spec fn found_in(balances: Map<Text, Balance>, person: Text) -> Int {
  if balances.get(person) is some(balance) { balance.found.units } else { 0 }
}

spec fn earned_in(balances: Map<Text, Balance>, person: Text) -> Int {
  if balances.get(person) is some(balance) { balance.earned.units } else { 0 }
}

spec fn found_by(person: Text, tip: SharedTip) -> Int {
  if tip.finder == person { tip.amount.units } else { 0 }
}

spec fn earned_by(person: Text, tip: SharedTip) -> Int {
  tip.shares.sum(share => if share.cleaner == person { share.amount.units } else { 0 })
}

spec fn left_over(tip: SharedTip) -> Int {
  tip.amount.units - tip.shares.sum(share => share.amount.units)
}

spec fn total_due(balances: Map<Text, Balance>) -> Int {
  balances.values().sum(balance => balance.earned.units - balance.found.units)
}

test "a finder hands in what isn't their own share" {
  share = Share { cleaner: "ana", points: 1, amount: 4.00 }
  balances = tally([
    SharedTip {
      finder: "bo",
      amount: 12.00,
      shares: [share, Share { cleaner: "bo", points: 2, amount: 8.00 }],
    },
    SharedTip { finder: "sam", amount: 4.00, shares: [share] },
  ])

  expect balances.map((person, balance) => Text("{person} {balance.due()}"))
    == ["bo -4.00", "ana 8.00", "sam -4.00"]
  expect tally([]).size == 0
}
