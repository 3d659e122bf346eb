// Lemmas about what a pass says of each peak.
part of shares

// A peak is never more than the area that its limit applies to.
pub proof fn peak_is_limited(ledger: Ledger, i: Int, loosest: Percent) {
  spec names = ledger.limits.named.size

  require ledger.passes() and 0 <= i < ledger.roles.size == ledger.areas.size
  require ledger.roles[i] is :unnamed or (ledger.roles[i] is :named(name) and name < names)
  require ledger.limits.unnamed <= loosest
  require every limit in ledger.limits.named { limit.most <= loosest }

  claim 0 <= ledger.areas[i] * 100_000 <= loosest.units * ledger.whole()

  spec limit = if ledger.roles[i] is :named(name) { name } else { names }
  prove ledger.verdict(limit) is :within_limit
  prove 0 <= ledger.area(i) <= ledger.area_for(limit)
}

// With no threshold, the total has every impurity.
pub proof fn total_is_limited(ledger: Ledger) {
  spec count = ledger.roles.size
  spec impure = range_list(0, count).sum(i => if ledger.roles.get(i) is some(:named(_) | :unnamed) {
    ledger.areas.get(i) else 0
  } else {
    0
  })

  require ledger.passes() and ledger.limits.threshold == 0

  claim impure * 100_000 <= ledger.limits.total.units * ledger.whole()

  prove ledger.verdict(ledger.limit_count() - 1) is :within_limit
  prove every i in 0..count {
    if ledger.role(i) is :named(name) { ledger.area(i) <= ledger.named_up_to(name, count) }
  }
}

// Even with no area, and so no verdict, no peak is above its limit unless a limit fails.
pub proof fn each_peak_is_limited(ledger: Ledger) {
  spec count = ledger.roles.size

  require ledger.roles.has(:main) and count == ledger.areas.size
  require every area in ledger.areas { area >= 0 }
  require every role in ledger.roles {
    if role is :named(name) { name < ledger.limits.named.size }
  }

  require ledger.fails_none()

  claim ledger.limits_each_peak()

  prove ledger.verdict(ledger.limits.named.size) is not :outside_limit
}

pub spec fn Ledger.fails_none(self) -> Bool {
  every limit in 0..@limit_count() { @verdict(limit) is not :outside_limit }
}
