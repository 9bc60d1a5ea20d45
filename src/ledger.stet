// Counts the slots. Every slot is either free or kept by exactly one account, and only this module
// can move one.

// The number of a branch. Later branches have higher numbers.
pub type Id = Int

pub type Count = Int where 1 <= it <= 1 << 56

// `size` slots were granted, and the ones that aren't `kept` are on loan to descendants.
pub data Account { size: Count, kept: Size } where kept <= size

pub fn Account.lent(self) -> Size { @size - @kept }

pub type Ledger {
  pub readonly capacity: Count,
  pub readonly free: Size,
  pub readonly accounts: Map<Id, Account> = Map(),
}
  // No slot is ever made up or lost.
  claim @free + @accounts.values().sum(account => account.kept) == @capacity

pub proof fn never_overdrawn(ledger: Ledger) {
  claim ledger.accounts.values().sum(account => account.kept) <= ledger.capacity
}

pub fn Ledger.new(capacity: Count) -> Ledger {
  claim result.capacity == capacity and result.free == capacity

  Ledger { capacity, free: capacity }
}

// The slots that `id` has and hasn't lent. A branch with no account has none.
pub fn Ledger.kept(self, id: Id) -> Size {
  if @accounts.get(id) is some(account) { account.kept } else { 0 }
}

// The slots that `id` was granted, if it has an account.
pub spec fn Ledger.granted(self, id: Id) -> Count? { @accounts.get(id)?.size }

pub spec fn has_no_repeats(ids: [Id]) -> Bool {
  every j in 0..ids.size {
    every i in 0..j { ids[i] != ids[j] }
  }
}

// Opens an account with all of its `size` slots, or changes nothing and returns false. It borrows
// from `lenders` in order, and takes only the rest from the free slots.
pub fn Ledger.grant(edit self, id: Id, size: Count, lenders: [Id]) -> Bool {
  require not @accounts.has(id)
  claim @capacity == old @capacity
  claim never panics
  claim if size <= old @free { result }
  claim if has_no_repeats(lenders) {
    shortfall = max(size - lenders.sum(lender => (old self).kept(lender)), 0)
    result == (shortfall <= old @free) and (not result or @free == old @free - shortfall)
  }

  claim if result { @accounts.get(id) == Account { size, kept: size } }
  claim if not result { identical(self, old self) }

  claim every other: Id { other == id or @granted(other) == (old self).granted(other) }

  // Nobody but a lender gives up a slot.
  claim every other: Id {
    other == id or lenders.has(other) or @accounts.get(other) == (old @accounts).get(other)
  }

  claim @free <= old @free
  claim every other: Id { other == id or @kept(other) <= (old self).kept(other) }

  var accounts = copy @accounts, missing: Size = size
  for at, lender in lenders {
    invariant if has_no_repeats(lenders) {
      missing == max(size - lenders[..at].sum(each => @kept(each)), 0)
    }

    invariant missing <= size and not accounts.has(id)
    invariant @free + (size - missing) + accounts.values().sum(account => account.kept) == @capacity
    invariant every other: Id { accounts.get(other)?.size == @accounts.get(other)?.size }
    invariant every other, account in accounts { account.kept <= @kept(other) }
    invariant every other: Id {
      lenders[..at].has(other) or accounts.get(other) == @accounts.get(other)
    }

    edit account = accounts.get(lender) else continue
    loan = min(missing, account.kept)
    account.kept -= loan
    missing -= loan
  }

  if missing > @free { return false }
  accounts[id] = Account { size, kept: size }
  self = Ledger { capacity: @capacity, free: @free - missing, accounts }
  true
}

// Whether slots that `id` gave up went only to its ancestors, and none went past one that's still
// owed some.
pub spec fn repays_in_order(before: Ledger, after: Ledger, id: Id, ancestors: [Id]) -> Bool {
  (every other: Id {
    other == id or ancestors.has(other) or after.accounts.get(other) == before.accounts.get(other)
  })
    and every at, ancestor in ancestors {
      if after.accounts.get(ancestor) is some(account) and account.kept < account.size {
        after.free == before.free and every other: Id {
          other == id or ancestors[..at + 1].has(other) or after.kept(other) == before.kept(other)
        }
      }
    }
}

// Takes `count` slots from `id`. They repay what its `ancestors` have lent, in order, and the rest
// become free.
pub fn Ledger.give_up(edit self, id: Id, count: Size, ancestors: [Id]) {
  require @accounts.has(id) and count <= @kept(id)
  proved require not ancestors.has(id)
  claim never panics
  claim @capacity == old @capacity
  claim @kept(id) == (old self).kept(id) - count
  claim every other: Id { @granted(other) == (old self).granted(other) }
  claim every other: Id { other == id or @kept(other) >= (old self).kept(other) }
  claim repays_in_order(old self, self, id, ancestors)

  @accounts[id].kept -= count
  var left = count
  for at, ancestor in ancestors {
    invariant @free == old @free
    invariant every other: Id {
      other == id
        or ancestors[..at].has(other)
        or @accounts.get(other) == (old @accounts).get(other)
    }

    invariant every i in 0..at {
      if @accounts.get(ancestors[i]) is some(account) and account.kept < account.size {
        left == 0 and every other: Id {
          other == id
            or ancestors[..i + 1].has(other)
            or @accounts.get(other) == (old @accounts).get(other)
        }
      }
    }

    invariant @free + left + @accounts.values().sum(account => account.kept) == @capacity
    invariant @accounts.has(id) and @accounts[id].kept == (old self).kept(id) - count
    invariant every other, before in old @accounts {
      other == id or (@accounts.has(other) and @accounts[other].kept >= before.kept)
    }

    invariant every other: Id {
      @accounts.get(other)?.size == (old @accounts).get(other)?.size
    }

    edit account = @accounts.get(ancestor) else continue
    repaid = min(left, account.lent())
    account.kept += repaid
    left -= repaid
  }

  @free += left
}

// Gives `id` one slot in place of one that it has lent, from `lender` or else from the free slots.
pub fn Ledger.refill(edit self, id: Id, lender: Id?) {
  require @accounts.has(id) and @accounts[id].lent() > 0
  require if lender is some(other) { other != id and @kept(other) > 0 } else { @free > 0 }
  claim never panics
  claim @capacity == old @capacity and @free == old @free - if lender is none { 1 } else { 0 }
  claim every other: Id { @granted(other) == (old self).granted(other) }
  claim every other: Id {
    @kept(other)
      == (old self).kept(other) + if other == id { 1 } else if lender == other { -1 } else { 0 }
  }

  if lender is some(other) { @accounts[other].kept -= 1 } else { @free -= 1 }
  @accounts[id].kept += 1
}

// Closes an account. The slots that it had lent stay with the descendants who have them.
pub fn Ledger.close(edit self, id: Id, ancestors: [Id]) {
  require @accounts.has(id)
  proved require not ancestors.has(id)
  claim @capacity == old @capacity
  claim not @accounts.has(id)
  claim every other: Id { other == id or @granted(other) == (old self).granted(other) }
  claim every other: Id { other == id or @kept(other) >= (old self).kept(other) }
  claim repays_in_order(old self, self, id, ancestors)

  @give_up(id, @kept(id), ancestors)
  _ = @accounts.swap_remove(id)
}

// Opens an account as it was before a restart, or returns false if that would overdraw the slots.
pub fn Ledger.reopen(edit self, id: Id, account: Account) -> Bool {
  claim result == (not (old @accounts).has(id) and account.kept <= old @free)
  claim if result { @accounts.get(id) == account } else { identical(self, old self) }
  claim every other: Id {
    other == id or @accounts.get(other) == (old @accounts).get(other)
  }

  if @accounts.has(id) or account.kept > @free { return false }
  @accounts[id] = account
  @free -= account.kept
  true
}

pub fn Ledger.held(self) -> Size { @capacity - @free }

// Changes how many slots exist, or returns false if more than that are held.
pub fn Ledger.resize(edit self, capacity: Count) -> Bool {
  claim result == (old @capacity - old @free <= capacity)
  claim @capacity == if result { capacity } else { old @capacity }
  claim identical(@accounts, old @accounts)

  held = @held()
  if held > capacity { return false }
  self = Ledger { capacity, free: capacity - held, accounts: @accounts }
  true
}
