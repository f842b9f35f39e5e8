// The three payment types, and values that are kept for each of them.
import json { Json }

pub table Method | label: Str {
  card           | "Card"
  bank           | "Bank"
  wallet         | "Wallet"
}

pub data ByMethod<T> { card: T, bank: T, wallet: T }
pub ByMethod<T: Json> is Json

pub fn by_method<T: Owned>(make: fn(Method) -> T) -> ByMethod<T> {
  ByMethod { card: make(:card), bank: make(:bank), wallet: make(:wallet) }
}

pub fn ByMethod.at(self, method: Method) -> edit T {
  match method {
    :card => @card
    :bank => @bank
    :wallet => @wallet
  }
}

// A number of payments of each type.
pub type Counts = ByMethod<Int>

pub const no_payments: Counts = ByMethod { card: 0, bank: 0, wallet: 0 }

pub fn total(counts: Counts) -> Int { counts.card + counts.bank + counts.wallet }

pub fn plus(a: Counts, b: Counts) -> Counts { by_method(method => a.at(method) + b.at(method)) }

pub fn minus(a: Counts, b: Counts) -> Counts { by_method(method => a.at(method) - b.at(method)) }

pub fn none_negative(counts: Counts) -> Bool {
  counts.card >= 0 and counts.bank >= 0 and counts.wallet >= 0
}

// Some of the payment types.
pub type Methods = ByMethod<Bool>

pub const no_methods: Methods = ByMethod { card: false, bank: false, wallet: false }

pub fn leaving_out(counts: Counts, left_out: Methods) -> Counts {
  claim every method: Method {
    result.at(method) == if left_out.at(method) { 0 } else { counts.at(method) }
  }

  Counts {
    card: if left_out.card { 0 } else { counts.card },
    bank: if left_out.bank { 0 } else { counts.bank },
    wallet: if left_out.wallet { 0 } else { counts.wallet },
  }
}
