// Changes to the list of gateways, and how shares and incidents follow them.
import ./faults { no_fault }
import ./gateways { Gateway, without_last_resort }
import ./incidents { Incident }
import ./methods { Method, by_method }
import ./shares { Share, Shares, all_fit, fits, refit, total_percent }

pub type GatewayChange = add(Gateway) | update(Size, Gateway) | remove(Size)

fn GatewayChange.names_last_resort(self) -> Bool {
  match self {
    :add(gateway) | :update(_, gateway) => gateway.is_last_resort
    :remove(_) => false
  }
}

// A gateway that's saved as the last resort takes that from any other.
pub fn GatewayChange.applied_to(self, gateways: [Gateway]) -> List<Gateway> {
  claim match self {
    :add(gateway) => result == gateways.map(it => after_saving(it, gateway)) + [gateway]
    :update(at, gateway) =>
      result == gateways.map(it => after_saving(it, gateway)).with_item_at(at, gateway)
    :remove(at) => result == gateways.without(at)
  }

  var changed: List<Gateway> = if @names_last_resort() {
    without_last_resort(gateways)
  } else {
    gateways
  }

  match self {
    :add(gateway) => changed.push(gateway)
    :update(at, gateway) => changed[at] = gateway
    :remove(at) => _ = changed.remove(at)
  }

  changed
}

// Saving one gateway changes nothing about another, except that it may take its tick.
spec fn after_saving(other: Gateway, saved: Gateway) -> Gateway {
  Gateway { ..other, is_last_resort: other.is_last_resort and not saved.is_last_resort }
}

// A share above 0% is left with no gateway, or with one that doesn't support its type.
pub spec fn GatewayChange.takes_from(self, shares: Shares) -> Bool {
  any method: Method {
    any i, share in shares.at(method) { share.percent > 0 and @drops(i, method) }
  }
}

spec fn GatewayChange.drops(self, position: Int, method: Method) -> Bool {
  match self {
    :remove(at) => position == at
    :update(at, gateway) => position == at and not gateway.supports(method)
    :add(_) => false
  }
}

// It changes no more than a gateway's name, its capacity and whether it's the last resort.
pub spec fn GatewayChange.keeps_terms(self, gateways: [Gateway]) -> Bool {
  self is :update(at, gateway) and at < gateways.size and gateway.terms == gateways[at].terms
}

// A gateway that stays, and still supports the type, keeps its lock and loses none of its share.
pub spec fn GatewayChange.carries_over(
  self,
  after: [Share],
  before: [Share],
  method: Method,
) -> Bool {
  every i, share in before {
    match self {
      :remove(at) => i == at or holds_at_least(after[if i < at { i } else { i - 1 }], share)
      :update(at, gateway) =>
        (i == at and not gateway.supports(method)) or holds_at_least(after[i], share)
      :add(_) => holds_at_least(after[i], share)
    }
  }
}

spec fn holds_at_least(after: Share, before: Share) -> Bool {
  after.is_locked == before.is_locked and after.percent >= before.percent
}

// `gateways` are those from before the change.
pub fn GatewayChange.adapt(self, shares: Shares, gateways: [Gateway]) -> Shares {
  proved require all_fit(shares, gateways)
  claim all_fit(result, @applied_to(gateways))
  claim every method: Method { @carries_over(result.at(method), shares.at(method), method) }

  claim if @keeps_terms(gateways) { result == shares }

  by_method(method => @adapt_one(shares.at(method), gateways, method))
}

pub fn GatewayChange.lowers_a_share(self, shares: Shares, gateways: [Gateway]) -> Bool {
  proved require all_fit(shares, gateways)
  claim result == @takes_from(shares)

  Method.all.any(method => @lowers_one(shares.at(method), gateways, method))
}

fn GatewayChange.lowers_one(self, shares: [Share], gateways: [Gateway], method: Method) -> Bool {
  proved require fits(shares, gateways, method)
  claim result == any i, share in shares { share.percent > 0 and @drops(i, method) }

  after = @lined_up(shares, gateways, method)
  any i, share in shares { after[i].percent < share.percent }
}

pub fn GatewayChange.raises_a_lock(self, shares: Shares, gateways: [Gateway]) -> Bool {
  proved require all_fit(shares, gateways)

  Method.all.any(method => {
    after = @lined_up(shares.at(method), gateways, method)
    any i, share in shares.at(method) { share.is_locked and after[i].percent > share.percent }
  })
}

// The shares after the change, at the positions that their gateways had before it.
fn GatewayChange.lined_up(
  self,
  shares: [Share],
  gateways: [Gateway],
  method: Method,
) -> List<Share> {
  proved require fits(shares, gateways, method)
  claim result.size >= shares.size and every i, share in shares {
    if @drops(i, method) { result[i].percent == 0 } else { result[i].percent >= share.percent }
  }

  var after = @adapt_one(shares, gateways, method)
  if self is :remove(at) { after.insert(at, Share {}) }
  after
}

// A new gateway starts with no share, unless it's the first to support the type.
fn GatewayChange.adapt_one(
  self,
  shares: [Share],
  gateways: [Gateway],
  method: Method,
) -> List<Share> {
  proved require fits(shares, gateways, method)
  claim fits(result, @applied_to(gateways), method)
  claim @carries_over(result, shares, method)
  claim if @keeps_terms(gateways) { result == shares }

  var aligned: List<Share> = shares
  match self {
    :add(_) => aligned.push(Share {})
    :update(_, _) => {}
    :remove(at) => _ = aligned.remove(at)
  }

  refit(aligned, @applied_to(gateways), method)
}

// The gateway that's removed has a fault, or a type that's dropped is out there.
pub fn GatewayChange.cuts(self, incident: Incident) -> Bool {
  any i, fault in incident.faults {
    match self {
      :add(_) => false
      :update(at, gateway) => i == at
        and Method.all.any(method => fault.types_out().at(method) and not gateway.supports(method))
      :remove(at) => i == at and fault != no_fault
    }
  }
}

// What's left of an incident after the change, which may be nothing. `gateways` are those from
// before it.
pub fn GatewayChange.rest_of(self, incident: Incident, gateways: [Gateway]) -> Incident {
  proved require incident.lines_up_with(gateways)
  claim result.lines_up_with(@applied_to(gateways))
  claim result.name == incident.name and result.must_survive == incident.must_survive

  // Each fault stays with its own gateway, and none is lost unless the change cuts it.
  claim every i, fault in incident.faults {
    match self {
      :add(_) => result.faults[i] == fault and result.faults[gateways.size] == no_fault
      :update(at, _) => (i == at and @cuts(incident)) or result.faults[i] == fault
      :remove(at) => i == at or result.faults[if i < at { i } else { i - 1 }] == fault
    }
  }

  claim if self is :update(at, gateway) {
    result.faults[at] == incident.faults[at].limited_to(gateway)
  }

  claim @cuts(incident) or result.affects_something() == incident.affects_something()

  var rest = incident
  match self {
    :add(_) => rest.faults.push(no_fault)
    :update(at, gateway) => rest.faults[at] = incident.faults[at].limited_to(gateway)
    :remove(at) => _ = rest.faults.remove(at)
  }

  rest
}
