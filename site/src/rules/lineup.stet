// Changes to the list of gateways, and how a split's shares follow them.
import ./gateways { Gateway }
import ./methods { Method, by_method }
import ./shares { Share, Shares, all_fit, fits, refit, total_percent }

pub type GatewayChange = add(Gateway) | update(Size, Gateway) | remove(Size)

pub fn GatewayChange.applied_to(self, gateways: [Gateway]) -> List<Gateway> {
  var changed: List<Gateway> = gateways
  match self {
    :add(gateway) => changed.push(gateway)
    :update(at, gateway) => changed[at] = gateway
    :remove(at) => _ = changed.remove(at)
  }

  changed
}

// `gateways` are those from before the change.
pub fn GatewayChange.adapt(self, shares: Shares, gateways: [Gateway]) -> Shares {
  proved require all_fit(shares, gateways)
  claim all_fit(result, @applied_to(gateways))

  by_method(method => @adapt_one(shares.at(method), gateways, method))
}

// A new gateway starts with no share, unless it's the first to support the type.
fn GatewayChange.adapt_one(
  self,
  shares: [Share],
  gateways: [Gateway],
  method: Method,
) -> List<Share> {
  proved require fits(shares, gateways, method)
  claim fits(result, @applied_to(gateways), method)

  var aligned: List<Share> = shares
  match self {
    :add(_) => aligned.push(Share {})
    :update(_, _) => {}
    :remove(at) => _ = aligned.remove(at)
  }

  refit(aligned, @applied_to(gateways), method)
}
