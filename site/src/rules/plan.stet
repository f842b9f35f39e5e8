// A plan is all that the page saves: the traffic, the gateways, the splits and the incidents.
import json { Json }
import ./gateways { Gateway, at_most_one_last_resort }
import ./incidents { Incident, stay_distinct }
import ./names { Name, are_distinct }
import ./shares { Shares, all_fit }
import ./traffic { Traffic }
import ./lineup { GatewayChange }

// Every scenario of every split is worked out as someone types, and these limits keep that quick.
pub const max_gateways = 10
pub const max_splits = 12
pub const max_incidents = 6

// Changes are made to a split's draft, so that they can be compared with what's saved.
pub data Split { key name: Name, saved: Shares, draft: Shares }

pub fn Split.is_edited(self) -> Bool { @draft != @saved }

pub fn Split.fits(self, gateways: [Gateway]) -> Bool {
  all_fit(@saved, gateways) and all_fit(@draft, gateways)
}

pub type Plan {
  pub traffic: Traffic,
  pub readonly gateways: List<Gateway>,
  pub readonly splits: List<Split>,
  pub readonly incidents: List<Incident> = [],
}
  claim 1 <= @gateways.size <= max_gateways and 1 <= @splits.size <= max_splits
  claim every split in @splits { split.fits(@gateways) }
  claim are_distinct(@gateways, it => it.name) and are_distinct(@splits, it => it.name)
  claim @incidents.size <= max_incidents and are_distinct(@incidents, it => it.name)
  claim every incident in @incidents { incident.fits(@gateways) }
  claim at_most_one_last_resort(@gateways)

pub Plan is Json

pub fn Plan.of(traffic: Traffic, gateways: [Gateway], splits: [Split]) -> Plan? {
  if not (1 <= gateways.size <= max_gateways and 1 <= splits.size <= max_splits) { return none }
  if not splits.all(split => split.fits(gateways)) { return none }
  if not at_most_one_last_resort(gateways) { return none }
  if not (are_distinct(gateways, it => it.name) and are_distinct(splits, it => it.name)) {
    return none
  }

  Plan { traffic, gateways, splits }
}

pub fn Plan.gateway_names(self) -> List<Text> { @gateways.map(gateway => Text(gateway.name)) }

pub fn Plan.split_names(self) -> List<Text> { @splits.map(split => Text(split.name)) }

pub fn Plan.incident_names(self) -> List<Text> { @incidents.map(incident => Text(incident.name)) }

pub fn Plan.counted_incidents(self) -> List<Incident> {
  @incidents.filter(incident => incident.must_survive)
}

pub fn Plan.find_split(self, name: Str) -> Size? { @splits.find_where(split => split.name == name) }

pub fn Plan.find_gateway(self, name: Str) -> Size? {
  @gateways.find_where(gateway => gateway.name == name)
}

pub fn Plan.find_incident(self, name: Str) -> Size? {
  @incidents.find_where(incident => incident.name == name)
}

// The plan is as it was before, except that it has this split at this position.
pub spec fn Plan.replaces_split(self, before: Plan, at: Size, split: Split) -> Bool {
  @differs_only_in_splits(before) and @splits == before.splits.with_item_at(at, split)
}

pub spec fn Plan.differs_only_in_splits(self, before: Plan) -> Bool {
  @traffic == before.traffic and @gateways == before.gateways and @incidents == before.incidents
}

pub fn Plan.set_draft(edit self, at: Size, shares: Shares) {
  require at < @splits.size and all_fit(shares, @gateways)
  claim @replaces_split(old self, at, Split { ..(old @splits)[at], draft: shares })

  @splits[at].draft = shares
}

pub fn Plan.save_draft(edit self, at: Size) {
  spec split = (old @splits)[at]
  claim @replaces_split(old self, at, Split { ..split, saved: split.draft })

  @splits[at].saved = @splits[at].draft
}

pub fn Plan.discard_draft(edit self, at: Size) {
  spec split = (old @splits)[at]
  claim @replaces_split(old self, at, Split { ..split, draft: split.saved })

  @splits[at].draft = @splits[at].saved
}

// The draft becomes a new split, and the split that it came from goes back to what was saved.
pub fn Plan.save_draft_as(edit self, at: Size, name: Name) {
  require at < @splits.size < max_splits and @splits.all(split => split.name != name)
  spec source = (old @splits)[at]
  claim @differs_only_in_splits(old self)
  claim @splits
    == (old @splits).with_item_at(at, Split { ..source, draft: source.saved })
      + [Split { name, saved: source.draft, draft: source.draft }]

  @splits.push(Split { name, saved: @splits[at].draft, draft: @splits[at].draft })
  @discard_draft(at)
}

pub fn Plan.rename_split(edit self, at: Size, name: Name) {
  require every i, split in @splits { i == at or split.name != name }
  claim @replaces_split(old self, at, Split { ..(old @splits)[at], name })

  @splits[at].name = name
}

pub fn Plan.remove_split(edit self, at: Size) {
  require @splits.size > 1
  claim @differs_only_in_splits(old self) and @splits == (old @splits).without(at)

  _ = @splits.remove(at)
}

// An incident never changes a gateway's terms or a split's shares.
pub spec fn Plan.differs_only_in_incidents(self, before: Plan) -> Bool {
  @traffic == before.traffic and @gateways == before.gateways and @splits == before.splits
}

pub fn Plan.add_incident(edit self, incident: Incident) {
  require @incidents.size < max_incidents and incident.fits(@gateways)
  require @incidents.all(other => other.name != incident.name)
  claim @differs_only_in_incidents(old self) and @incidents == old @incidents + [incident]

  @incidents.push(incident)
}

pub fn Plan.set_incident(edit self, at: Size, incident: Incident) {
  require incident.fits(@gateways)
  require every i, other in @incidents { i == at or other.name != incident.name }
  claim @differs_only_in_incidents(old self)
  claim @incidents == (old @incidents).with_item_at(at, incident)

  @incidents[at] = incident
}

pub fn Plan.remove_incident(edit self, at: Size) {
  claim @differs_only_in_incidents(old self) and @incidents == (old @incidents).without(at)

  _ = @incidents.remove(at)
}

pub fn Plan.can_have(self, change: GatewayChange) -> Bool {
  changed = change.applied_to(@gateways)
  1 <= changed.size <= max_gateways and are_distinct(changed, it => it.name)
}

// The splits that the change would take a share from, saved or unsaved.
pub fn Plan.losing_a_share(self, change: GatewayChange) -> List<Split> {
  claim result
    == @splits.filter(split => change.takes_from(split.saved) or change.takes_from(split.draft))

  @splits.filter(
    split => change.lowers_a_share(split.saved, @gateways)
      or change.lowers_a_share(split.draft, @gateways)
  )
}

pub fn Plan.raising_a_lock(self, change: GatewayChange) -> List<Split> {
  @splits.filter(
    split => change.raises_a_lock(split.saved, @gateways)
      or change.raises_a_lock(split.draft, @gateways)
  )
}

pub fn Plan.change_gateways(edit self, change: GatewayChange) {
  require @can_have(change)
  claim @traffic == old @traffic and @gateways == change.applied_to(old @gateways)
  claim @splits.size == old @splits.size and every i, split in old @splits {
    @splits[i].name == split.name
      and @splits[i].saved == change.adapt(split.saved, old @gateways)
      and @splits[i].draft == change.adapt(split.draft, old @gateways)
  }

  // Ticking or unticking the last resort changes no shares.
  claim if change.keeps_terms(old @gateways) { @splits == old @splits }

  // An incident goes just if it's left affecting nothing.
  claim @incidents == (old @incidents)
    .map(it => change.rest_of(it, old @gateways))
    .filter(it => it.affects_something())

  before = copy @gateways
  rests = @incidents.map(it => change.rest_of(it, before))
  proof stay_distinct(rests)
  @incidents = rests.filter(it => it.affects_something())
  @splits = @splits.map(split => Split {
    name: split.name,
    saved: change.adapt(split.saved, before),
    draft: change.adapt(split.draft, before),
  })

  @gateways = change.applied_to(before)
}
