// Rules that compare two calls. This file is only here for its proofs, and callers can't import it.

import ./refit { Container, Conversion, Item, Merge, Options, Plan }

// Giving a notice doesn't change whether there's a plan, or anything in it but the notice itself.
pub proof fn notice_changes_nothing_else(
  item: Item,
  containers: [Container],
  conversions: [Conversion],
  merges: [Merge],
  options: Options,
) {
  spec silent = Options { ..options, notice: none }
  claim if any_plan(item, containers, conversions, merges, options) returns noticed
      and any_plan(item, containers, conversions, merges, silent) returns plain {
    (noticed is none) == (plain is none)
      and if noticed is some(a) and plain is some(b) { identical(a.without_notice(), b) }
  }
}

// Returns a call's plan, or else the one that it offers.
fn any_plan(
  item: Item,
  containers: [Container],
  conversions: [Conversion],
  merges: [Merge],
  options: Options,
) -> Plan? {
  refit.plan(item, containers, conversions, merges, options) catch e {
    :too_much_work(unfinished) = e else return none
    unfinished.best
  }
}
