// Decides when a run gives up on a server that keeps failing.

// A server that fails this many lookups before it's known is probably the wrong server.
const max_opening_failures = 3

// A known server is probably down once this many lookups in a row have met an outage.
const max_outages = 20

// What came of a lookup.
pub type Outcome =
  | answered  // The server gave a place, or said that it knows of nothing there.
  | refused   // The server refused, or its reply couldn't be read.
  | outage    // Every attempt failed in a way that may pass.

// A server is known once it has answered, or if it had a usable row as the run started.
type Standing =
  | unknown(failures: Size)  // Every lookup so far has failed, in either way.
  | known(outages: Size)     // This many of the latest lookups in a row have met an outage.

// `had_usable_row` and `outcomes` are the history that the claims judge `standing` by.
pub type Patience {
  standing: Standing,
  pub readonly had_usable_row: ProofOnly<Bool>,
  pub readonly outcomes: ProofOnly<List<Outcome>> = proof_only([]),
}
  claim match @standing {
    :unknown(failures) =>
      not @knows_server() and failures == @outcomes.size and failures <= max_opening_failures
    :known(outages) =>
      @knows_server() and ends_with_exactly(outages, @outcomes) and outages <= max_outages
  }

pub fn Patience.new(has_usable_row: Bool) -> Patience {
  claim result.had_usable_row == has_usable_row and result.outcomes.is_empty()

  standing: Standing = if has_usable_row { :known(0) } else { :unknown(0) }
  Patience { standing, had_usable_row: proof_only(has_usable_row) }
}

pub fn Patience.record(edit self, outcome: Outcome) {
  // Giving up is final, so there's never a lookup after it.
  proved require not @must_give_up()

  claim @outcomes == old @outcomes + [outcome] and @had_usable_row == old @had_usable_row

  @outcomes = proof_only(@outcomes + [outcome])
  @standing = match (@standing, outcome) {
    (:unknown(failures), :refused | :outage) => :unknown(failures + 1)
    (:known(outages), :outage) => :known(outages + 1)
    (_, :answered) | (:known(_), :refused) => :known(0)
  }
}

pub fn Patience.has_given_up(self) -> Bool {
  claim result == @must_give_up()

  match @standing {
    :unknown(failures) => failures == max_opening_failures
    :known(outages) => outages == max_outages
  }
}

// ## What the claims mean

// A known server's last twenty lookups met an outage, or another's first three failed.
pub spec fn Patience.must_give_up(self) -> Bool {
  if @knows_server() {
    @outcomes.size >= 20
      and every i in @outcomes.size - 20..@outcomes.size { @outcomes[i] is :outage }
  } else {
    @outcomes.size >= 3 and every i in 0..3 { @outcomes[i] is not :answered }
  }
}

pub spec fn Patience.knows_server(self) -> Bool {
  @had_usable_row or any outcome in @outcomes { outcome is :answered }
}

spec fn ends_with_exactly(outages: Int, outcomes: [Outcome]) -> Bool {
  start = outcomes.size - outages
  0 <= start <= outcomes.size
    and (every i in start..outcomes.size { outcomes[i] is :outage })
    and (start == 0 or outcomes[start - 1] is not :outage)
}
