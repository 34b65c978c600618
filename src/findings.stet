// What legal review decided. A finding settles what's been flagged, or is flagged itself if the
// records contradict it. It never changes which days are held.
import ./grounds { SetAside }
import ./history { Tract }
import ./lease { Lease, Name, Outcome }
import ./timeline { Day, Ground, Life, Reach, Run }

// A finding, in the timeline's terms. It's in effect once the as-of date has reached its last day.
pub data Decision {
  id: Name,
  outcome: Outcome,
  reach: Reach,
  first: Day,
  last: Day,
  is_in_effect: Bool,
}

// There's a decision for each of the lease's findings, which says the same.
pub spec fn are_of(decisions: [Decision], lease: Lease, today: Int) -> Bool {
  decisions.size == lease.findings.size and every at, finding in lease.findings {
    decisions[at].id == finding.id
      and decisions[at].outcome == finding.outcome
      and decisions[at].first == finding.from.day_number()
      and decisions[at].last == finding.through.day_number()
      and decisions[at].is_in_effect == (finding.through.day_number() <= today)
      and every tract in 0..lease.tracts.size {
        decisions[at].reach.includes(tract) == grounds.takes_in(lease, finding.tracts, tract)
      }
  }
}

pub fn read(lease: Lease, today: Day) -> List<Decision> {
  proved require lease.names_each_once()
  claim are_of(result, lease, today)

  lease.findings.map(finding => Decision {
    id: finding.id,
    outcome: finding.outcome,
    reach: grounds.reach_of(lease, finding.tracts),
    first: finding.from.day_number(),
    last: finding.through.day_number(),
    is_in_effect: finding.through.day_number() <= today,
  })
}

fn Decision.finds(self, outcome: Outcome, tract: Size) -> Bool {
  @is_in_effect and @outcome == outcome and @reach.has(tract)
}

// Returns the id of the first finding that clears a close call.
pub fn clearing(decisions: [Decision], tract: Size, call: Run) -> Name? {
  decisions.first_where(each => {
    each.first <= call.first and call.last <= each.last and each.finds(:held, tract)
  })?.id
}

pub spec fn is_decided(decision: Decision, tract: Int, outcome: Outcome) -> Bool {
  decision.is_in_effect and decision.outcome == outcome and decision.reach.includes(tract)
}

pub spec fn accepts(decision: Decision, tract: Int, lapse: Int, listed: [Ground]) -> Bool {
  is_decided(decision, tract, :lapsed)
    and decision.first == lapse
    and every ground in listed { ground.first <= decision.last }
}

// Returns the id of the first finding that accepts a lapse, with the records that it lists.
pub fn accepting(decisions: [Decision], tract: Size, lapse: Day, listed: [Ground]) -> Name? {
  claim if result is some(id) {
    any each in decisions { each.id == id and accepts(each, tract, lapse, listed) }
  }

  decisions.first_where(each => {
    each.first == lapse
      and each.finds(:lapsed, tract)
      and listed.all(ground => ground.first <= each.last)
  })?.id
}

// Whether a finding is dated on a tract's lapse, even one that a newer record has reopened.
pub fn is_found_lapsed(decisions: [Decision], tract: Size, lapse: Day) -> Bool {
  decisions.any(each => each.first == lapse and each.finds(:lapsed, tract))
}

spec fn conflicts(
  decision: Decision,
  tract: Int,
  start: Day,
  life: Life,
  ratifications: [Ground],
) -> Bool {
  is_decided(decision, tract, :lapsed)
    and life.holds(start, decision.first)
    and not timeline.is_ratified_on(ratifications, tract, decision.first)
}

pub spec fn are_the_conflicts(
  ids: [Text],
  decisions: [Decision],
  tract: Int,
  start: Day,
  life: Life,
  ratifications: [Ground],
) -> Bool {
  (every each in decisions {
    if conflicts(each, tract, start, life, ratifications) { ids.has(each.id) }
  })
    and every id in ids {
      any each in decisions {
        each.id == id and conflicts(each, tract, start, life, ratifications)
      }
    }
}

// Returns the ids of the findings that a tract lapsed on a day that's held, and isn't ratified.
// What's cited for that day doesn't tell, since the primary term is cited before a ratification.
pub fn conflicting(
  decisions: [Decision],
  tract: Size,
  start: Day,
  life: Life,
  ratifications: [Ground],
) -> List<Text> {
  proved require every ground in ratifications { ground.basis is :ratification }
  claim are_the_conflicts(result, decisions, tract, start, life, ratifications)

  in_conflict = decisions.filter(each => {
    each.finds(:lapsed, tract)
      and life.holds(start, each.first)
      and not ratifications.any(ground => {
        ground.first <= each.first <= ground.last and ground.reaches(tract)
      })
  })

  in_conflict.map(each => each.id)
}

// Whether it concerns something in this tract's history, even if it doesn't settle it.
fn Decision.matches(self, tract: Tract) -> Bool {
  match @outcome {
    :held => tract.close_calls.any(call => {
      call.from.day_number() <= @last and @first <= call.through.day_number()
    })
    :lapsed => tract.lapse.date.day_number() == @first
      or tract.earlier_lapses.any(lapse => lapse.date.day_number() == @first)
      or tract.conflicts.has(@id)
  }
}

pub fn set_aside(decisions: [Decision], tracts: [Tract]) -> List<SetAside> {
  decisions.filter_map(decision => {
    if not decision.is_in_effect {
      return SetAside { record: decision.id, reason: :after_as_of }
    }

    for number, tract in tracts {
      if decision.reach.has(number) and decision.matches(tract) { return none }
    }

    SetAside { record: decision.id, reason: :no_match }
  })
}
