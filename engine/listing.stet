// Lists a definition's flows in the form that the rest of the engine reads.

import ../definition { Definition, Flow, Term }

// A flow, as it was declared.
pub data Transfer {
  name: Text,
  source: Text,
  target: Text,
  rate: List<Term> = [],
  priority: Int,
  delay: Int = 0,
  under_way: List<Int> = [],
}

pub fn list_transfers(definition: Definition) -> List<Transfer> {
  claim identical(result, transfers_of(definition))

  definition.flows.map(flow => {
    Flow { name, source, target, rate, priority, delay, under_way } = flow
    Transfer { name, source, target, rate, priority, delay, under_way }
  })
}

// The rest of this file is only for claims.

pub spec fn transfers_of(definition: Definition) -> [Transfer] {
  opaque

  definition.flows.map(flow => as_plain(flow))
}

pub spec fn as_plain(flow: Flow) -> Transfer {
  Transfer {
    name: flow.name,
    source: flow.source,
    target: flow.target,
    rate: flow.rate,
    priority: flow.priority,
    delay: flow.delay,
    under_way: flow.under_way,
  }
}
