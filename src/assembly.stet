// The order of assembly, which decides who is cut to fit whom.
import ./parts { End, Tube, host_of }

pub type BadOrder = missing(Tube) | repeated(Tube) | not_in_frame(Tube) | before_host(Tube, Tube)

BadOrder is Shown {
  fn text(self) -> Text {
    match self {
      :missing(tube) => "the order leaves out {tube.name}"
      :repeated(tube) => "the order has {tube.name} more than once"
      :not_in_frame(tube) => "the order has {tube.name}, but the frame doesn't"
      :before_host(tube, host) =>
        "{tube.name} ends on {host.name}, so it has to come later in the order"
    }
  }
}

// Whether the order is written wrongly, as opposed to being one that can't be followed.
pub fn BadOrder.is_mistyped(self) -> Bool {
  match self {
    :missing(_) | :repeated(_) | :not_in_frame(_) => true
    :before_host(_, _) => false
  }
}

pub spec fn is_before(order: [Tube], first: Tube, second: Tube) -> Bool {
  order.find(first) is some(i) and order.find(second) is some(j) and i < j
}

// Whether the order has each of the frame's tubes once, and no others.
pub spec fn has_each_once(order: [Tube], tubes: [Tube]) -> Bool {
  (every tube: Tube { order.has(tube) == tubes.has(tube) })
    and (every at in 0..order.size { not order[..at].has(order[at]) })
}

pub spec fn is_good_order(order: [Tube], tubes: [Tube]) -> Bool {
  has_each_once(order, tubes) and (every tube in order { follows_its_hosts(order, tube) })
}

spec fn follows_its_hosts(order: [Tube], tube: Tube) -> Bool {
  every end: End {
    if host_of(tube, end) is some(host) { is_before(order, host, tube) }
  }
}

pub spec fn BadOrder.is_true_of(self, order: [Tube], tubes: [Tube]) -> Bool {
  match self {
    :missing(tube) => tubes.has(tube) and not order.has(tube)
    :repeated(tube) => any at in 0..order.size { order[at] == tube and order[..at].has(tube) }
    :not_in_frame(tube) => order.has(tube) and not tubes.has(tube)
    :before_host(tube, host) =>
      order.has(tube) and tube.ends_on(host) and not is_before(order, host, tube)
  }
}

pub fn check_order(order: [Tube], tubes: [Tube]) {
  claim succeeds == is_good_order(order, tubes)
  claim if fails BadOrder(reason) { reason.is_true_of(order, tubes) }

  // A mistyping is reported first, wherever it is in the order.
  claim if fails BadOrder(:before_host(_, _)) { has_each_once(order, tubes) }

  for tube in tubes {
    if not order.has(tube) { fail BadOrder.missing(tube) }
  }

  // Without this step and the invariants below, the proof is only sometimes found.
  prove every tube in tubes { order.has(tube) }
  for at, tube in order {
    // Each tube so far is in the frame, and is new.
    invariant every i in 0..at { tubes.has(order[i]) and not order[..i].has(order[i]) }

    if not tubes.has(tube) { fail BadOrder.not_in_frame(tube) }
    if order[..at].has(tube) { fail BadOrder.repeated(tube) }
  }

  for at, tube in order {
    // Each tube so far follows its hosts.
    invariant every i in 0..at { follows_its_hosts(order, order[i]) }

    for end in End.all {
      if host_of(tube, end) is some(host) and not order[..at].has(host) {
        fail BadOrder.before_host(tube, host)
      }
    }
  }
}

// Returns the tubes that this end is cut to fit.
pub fn cut_to_fit(order: [Tube], tube: Tube, end: End) -> List<Tube> {
  require order.has(tube)
  claim every other: Tube {
    result.has(other) == (tube.meets(end, other) and is_before(order, other, tube))
  }

  place = order.find(tube) else panic("the tube is in the order")
  order[..place].filter(other => tube.meets(end, other))
}

// Of two tubes that end on the same host, just one gives way. If neither did they'd collide, and if
// both did there'd be a hole between them.
pub proof fn just_one_gives_way(order: [Tube], a: Tube, a_end: End, b: Tube, b_end: End) {
  require a != b, order.has(a), order.has(b)
  require host_of(a, a_end) is not none, host_of(a, a_end) == host_of(b, b_end)
  claim cut_to_fit(order, a, a_end).has(b) != cut_to_fit(order, b, b_end).has(a)
}
