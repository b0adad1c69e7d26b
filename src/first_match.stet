// Proves that a lookup still finds the first match, after any run of a list's uses.
//
// The advice is the real one. Python, and the code that the edits put in a script, are modeled
// here, and test/same_answers.py runs the real ones. An item is a number, and never changes its
// key.
part of advice

spec data State {
  items: List<Int>,     // what the unedited list would hold
  taken_in: List<Int>,  // what its table or index has been given, in order
  is_shared: Bool,      // whether the owner has let anything else hold this list
  is_done: Bool,        // whether the owner's last scan of it has passed
}

// One run of a use, and what the list holds after it.
spec data Event { use: Use, items: List<Int> }

spec fn is_beside(container: Container) -> Bool { container is :companion | :lazy_companion }

// Whether a use is answered from a table or an index, and not by looking through the items.
spec fn is_answered(container: Container, use: Use) -> Bool {
  match container {
    :keyed_table => use.operation == :look_up
    :indexed_list => use.operation is :contains | :count | :index_of | :look_up
    :companion | :lazy_companion =>
      use.is_slow and use.operation is :contains | :index_of | :look_up
    else => false
  }
}

// What an operation can do to a list. Any that isn't named here may do anything at all.
spec fn may_leave(operation: Operation, before: [Int], after: [Int]) -> Bool {
  match operation {
    :append | :append_new => before.is_prefix_of(after) and after.size == before.size + 1
    :extend => before.is_prefix_of(after)
    :clear => after.is_empty()
    else => after == before or not only_reads(operation)
  }
}

// The state follows the owner's list if the index is beside it, and else any one list.
spec fn may_happen(container: Container, state: State, event: Event) -> Bool {
  use = event.use
  is_possible = may_leave(use.operation, state.items, event.items)
  if not is_beside(container) { return is_possible }

  match use.standing {
    :renewal => true
    :outside => event.items == state.items
      or (state.is_shared
        and is_possible
        and use.operation is not :create | :create_distinct | :foreign)
    else => is_possible and not (state.is_done and is_answered(container, use))
  }
}

// What the edits have a table or an index take in at a use.
spec fn taken_in_after(container: Container, state: State, event: Event) -> [Int] {
  added = event.items[min(state.items.size, event.items.size)..]
  match (container, event.use.operation, event.use.standing) {
    (:keyed_table, :create | :create_distinct, _) | (:companion, _, :renewal) => event.items
    (:keyed_table, :append | :append_new | :extend, _) | (:companion, _, :mirrored) =>
      state.taken_in + added
    (:keyed_table, :clear, _) | (:lazy_companion, _, :renewal) => []
    (:indexed_list, :create | :create_distinct | :clear | :reorder, _) => []
    else => if is_answered(container, event.use) {
      searched(container, state)
    } else {
      state.taken_in
    }
  }
}

// What a lookup searches. A lazy index first takes in the items beyond those that it has.
spec fn searched(container: Container, state: State) -> [Int] {
  if container is not :indexed_list | :lazy_companion { return state.taken_in }

  state.taken_in + state.items[min(state.taken_in.size, state.items.size)..]
}

spec fn state_after(container: Container, run: [Event]) -> State {
  event = run.last() else return State { items: [], taken_in: [], is_shared: false, is_done: false }
  state = state_after(container, run[..run.size - 1])
  use = event.use
  lets_go = use.standing != :outside and use.operation is :pass_on | :escape | :exposed
  State {
    items: event.items,
    taken_in: taken_in_after(container, state, event),
    is_shared: use.standing != :renewal and (state.is_shared or lets_go),
    is_done: use.standing != :renewal and (state.is_done or use.standing == :late),
  }
}

// Whether the list's uses could run like this. They may come in any order, any number of times.
spec fn is_run_of(advice: Advice, run: [Event]) -> Bool {
  event = run.last() else return true
  earlier = run[..run.size - 1]
  is_run_of(advice, earlier)
    and advice.list.uses.has(event.use)
    and may_happen(advice.container, state_after(advice.container, earlier), event)
}

// A lookup is given the items with its key, in their order, and still applies its own test to them.
pub proof fn lookup_finds_first_match(
  advice: Advice,
  run: [Event],
  lookup: Use,
  has_key: fn(Int) -> Bool,
  passes: fn(Int) -> Bool,
) {
  spec state = state_after(advice.container, run)

  require is_run_of(advice, run + [Event { use: lookup, items: state.items }])
  require is_answered(advice.container, lookup)

  // The table or the index has exactly the list's items, in the list's order.
  claim searched(advice.container, state) == state.items

  claim searched(advice.container, state).filter(has_key).filter(passes).first()
    == state.items.filter(item => has_key(item) and passes(item)).first()

  index_keeps_up(advice, run)
}

proof fn index_keeps_up(advice: Advice, run: [Event]) {
  require is_run_of(advice, run)
  claim keeps_up(advice, state_after(advice.container, run))

  if run.size > 0 { index_keeps_up(advice, run[..run.size - 1]) }
}

spec fn keeps_up(advice: Advice, state: State) -> Bool {
  is_safe = not state.is_shared
    or advice.list.uses.all(use => use.standing != :outside or not use.operation.changes())
  match advice.container {
    :keyed_table => state.taken_in == state.items
    :indexed_list => state.taken_in.is_prefix_of(state.items)
    :companion => state.is_done or (is_safe and state.taken_in == state.items)
    :lazy_companion => state.is_done or (is_safe and state.taken_in.is_prefix_of(state.items))
    else => true
  }
}
