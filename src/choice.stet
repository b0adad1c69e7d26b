// Decides what each list should be, from the operations that are done to it.
import ./operations { Operation }

pub data Facts {
  operations: List<Operation>,
  slow_scans: List<Operation>,  // those of them that can run many times on the same list
  key_count: Int = 0,           // how many different keys it's looked up by
  // whether only its own variable changes it, until its last slow scan
  has_one_owner: Bool = false,
  // whether a loop can give that variable one new list after another, and not scan them
  is_replaced_unscanned: Bool = false,
  is_unsafe_to_hash: Bool = false,  // whether its items look unhashable, or have their own equality
  is_index_spoiled: Bool = false,  // whether it's sorted, remade or emptied too often for an index
  hidden_builtins: List<Text> = [],  // those that may mean something else where the list is used
  barred: List<Container> = [],  // those whose edits would change an excluded script
}

// The simplest come first. A count of the items is an index too. `builtins` are those that a
// container's edits call.
pub table Container | has_index: Bool | builtins: [Str] {
  list              | false           | []
  set               | false           | ["set"]
  ordered_table     | false           | ["dict"]
  keyed_table       | false           | ["dict", "list", "object"]
  queue             | false           | []
  counted_queue     | true            | ["list", "super"]
  companion         | true            | ["enumerate", "len", "list", "reversed", "set"]
  lazy_companion    | true            | ["len", "range"]
  indexed_list      | true            | ["len", "list", "range", "super"]
  counted_list      | true            | ["list", "super"]
}

// Whether a container gives the same results as a list for an operation, once that's been edited.
// `Facts.allows` also asks whether duplicates would be lost.
fn Container.supports(self, operation: Operation) -> Bool {
  if self is :list | :companion | :lazy_companion { return true }
  if operation is :foreign | :escape | :exposed { return false }

  match self {
    // Only a list raises a ValueError when the item to remove isn't there.
    :set => operation.sees == :members or operation is :size | :remove_present
    :ordered_table => operation.sees == :members or operation is :size | :remove_present | :iterate
    :keyed_table => operation == :look_up or (operation.sees == :members and operation != :contains)
    :queue => suits_deque(operation)
    :counted_queue => suits_deque(operation) and keeps_counts(operation)
    :counted_list => keeps_counts(operation)
    :indexed_list =>
      not operation.changes() or operation is :append_new | :append | :extend | :clear | :reorder
    :list | :companion | :lazy_companion => true
  }
}

// A deque can't be sliced or sorted, is slow in the middle, and mustn't change during a loop.
fn suits_deque(operation: Operation) -> Bool {
  operation is not :iterate_live | :search_live | :reorder | :item_at | :as_list
    and operation is not :rewrite | :rewrite_scan
}

// A list looks empty while it's being sorted, and its counts wouldn't.
fn keeps_counts(operation: Operation) -> Bool {
  operation is not :reorder | :rewrite | :rewrite_scan | :delete_first
}

pub fn Container.speeds_up(self, scan: Operation) -> Bool {
  is_at_front = scan is :pop_first | :delete_first | :push_first
  match self {
    :list => false
    :set | :ordered_table => scan is :contains | :remove_present
    :keyed_table => scan == :look_up
    :queue => is_at_front
    :counted_queue => is_at_front or scan is :contains | :count
    :companion | :lazy_companion => scan is :contains | :index_of | :look_up
    :indexed_list => scan is :contains | :count | :index_of | :look_up
    :counted_list => scan is :contains | :count
  }
}

pub fn Facts.may_have_duplicates(self) -> Bool {
  @operations.any(operation => operation.effect == :duplicate)
}

fn Facts.shows_duplicates(self) -> Bool {
  @may_have_duplicates() and @operations.any(operation => operation.sees != :members)
}

pub fn Facts.hashes_items(self, container: Container) -> Bool {
  match container {
    :set | :ordered_table | :counted_queue | :counted_list => true
    :companion | :lazy_companion => @slow_scans.any(scan => scan is :contains | :index_of)
    :indexed_list => @operations.any(operation => operation is :contains | :count | :index_of)
    :keyed_table | :queue | :list => false
  }
}

fn Facts.allows(self, container: Container) -> Bool {
  if @barred.has(container) { return false }
  if @hidden_builtins.any(name => container.builtins.has(name)) { return false }
  if @is_unsafe_to_hash and @hashes_items(container) { return false }
  if @is_index_spoiled and container.has_index { return false }

  @operations.all(operation => container.supports(operation)) and match container {
    :set => not @shows_duplicates()
    :ordered_table => not @may_have_duplicates()
    :keyed_table => @key_count == 1
    :companion => @has_one_owner and not @is_replaced_unscanned
    :lazy_companion => @has_one_owner and @is_replaced_unscanned
    :counted_queue => @slow_scans.any(scan => Container.queue.speeds_up(scan))
    :list | :queue | :indexed_list | :counted_list => true
  }
}

// Counts the slow scans that a container does away with.
fn Facts.gain(self, container: Container) -> Int {
  if @allows(container) { @slow_scans.count(scan => container.speeds_up(scan)) } else { 0 }
}

// These say what an operation reveals in their own words, so that a slip in the table is caught.
spec fn is_blind_to_order(operation: Operation) -> Bool {
  is_blind_to_duplicates(operation) or operation is :size | :count | :remove_present | :remove
}

spec fn is_blind_to_duplicates(operation: Operation) -> Bool {
  adds_no_duplicate(operation) and operation is not :size | :remove_present
    or operation is :create | :append | :extend
}

spec fn adds_no_duplicate(operation: Operation) -> Bool {
  operation is :create_distinct | :annotate | :pass_on | :glance | :contains | :clear
    or operation is :append_new | :remove_present | :size
}

pub spec fn only_reads(operation: Operation) -> Bool {
  operation is :annotate | :pass_on | :glance | :contains | :size | :count | :peek | :item_at
    or operation is :iterate | :iterate_live | :look_up | :search | :search_live
    or operation is :index_of | :as_list
}

spec fn only_makes_or_adds(operation: Operation) -> Bool {
  operation is :create | :create_distinct | :append | :append_new | :extend
}

// These are what a deque does as a list would, even to its errors' types.
spec fn is_same_on_deque(operation: Operation) -> Bool {
  is_blind_to_order(operation)
    or operation is :iterate | :look_up | :search | :index_of | :peek
    or operation is :pop_last | :pop_first | :delete_first | :push_first
}

// These are the methods in snippets/counted_list.py, and a deque's two more.
spec fn is_tallied(operation: Operation) -> Bool {
  only_makes_or_adds(operation)
    or operation is :clear | :remove | :remove_present | :pop_last | :pop_first | :push_first
}

spec fn is_only_filled_and_scanned(facts: Facts) -> Bool {
  facts.operations.all(operation => is_blind_to_duplicates(operation))
    and not facts.slow_scans.is_empty()
    and facts.slow_scans.all(scan => scan == :contains)
    and facts.hidden_builtins.is_empty()
    and not facts.is_unsafe_to_hash
    and not facts.barred.has(:set)
}

// Returns the container that speeds up the most scans, and the simplest one in a tie.
pub fn choose(facts: Facts) -> Container {
  // A list whose order or duplicates can be observed is never replaced by a set.
  claim if result == :set {
    facts.operations.all(operation => is_blind_to_order(operation))
  }

  claim if result == :set {
    facts.operations.all(operation => is_blind_to_duplicates(operation))
      or facts.operations.all(operation => adds_no_duplicate(operation))
  }

  // A dict keeps the order, but not duplicates.
  claim if result == :ordered_table {
    facts.operations.all(operation => adds_no_duplicate(operation) or operation == :iterate)
  }

  // A table by key keeps the order of the items with one key, and nothing else can tell.
  claim if result == :keyed_table {
    facts.key_count == 1
      and facts.operations.all(
        operation => is_blind_to_duplicates(operation) or operation == :look_up
      )
  }

  // A list that unseen code can reach keeps its type, and so does one that may have come from
  // there.
  claim if facts.operations.any(operation => operation is :escape | :exposed | :foreign) {
    result is :list | :companion | :lazy_companion
  }

  claim if result is :companion | :lazy_companion { facts.has_one_owner }

  // A deque is never shown, sliced, sorted, used in its middle, or changed while it's looped over.
  claim if result is :queue | :counted_queue {
    facts.operations.all(operation => is_same_on_deque(operation))
  }

  // No change gets past a count of the items.
  claim if result is :counted_queue | :counted_list {
    facts.operations.all(operation => only_reads(operation) or is_tallied(operation))
  }

  // A list that carries an index only grows at its end, unless it starts that index again.
  claim if result == :indexed_list {
    facts.operations.all(operation => {
      only_reads(operation) or only_makes_or_adds(operation) or operation is :clear | :reorder
    })
  }

  // Items that aren't safe to hash aren't put in a set, or used as a dict's keys.
  claim if facts.is_unsafe_to_hash {
    result is not :set | :ordered_table | :counted_queue | :counted_list
  }

  // Nor does an index answer a scan for one of them.
  claim if facts.is_unsafe_to_hash and result is :companion | :lazy_companion {
    facts.slow_scans.all(scan => scan is not :contains | :index_of)
  }

  claim if facts.is_unsafe_to_hash and result == :indexed_list {
    facts.operations.all(operation => operation is not :contains | :count | :index_of)
  }

  claim result == :list or not facts.barred.has(result)

  // Any advice does away with at least one slow scan.
  claim result == :list or facts.slow_scans.any(scan => result.speeds_up(scan))

  // A list whose index would keep being spoiled gets no index, and no count of its items.
  claim if facts.is_index_spoiled {
    result is :list | :set | :ordered_table | :keyed_table | :queue
  }

  // No index is filled at each turn of a loop that may never use it.
  claim if facts.is_replaced_unscanned { result != :companion }

  // A list that's only filled and scanned does become a set.
  claim if is_only_filled_and_scanned(facts) { result == :set }

  var best = Container.list
  for at, container in Container.all {
    invariant if is_only_filled_and_scanned(facts) {
      best == if at <= 1 { :list } else { :set }
    }

    if facts.gain(container) > facts.gain(best) { best = container }
  }

  best
}
