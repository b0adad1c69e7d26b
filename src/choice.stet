// Decides what each list should be, from the operations that are done to it.
import ./operations { Operation }

pub data Facts {
  operations: List<Operation>,
  slow_scans: List<Operation>,  // those of them that can run many times on the same list
  key_count: Int = 0,           // how many different keys it's looked up by
  // whether only its own variable changes it, until its last slow scan
  has_one_owner: Bool = false,
  looks_unhashable: Bool = false,
  hidden_builtins: List<Text> = [],  // those that may mean something else where the list is used
}

// `builtins` are those that its edits call.
pub table Container | builtins: Str                     | title: Str {
  set               | "set"                             | "replace it with a set"
  ordered_table     | "dict"                            | "replace it with a keyed table (a dict of its items, in order)"
  keyed_table       | "dict list object"                | "replace it with a keyed table (a dict of the items with each key, in order)"
  queue             | ""                                | "replace it with a queue (a deque)"
  companion         | "enumerate len list reversed set" | "keep it, and add a companion index"
  list              | ""                                | "keep it as it is"
}

// Whether a container gives the same results as a list for an operation, once that's been edited.
// `Facts.allows` also asks whether duplicates would be lost.
pub fn Container.supports(self, operation: Operation) -> Bool {
  if self is :companion | :list { return true }
  if operation is :foreign | :escape | :exposed { return false }

  match self {
    // Only a list raises a ValueError when the item to remove isn't there.
    :set => operation.sees == :members or operation is :size | :remove_present
    :ordered_table => operation.sees == :members or operation is :size | :remove_present | :iterate
    :keyed_table => operation == :look_up or (operation.sees == :members and operation != :contains)
    :queue =>
      operation is not :iterate_live | :search_live | :reorder | :item_at | :as_list | :rewrite
    :companion | :list => true
  }
}

pub fn Container.speeds_up(self, scan: Operation) -> Bool {
  match self {
    :set | :ordered_table => scan is :contains | :remove_present
    :keyed_table => scan == :look_up
    :queue => scan is :pop_first | :delete_first | :push_first
    :companion => scan is :contains | :index_of | :look_up
    :list => false
  }
}

pub fn Facts.may_have_duplicates(self) -> Bool {
  @operations.any(operation => operation.effect == :duplicate)
}

pub fn Facts.shows_duplicates(self) -> Bool {
  @may_have_duplicates() and @operations.any(operation => operation.sees != :members)
}

pub fn Facts.hashes_items(self, container: Container) -> Bool {
  match container {
    :set | :ordered_table => true
    :companion => @slow_scans.any(scan => scan is :contains | :index_of)
    :keyed_table | :queue | :list => false
  }
}

pub fn Facts.allows(self, container: Container) -> Bool {
  if @hidden_builtins.any(name => container.builtins.words().has(name)) { return false }
  if @looks_unhashable and @hashes_items(container) { return false }

  @operations.all(operation => container.supports(operation)) and match container {
    :set => not @shows_duplicates()
    :ordered_table => not @may_have_duplicates()
    :keyed_table => @key_count == 1
    :companion => @has_one_owner
    :queue | :list => true
  }
}

fn Facts.suits(self, container: Container) -> Bool {
  @allows(container) and @slow_scans.any(scan => container.speeds_up(scan))
}

// These say what an operation reveals in their own words, so that a slip in the table is caught.
spec fn is_blind_to_order(operation: Operation) -> Bool {
  is_blind_to_duplicates(operation) or operation is :size | :count | :remove_present | :remove
}

spec fn is_blind_to_duplicates(operation: Operation) -> Bool {
  adds_no_duplicate(operation) and operation is not :size | :remove_present
    or operation is :create | :append | :extend
}

spec fn adds_no_duplicate(operation: Operation) -> Bool {
  operation is :create_distinct | :annotate | :pass_on | :glance | :contains | :clear
    or operation is :append_new | :remove_present | :size
}

pub fn choose(facts: Facts) -> Container {
  // A list whose order or duplicates can be observed is never replaced by a set.
  claim if result == :set {
    facts.operations.all(operation => is_blind_to_order(operation))
  }

  claim if result == :set {
    facts.operations.all(operation => is_blind_to_duplicates(operation))
      or facts.operations.all(operation => adds_no_duplicate(operation))
  }

  // A dict keeps the order, but not duplicates.
  claim if result == :ordered_table {
    facts.operations.all(operation => adds_no_duplicate(operation) or operation == :iterate)
  }

  // A table by key keeps the order of the items with one key, and nothing else can tell.
  claim if result == :keyed_table {
    facts.key_count == 1
      and facts.operations.all(
        operation => is_blind_to_duplicates(operation) or operation == :look_up
      )
  }

  // A list that unseen code can reach keeps its type.
  claim if facts.operations.has(:escape) or facts.operations.has(:exposed) {
    result == :list or (result == :companion and facts.has_one_owner)
  }

  // A list that's only filled and scanned does become a set.
  claim if facts.slow_scans.has(:contains)
      and facts.hidden_builtins.is_empty()
      and not facts.looks_unhashable
      and facts.operations.all(operation => is_blind_to_duplicates(operation)) {
    result == :set
  }

  if facts.suits(:set) { return :set }
  if facts.suits(:ordered_table) { return :ordered_table }
  if facts.suits(:keyed_table) { return :keyed_table }
  if facts.suits(:queue) { return :queue }
  if facts.suits(:companion) { return :companion }

  :list
}
