// Every scan among the operations is slow.
fn choice_for(operations: List<Operation>) -> Container {
  choose(Facts { operations, slow_scans: operations.filter(operation => operation.is_scan) })
}

test choice_for {
  [:create, :append, :contains, :glance] => :set
  [:create_distinct, :contains, :size]   => :set
  [:create, :contains, :size]            => :indexed_list
  [:create, :contains, :escape]          => :list
  [:create, :contains, :foreign]         => :list
  [:create, :append]                     => :list
  []                                     => :list
  [:create, :append, :pop_first, :peek, :iterate] => :queue
  [:create, :pop_first, :iterate_live]   => :list
  [:create, :pop_first, :as_list]        => :list
  [:create_distinct, :contains, :append_new, :iterate] => :ordered_table
  [:create, :contains, :remove_present]  => :counted_list
  [:create, :contains, :pop_first]       => :counted_queue
  [:create, :index_of, :pop_last]        => :list
}
