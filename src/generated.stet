// Follows objects through the methods that `dataclass` generates.
part of objects

// What a generated method does to each field.
type Look = show | compare

// `class` is the object's own, and `dataclass` is the ancestor whose constructor it uses.
fn Tracker.fill_fields(edit self, call: Id, class: Id, dataclass: Id, style: Style) {
  @enter(call, Entry { definition: dataclass, style })
  for definition in @classes().look_up(class, "__post_init__").methods {
    @dispatch(call).entries.add(Entry { definition, style: :setup })
    if definition.children.count(child => child.kind == :parameter) > 1 { @open(definition) }
  }
}

fn Tracker.unpack_into(edit self, dataclass: Id) {
  for field in @classes().fields_of(dataclass) {
    if not field.is_passed { continue }

    @found.unpacked_fields.add(field.name)
    @put(:node(field.name), :unseen)
  }
}

// A class that's a field's factory makes an object whenever the dataclass does.
fn Tracker.give_default(edit self, field: Field, argument: Id, value: Value) {
  if argument == field.default_value { return @put(:node(field.name), value) }

  if value is :class(class) {
    @construct(argument, class, :node(field.name))
  } else {
    @lose(value, argument)
    @put(:node(field.name), :unseen)
  }
}

// Showing or comparing an object at a node does the same to the fields of a dataclass.
fn Tracker.look_at(edit self, node: Id, class: Id, look: Look) {
  methods: [Str] = if look == :show { ["__repr__"] } else { comparisons }
  for dataclass in Set.of(
    methods.filter_map(name => @classes().look_up(class, name).generated_by)
  ) {
    for field in @classes().fields_of(dataclass) {
      if not (if look == :show { field.is_shown } else { field.is_compared }) { continue }

      @accesses.observers.get_or_insert(field.name, Set()).add(node)
      for owner in [Owner.objects(class)]
          + @classes().seen_ancestors(class).map(id => Owner.body(id)) {
        @connect(@slot(owner, field.name), :in_field(node, look))
      }
    }
  }
}

// An object's own comparison would be handed what's in another's field, and that isn't followed.
fn Tracker.look_at_field(edit self, node: Id, class: Id, look: Look) {
  @look_at(node, class, look)
  if look == :compare
      and comparisons.any(name => not @classes().look_up(class, name).methods.is_empty()) {
    @lose(:object(class), node)
  }
}
