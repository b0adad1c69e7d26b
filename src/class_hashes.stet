// Says what each of the two checks in hashing.stet needs to know about a class.
part of classes

const equality_methods: [Str] = ["__eq__", "__hash__"]

// Whether a class's objects have their own equality, since it or a base has one of those methods.
pub fn Classes.has_own_equality(self, class: Id) -> Bool {
  @seen_ancestors(class).any(each => equality_methods.any(name => @all[each].members.has(name)))
}

// Whether what's called looks as if it makes something unhashable. That's a guess from its name and
// its bases' names, and from every class that those may mean.
pub fn Classes.may_make_unhashable(self, callee: Id) -> Bool {
  names = graph.reachable([callee], name => {
    @classes_assigned_to(name).flat_map(class => @tree().children_as(class, :other))
  })

  names.any(name => {
    unhashable_makers.has(name.text)
      or @classes_assigned_to(name).any(class => @all[class].looks_unhashable)
  })
}

const unhashable_makers: [Str] = [
  "dict", "list", "set", "loads", "copy", "TypedDict", "BaseModel", "SimpleNamespace",
]

// Unlike `class_named`, this allows for a name that's assigned more than once.
fn Classes.classes_assigned_to(self, name: Id) -> List<Id> {
  variable = @names.variable(name) else return []
  variable.bindings.map(binding => binding.parent).filter(parent => parent.kind == :class)
}

// Python takes away the hash of a class that's only given an `__eq__`, and a decorator may give it
// one. This goes by the definition's looks, and not by `members` or a dataclass's options, since it
// has to judge an unseen decorator too, such as `attr.s(frozen=True)`, and a mere annotation.
fn Classes.looks_unhashable(self, class: Id) -> Bool {
  class.children.any(part => if part.role == :decorator {
    not @tree().source(part).contains("frozen=True")
  } else {
    part.children.any(name => name.role == :target and equality_methods.has(name.text))
  })
}
