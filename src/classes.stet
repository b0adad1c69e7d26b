// Reads the scripts' classes: what each one inherits, and what an attribute of it may mean.
part class_hashes, fields

import graph
import ./names { Names }
import ./syntax { Id, Tree }

pub data Class {
  ancestors: List<Id>,           // itself, then its bases in Python's order
  descendants: List<Id> = [],    // itself too
  members: Map<Text, List<Id>>,  // the names in its body that assign each attribute
  hidden_by: Id? = none,         // what in its own definition lets unseen code reach its objects
  has_special_methods: Bool = false,
  looks_unhashable: Bool,  // by its own definition, whatever its bases are
}

// A `wrapped` method has a decorator that's unseen code. A deleter counts as a setter.
pub type MethodKind = plain | static | of_class | getter | setter | wrapped | wrapped_static

// What an attribute may mean, apart from one that an object has of its own.
pub data Meaning {
  bodies: List<Id> = [],  // the classes that Python may look in
  methods: List<Id> = [],
  has_variable: Bool = false,  // whether one of those classes assigns it, other than by a def
  generated_by: Id? = none,    // the dataclass, if it's a method that's made for one
  may_be_inherited_unseen: Bool = false,
}

pub type Classes {
  pub readonly names: read Names,
  pub readonly all: Map<Id, Class> = Map(),
  pub readonly methods: Map<Id, MethodKind> = Map(),
  dataclasses: Map<Id, Dataclass> = Map(),
}

pub fn Classes.new(names: Names) -> Classes {
  var classes = Classes { names }
  for id: Id, node in names.tree.nodes {
    if node.kind == :class { classes.add_class(id) }
  }

  for variable in names.variables {
    for binding in variable.bindings { classes.add_member(binding) }
  }

  for class in classes.all.keys() {
    classes.all[class].hidden_by = classes.find_hider(class)
    for ancestor in classes.seen_ancestors(class) {
      classes.all[ancestor].descendants.push(class)
      if classes.methods_in(ancestor).any(method => classes.is_special_method(method)) {
        classes.all[class].has_special_methods = true
      }
    }
  }

  classes
}

fn Classes.tree(self) -> read Tree { @names.tree }

pub fn is_special(name: Str) -> Bool { name.starts_with("__") and name.ends_with("__") }

pub fn is_constructor(name: Str) -> Bool { name is "__init__" | "__post_init__" }

// Leaves out the unseen bases, which are listed as the expressions that name them.
pub fn Classes.seen_ancestors(self, class: Id) -> List<Id> {
  @all[class].ancestors.filter(ancestor => ancestor.kind == :class)
}

// Returns the class in whose body a node names an attribute.
pub fn Classes.body_of(self, name: Id) -> Id? {
  scope = (try @names.variable(name)).scope
  if scope.kind == :class { scope } else { none }
}

pub fn Classes.methods_in(self, class: Id) -> List<Id> {
  @all[class].members.values()
    .flat_map(bindings => bindings.map(binding => binding.parent))
    .filter(statement => statement.kind == :function)
}

// Whether Python may run a method at any time. It only runs a constructor where that's called.
pub fn Classes.is_special_method(self, definition: Id) -> Bool {
  @methods.has(definition) and is_special(definition.text) and not is_constructor(definition.text)
}

pub fn Classes.is_property(self, meaning: Meaning) -> Bool {
  not meaning.methods.is_empty()
    and meaning.methods.all(method => @methods[method] is :getter | :setter)
    and not meaning.has_variable
    and not meaning.may_be_inherited_unseen
}

// Whether its objects can be given an attribute that the class doesn't know of.
pub fn Classes.can_take_attribute(self, class: Id) -> Bool {
  ancestors = @seen_ancestors(class)
  not ancestors.any(each => @has_option(each, "frozen", false))
    and ancestors.any(
      each => not @all[each].members.has("__slots__") and not @has_option(each, "slots", false)
    )
}

// Whether a class's objects are handed any object that has one of them in its class.
pub fn Classes.is_descriptor(self, class: Id) -> Bool {
  ["__get__", "__set__", "__delete__", "__set_name__"].any(
    name => not @look_up(class, name).methods.is_empty()
  )
}

// Returns a method's `self` or `cls`.
pub fn Classes.first_parameter(self, definition: Id) -> Id? {
  if @methods.get(definition) is none | some(:static | :wrapped_static) { return none }

  @tree().parameter_at(definition, 0)
}

// With `after`, this starts beyond that ancestor, as `super()` does.
pub fn Classes.look_up(self, class: Id, name: Str, after: Id? = none) -> Meaning {
  ancestors = @all[class].ancestors
  start = ancestors.find_where(ancestor => ancestor == after).map(at => at + 1) else 0
  var meaning = Meaning {}
  for ancestor in ancestors[start..] {
    if ancestor.kind != :class {
      meaning.may_be_inherited_unseen = true
      continue
    }

    meaning.bodies.push(ancestor)
    bindings = @all[ancestor].members.get(name) else {
      if not @generates(ancestor, name) { continue }

      meaning.generated_by = ancestor
      break
    }

    for binding in bindings {
      if binding.parent.kind == :function {
        meaning.methods.push(binding.parent)
      } else {
        meaning.has_variable = true
      }
    }

    is_sure = bindings.any(binding => binding.parent.parent == ancestor)
      and bindings.all(binding => binding.access == :store)
    if is_sure { break }
  }

  // A dataclass sets its fields in the object, whatever a subclass's body has.
  for ancestor in ancestors.filter(each => @has_field(each, name)) {
    meaning.bodies.push_unique(ancestor)
    meaning.has_variable = true
  }

  meaning
}

fn Classes.add_class(edit self, class: Id) {
  if @all.has(class) { return }

  @all[class] = Class { ancestors: [], members: Map(), looks_unhashable: @looks_unhashable(class) }
  @add_fields(class)
  var bases = List<Id>(), lines = List<List<Id>>()
  for base in @tree().children_as(class, :other) {
    if @is_builtin(base, "object") { continue }

    seen = @class_named(base)
    if seen is some(parent) { @add_class(parent) }

    // A class that's still being added would be its own ancestor.
    line = copy (seen.map(parent => copy @all[parent].ancestors) else [])
    lines.push(if line.is_empty() { [base] } else { line })
    bases.push(lines[lines.size - 1][0])
  }

  @all[class].ancestors = [class] + if lines is [only] { only } else { merge(lines + [bases]) }
}

// Puts each class before those that follow it in any line, by Python's C3 rule. Python refuses a
// class for which there's no such order, so any will do for that.
fn merge(take lines: List<List<Id>>) -> List<Id> {
  var merged = List<Id>()
  loop {
    heads = lines.filter_map(line => line.first())
    next = heads.first_where(head => lines.all(line => line.find(head) is none | some(0)))
      else heads.first()
      else return merged
    merged.push(next)
    for edit line in lines { line.retain(class => class != next) }
  }
}

// Returns the class that a name is sure to mean.
pub fn Classes.class_named(self, name: Id) -> Id? {
  [binding] = (try @names.variable(name)).bindings else return none
  if binding.parent.kind == :class and binding.role == :target { binding.parent } else { none }
}

fn Classes.is_builtin(self, node: Id, name: Str) -> Bool {
  node.kind == :name and node.text == name and @names.is_builtin_at(node, name)
}

fn Classes.add_member(edit self, binding: Id) {
  class = @body_of(binding) else return
  statement = binding.parent
  if statement.kind == :function { @methods[statement] = @kind_of(statement) }
  if @obscures_fields(class, binding) { @all[class].hidden_by = @all[class].hidden_by else binding }
  if @tree().is_only_annotated(binding) { return }

  @all[class].members.get_or_insert(@names.real_name(binding), []).push(binding)
}

fn Classes.kind_of(self, method: Id) -> MethodKind {
  match @tree().children_as(method, :decorator) {
    [] => :plain
    [only] if @is_builtin(only, "staticmethod") => :static
    [only] if @is_builtin(only, "classmethod") => :of_class
    [only] if @is_builtin(only, "property") => :getter
    [only] if @tree().extends_property(only) => if only.text == "getter" {
      :getter
    } else {
      :setter
    }
    [outer, ..] => if @is_builtin(outer, "staticmethod") { :wrapped_static } else { :wrapped }
  }
}

fn Classes.find_hider(self, class: Id) -> Id? {
  var hiders = @tree().children_as(class, :keyword) + @tree()
    .children_as(class, :decorator)
    .filter(each => each != @dataclasses.get(class)?.decorator)
  if @all[class].hidden_by is some(found) { hiders.push(found) }
  if @all[class].ancestors.any(ancestor => ancestor.kind != :class) {
    hiders.push(@tree().child(class, :target))
  }

  for _, bindings in @all[class].members {
    hiders += bindings.filter(binding => @hides_objects(binding))
    variable = @names.variable(bindings[0]) else panic("a member is a variable")
    if variable.bindings.any(binding => binding.parent.kind == :function) {
      // A method that its class's body reads may be given any other name, or be wrapped.
      hiders += variable.mentions.filter(
        name => name.access == :load and not @tree().extends_property(name.parent)
      )
    }
  }

  @tree().first_in_source(hiders)
}

// Whether a member of a class may be handed its objects, in a way that isn't followed.
fn Classes.hides_objects(self, binding: Id) -> Bool {
  if reflective_methods.has(binding.text) { return true }
  if @field(binding)?.declaration is not none { return false }
  if @methods.get(binding.parent) is some(kind) {
    if kind is :static | :wrapped_static { return is_special(binding.text) }

    return kind == :wrapped
      or @first_parameter(binding.parent) is none
      or (is_special(binding.text) and kind != :plain)
  }

  binder = if binding.parent.kind == :imported { binding.parent } else { binding.statement }
  value = @tree().find_child(binder, :value) else return is_special(binding.text)
  is_data = value.kind is :none_constant | :string | :integer | :tuple | :list | :set | :dict
  @may_be_method(value) or (is_special(binding.text) and not is_data)
}

const reflective_methods: [Str] = [
  "__new__", "__init_subclass__", "__class_getitem__", "__getattr__", "__getattribute__",
  "__setattr__", "__delattr__",
]

// Whether a value looks like a function, or like a descriptor that's made from one.
pub fn Classes.may_be_method(self, value: Id) -> Bool {
  if value.kind != :call { return @may_be_function(value) }

  value.children[0].text.ends_with("property")
    or @tree().arguments_of(value).any(argument => @may_be_function(argument))
}

// Whether a node is a lambda, or a name that a def assigns, whatever else may assign it.
pub fn Classes.may_be_function(self, node: Id) -> Bool {
  node.kind == :lambda
    or @names.variable(node)?.bindings.any(binding => binding.parent.kind == :function) == true
}
