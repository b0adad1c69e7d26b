// Works out which variable each name means, by Python's rules of scope.
part dotted, imports, targets, timers

import graph
import ./python { Kind, Python }
import ./syntax { File, Id, Tree, is_comprehension }

pub type VariableId = index of Names.variables

pub data Variable {
  name: Text,
  scope: Id,
  bindings: List<Id> = [],  // the nodes that assign or delete it
  mentions: List<Id> = [],  // those, and the nodes that read it
  exposed_by: Id? = none,   // something that lets unseen code read or assign it
  spelled_at: Id? = none,   // text that does so, by giving its dotted name
}

pub type Names {
  pub readonly tree: read Tree,
  pub readonly variables: List<Variable> = [],
  scopes: SideTable<Id, Id>,
  meanings: SideTable<Id, VariableId?>,
  by_name: Map<(Id, Text), VariableId> = Map(),
  declarations: Map<(Id, Text), Id> = Map(),  // the global or nonlocal statement for a name
  pub readonly files_with_star_import: Set<Size> = Set(),
  imported_as: Map<(Size, Text), Text> = Map(),  // what a file imports under each name
  imports: Imports = Imports {},
  spelled_attributes: Set<Text> = Set(),  // those that unseen code may be told to replace
}

pub fn Names.new(tree: Tree) -> Names {
  meanings = SideTable<Id, VariableId?>.filled(tree.nodes, none)
  var names = Names { tree, scopes: find_scopes(tree), meanings }
  names.declare_variables()
  names.resolve_names()
  names.follow_imports()
  names.list_mentions()
  names.find_exposed()
  names.expose_imported()
  names.expose_spelled()
  names.expose_timed()
  names
}

// Returns the variable that a name means, or none for a builtin or an undefined name.
pub fn Names.variable_id(self, node: Id) -> VariableId? { @meanings[node] }

pub fn Names.variable(self, node: Id) -> read Variable? { @variables[try @meanings[node]] }

// An import or `__all__` lets unseen code read a variable, but it takes reflection to assign it.
pub fn Names.may_be_assigned_unseen(self, variable: Variable) -> Bool {
  variable.spelled_at is not none
    or (variable.exposed_by is some(cause) and cause.kind is not :imported | :string)
}

// Whether a name would mean the same if it were moved to where `node` is.
pub fn Names.means_the_same_at(self, name: Id, node: Id) -> Bool {
  @look_up(@scopes[name], name.text) == @look_up(@scopes[node], name.text)
}

// Whether this name would mean Python's builtin if it were written at `node`.
pub fn Names.is_builtin_at(self, node: Id, name: Str) -> Bool {
  @look_up(@scopes[node], name) is none and not @files_with_star_import.has(node.file)
}

// Whether a node is sure to mean this name of a module that isn't given, however that's imported.
pub fn Names.is_from_module(self, node: Id, module_name: Str, name: Str) -> Bool {
  is_attribute = node.kind == :attribute
  variable = @variable(if is_attribute { node.children[0] } else { node }) else return false
  not variable.bindings.is_empty() and variable.bindings.all(binding => {
    imported = binding.parent
    imported.kind == :imported
      and if is_attribute {
        imported.parent.kind == :import_statement
          and imported.text == module_name
          and node.text == name
      } else {
        imported.parent.text == module_name and imported.text == name
      }
  })
}

// Returns the name of the builtin that a call calls.
pub fn Names.called_builtin(self, call: Id) -> Str? {
  if call.kind != :call { return none }

  callee = @tree.child(call, :callee)
  if callee.kind == :name and @is_builtin_at(callee, callee.text) { callee.text } else { none }
}

// Returns the module, function, class or comprehension in which each node's names are looked up.
fn find_scopes(tree: Tree) -> SideTable<Id, Id> {
  var scopes = SideTable<Id, Id>.new()
  for node in tree.nodes {
    parent = node.parent
    scopes.push(match parent.kind {
      :module_file => parent
      :function | :lambda | :class if node.role == :body or node.kind == :parameter => parent
      :parameter => scopes[parent.parent]
      :clause if node.role == :iterable and parent.role == :body => scopes[parent.parent]
      :walrus if node.role == :target => outside_comprehensions(tree, scopes, scopes[parent])
      else => if is_comprehension(parent.kind) { parent } else { scopes[parent] }
    })
  }

  scopes
}

fn outside_comprehensions(tree: Tree, scopes: SideTable<Id, Id>, inner: Id) -> Id {
  var scope = inner
  while is_comprehension(scope.kind) { scope = scopes[scope] }
  scope
}

fn Names.root_of(self, node: Id) -> Id { @tree.files[node.file].root }

fn Names.declare_variables(edit self) {
  for id: Id, node in @tree.nodes {
    if node.access == :declare { @declarations[(@scopes[id], node.text)] = node.parent }
    if node.kind == :imported and node.text == "*" { @files_with_star_import.add(node.file) }
    if node.parent.kind == :imported { @imported_as[(node.file, node.text)] = node.parent.text }
  }

  for id: Id, node in @tree.nodes {
    if node.kind is not :name | :parameter or node.access is :load | :declare { continue }

    var scope = @scopes[id]
    if @declarations.get((scope, node.text)) is some(declaration) {
      if declaration.kind == :nonlocal_statement { continue }
      scope = @root_of(id)
    }

    if not @by_name.has((scope, node.text)) {
      @by_name[(scope, node.text)] = VariableId(@variables.size)
      @variables.push(Variable { name: node.text, scope })
    }
  }
}

fn Names.look_up(self, innermost: Id, name: Str) -> VariableId? {
  var key: (Id, Text) = (innermost, name)
  while key.0.kind != :module_file {
    // A class's names are hidden from the functions and comprehensions inside it.
    if key.0 == innermost or key.0.kind != :class {
      if @by_name.get(key) is some(found) { return found }
      if @declarations.get(key) is some(statement) and statement.kind == :global_statement { break }
    }

    key.0 = @scopes[key.0]
  }

  key.0 = @root_of(innermost)
  try @by_name.get(key)
}

fn Names.resolve_names(edit self) {
  for id: Id, node in @tree.nodes {
    is_imported_value = @tree.value_imported_in_class(node.parent) == id
    if node.kind is :name | :parameter and node.access != :declare and not is_imported_value {
      @meanings[id] = @look_up(@scopes[id], node.text)
    }
  }
}

fn Names.list_mentions(edit self) {
  for id: Id, node in @tree.nodes {
    meaning = @meanings[id] else continue
    @variables[meaning].mentions.push(id)
    if node.access != :load and not @is_followed_import(id) {
      @variables[meaning].bindings.push(id)
    }
  }
}

fn Names.expose(edit self, variable: VariableId?, cause: Id) {
  id = @imports.original(variable else return)
  if @variables[id].exposed_by is not none { return }

  @variables[id].exposed_by = cause
  if @imports.modules.get(id) is some(file) { @expose_module(file, cause) }
}

// The variables that some code can reach by names that are only known at run time.
type Reach = scope(Id) | all_globals | all_variables

fn Names.reach_of(self, node: Id) -> List<Reach> {
  if node.kind is not :name | :attribute | :imported { return [] }

  owner = @module_of(node)
  if reaches_any_module(owner, node.text) or @may_time_text(node) { return [:all_globals] }

  is_builtin = (node.kind == :name and @meanings[node] is none) or owner == "builtins"
  has_argument = node.role == :callee and node.parent.children.size > 1
  match node.text {
    "*" => [:scope(@root_of(node))]
    "globals" if is_builtin => [:scope(@root_of(node))]
    "eval" | "locals" if is_builtin => @enclosing_scopes(node)
    "exec" if is_builtin => @enclosing_scopes(node) + [:all_globals]
    "vars" if is_builtin and not has_argument => @enclosing_scopes(node)
    "f_locals" => [:all_variables]
    else => []
  }
}

// These hand over a module, or run code from a file or a string.
table reaches_any_module(owner: Str, name: Str) -> Bool {
  _                                | "__main__" or "__globals__" or "f_globals" => true
  _                                | "__import__" or "import_module"  => true
  _                                | "exec_module" or "load_module" or "load_source" => true
  "sys"                            | "modules"                        => true
  "inspect"                        | "getmodule"                      => true
  "pkgutil"                        | "resolve_name"                   => true
  "pydoc"                          | "locate"                         => true
  "runpy"                          | "run_path" or "run_module"       => true
  "cProfile" or "profile" or "pdb" | "run"                            => true
  "doctest"                        | "testmod" or "testfile"          => true
  "doctest"                        | "DocTestSuite" or "DocFileSuite" => true
  "doctest"                        | "DocTestFinder" or "run_docstring_examples" => true
  _                                | _                                => false
}

// Returns the name of the module that an attribute or an import may take a name from, or "".
fn Names.module_of(self, node: Id) -> Str {
  match node.kind {
    :imported => node.parent.text
    :attribute => {
      owner = node.children[0]
      @imported_as.get((node.file, owner.text)) else owner.text
    }
    else => ""
  }
}

fn Names.enclosing_scopes(self, node: Id) -> List<Reach> {
  var scopes = List<Reach>(), inner = node
  while inner.kind != :module_file {
    inner = @scopes[inner]
    scopes.push(:scope(inner))
  }

  scopes
}

fn Names.find_exposed(edit self) {
  var causes = Map<Reach, Id>()
  for id: Id, node in @tree.nodes {
    for reach in @reach_of(id) { _ = causes.get_or_insert(reach, id) }
    if node.kind == :name and node.text == "__all__" { @expose_exports(node.statement) }
    if node.kind == :name and node.text.starts_with("__") { @expose_private(id) }

    // Until a class's variable is assigned, its name means the global.
    is_read = (node.access == :load and not @tree.extends_property(node.parent))
      or node.parent.kind == :augmented_assign
    if is_read
        and @variable(id)?.scope.kind == :class
        and @look_up(@root_of(id), node.text) is some(global) {
      @expose(@meanings[id], id)
      @expose(global, id)
    }
  }

  for at in 0..@variables.size {
    scope = @variables[at].scope
    widest: Reach = if scope.kind == :module_file { :all_globals } else { :all_variables }
    for reach in [Reach.scope(scope), widest, :all_variables] {
      if causes.get(reach) is some(cause) { @expose(VariableId(at), cause) }
    }
  }
}

pub fn Names.is_in_class_body(self, node: Id) -> Bool { @scopes[node].kind == :class }

pub fn Names.class_around(self, node: Id) -> Id? {
  var scope = @scopes[node]
  while scope.kind is not :class | :module_file { scope = @scopes[scope] }
  if scope.kind == :class { scope } else { none }
}

// Inside a class C, Python reads `__x` as `_C__x`.
pub fn Names.real_name(self, name: Id) -> Text {
  if not name.text.starts_with("__") or name.text.ends_with("__") { return name.text }

  class = @class_around(name) else return name.text
  "_{class.text[class.text.skip(0, "_")..]}{name.text}"
}

fn Names.expose_private(edit self, name: Id) {
  real_name = @real_name(name)
  if real_name != name.text { @expose(@look_up(@scopes[name], real_name), name) }
}

fn Names.expose_exports(edit self, statement: Id) {
  for at in Int(statement)..=Int(statement.last) {
    node = Id(at)
    if node.kind == :string { @expose(@look_up(@root_of(node), node.unquoted()), node) }
  }
}
