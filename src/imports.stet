// Follows imports from one of the given scripts to another. Whatever an import might reach, and
// can't be followed to for certain, is exposed.
part of names

type Imports {
  originals: Map<VariableId, VariableId> = Map(),  // what `from m import x` is another name for
  modules: Map<VariableId, Size> = Map(),          // the file that `import m` names
  held_by_classes: Map<Id, Size> = Map(),          // the same, for an import in a class's body
  followed: Set<Id> = Set(),
}

fn Imports.original(self, variable: VariableId) -> VariableId {
  var id = variable
  while @originals.get(id) is some(next) { id = next }
  id
}

// Whether this is the name that an import binds, or its value in a class's body, and it stands for
// something in a given script.
pub fn Names.is_followed_import(self, node: Id) -> Bool { @imports.followed.has(node) }

// Whether a name or an attribute stands for one of the given scripts.
pub fn Names.is_module(self, node: Id) -> Bool {
  @meanings[node] is some(variable) and @imports.modules.has(variable)
}

type Layout {
  files: Map<Text, Size> = Map(),
  packages: Set<Text> = Set(),              // the names of folders that may be imported
  namesakes: Map<Text, Set<Size>> = Map(),  // the files that "a.b" may mean, on any search path
  is_path_changed: Bool = false,            // whether a script may change that path
  package_members: Set<Size> = Set(),       // the files that may run as part of a package
}

fn Layout.add_file(edit self, name: Str, file: Size) {
  @files[name] = file
  parts = name.trim_suffix(".py").trim_suffix("/__init__").split('/').list()
  for first in 0..parts.size {
    @namesakes.get_or_insert(parts[first..].join("."), Set()).add(file)
  }
}

fn Names.find_layout(self) -> Layout {
  var layout = Layout { package_members: @find_package_members() }
  for at, file in @tree.files {
    for name in file.names() { layout.add_file(name, at) }
  }

  for id: Id, node in @tree.nodes {
    if node.text is "path" | "*" and @module_of(id) == "sys" { layout.is_path_changed = true }
    if node.kind is not :imported | :from_import { continue }

    layout.packages.extend(node.text.split('.').filter(part => part != "").map(part => copy part))
    if node.text.starts_with(".") {
      for name in @tree.files[node.file].names() {
        layout.packages.add(folders_of(name).last() else "")
      }
    }
  }

  layout
}

fn folders_of(file_name: Str) -> List<Str> {
  var folders = file_name.split('/').list()
  _ = folders.pop()
  folders
}

// Returns the module that a file imports, if that's the same under each of the file's names.
fn Layout.find_module(self, importer: File, module_name: Str) -> Size? {
  found = @find_from(importer.name, module_name)
  if importer.other_names.all(name => @find_from(name, module_name) == found) {
    found
  } else {
    none
  }
}

// Finds a module, such as "a.b" or "..c", in the importer's folder or the nearest one above it.
// Returns none if Python may well take another.
fn Layout.find_from(self, importer: Str, module_name: Str) -> Size? {
  dots = module_name.skip(0, ".")
  var folders = folders_of(importer)
  is_in_package = @packages.has(folders.last() else "")
  own_depth = folders.size
  depth = Size.of(folders.size + 1 - max(dots, 1)) else return none
  if folders[depth..].has("..") { return none }  // Dropping a `..` goes down, not up.

  folders.truncate(depth)
  parts = module_name.split('.').filter(part => part != "")
  loop {
    stem = (copy folders + copy parts).join("/")
    if (@files.get("{stem}/__init__.py") else @files.get("{stem}.py")) is some(file) {
      if dots > 0 { return file }

      // Python doesn't look inside a package for an absolute import, unless it's run from there.
      if @packages.has(folders.last() else "") {
        is_beside =
          folders.size == own_depth and parts.size == 1 and @files.get("{stem}.py") == file
        is_run_from_there = @files.get(importer) is some(at) and not @package_members.has(at)
        is_sure = is_beside and is_run_from_there and not @is_path_changed
        return if is_sure and not @is_ambiguous(module_name) { file } else { none }
      }

      is_first_on_path = not @is_path_changed and (is_in_package or folders.size == own_depth)
      return if is_first_on_path or not @is_ambiguous(module_name) { file } else { none }
    }

    if dots > 0 or folders.pop() is none { return none }
  }
}

fn Layout.is_ambiguous(self, module_name: Str) -> Bool {
  @namesakes.get(module_name)?.size != 1 or Python.is_standard_module(module_name.cut('.').0)
}

fn Names.top_level(self, file: Size, name: Str) -> VariableId? {
  @look_up(@tree.files[file].root, name)
}

// Returns the submodule that `from package import name` could mean.
fn full_name(package: Str, name: Str) -> Text {
  if package.ends_with(".") { package + name } else { "{package}.{name}" }
}

// What an import takes from the given scripts.
type Taken = variable(VariableId) | script(Size)

fn Names.find_taken(self, layout: Layout, imported: Id) -> Taken? {
  importer = @tree.files[imported.file]
  var module_name = copy imported.text
  if imported.parent.kind == :from_import {
    from = imported.parent.text
    module_name = full_name(from, imported.text)
    if layout.find_module(importer, from) is some(file)
        and @top_level(file, imported.text) is some(original) {
      // In a package, the name could mean a variable or a submodule.
      if layout.find_module(importer, module_name) is not none { return none }

      return :variable(original)
    }
  } else if module_name.starts_with("{imported.children[0].text}.") {
    return none  // `import a.b` binds the package a.
  }

  file = try layout.find_module(importer, module_name)
  if @tree.files[file].is_package() { none } else { :script(file) }
}

// Links the name that an import binds to what it imports.
fn Names.follow_import(edit self, layout: Layout, name: Id, bound: VariableId) {
  match @find_taken(layout, name.parent) else return {
    :variable(original) if @imports.original(original) == bound => return
    :variable(original) => @imports.originals[bound] = original
    :script(file) => @imports.modules[bound] = file
  }

  @imports.followed.add(name)
}

// A class keeps a variable of its own, so it's the import's value that's linked.
fn Names.follow_into_class(edit self, layout: Layout, value: Id) {
  match @find_taken(layout, value.parent) else return {
    :variable(original) => @meanings[value] = original
    :script(file) => @imports.held_by_classes[value] = file
  }

  @imports.followed.add(value)
}

fn Names.follow_imports(edit self) {
  layout = @find_layout()
  var binding_counts = Map<VariableId, Int>()
  for id: Id, node in @tree.nodes {
    if node.access != :load and @meanings[id] is some(bound) { binding_counts.increment(bound) }
  }

  for id: Id, node in @tree.nodes {
    if node.kind != :imported { continue }

    if @tree.value_imported_in_class(id) is some(value) {
      @follow_into_class(layout, value)
    } else if @tree.find_child(id, :target) is some(name) and @meanings[name] is some(bound) {
      if binding_counts.get(bound) == 1 { @follow_import(layout, name, bound) }
    }
  }

  // In `a.b.c`, each attribute depends on the node after it.
  for at in reverse 0..@tree.nodes.size {
    id = Id(at)
    meaning = (@meanings[id] else @module_attribute(id)) else continue
    @meanings[id] = @imports.original(meaning)
  }
}

fn Names.module_attribute(self, node: Id) -> VariableId? {
  if node.kind != :attribute { return none }

  file = try @imports.modules.get(try @meanings[@tree.child(node, :value)])
  @top_level(file, node.text)
}

fn Names.expose_module(edit self, file: Size, cause: Id) {
  first = @variables.partition_point(variable => variable.scope.file < file)
  end = @variables.partition_point(variable => variable.scope.file <= file)
  for at in first..end {
    if @variables[at].scope.kind == :module_file { @expose(VariableId(at), cause) }
  }
}

fn Names.expose_imported(edit self) {
  // Python's search path isn't known, so any file or folder of the right name might be meant.
  var files_by_part = Map<Text, List<Size>>()
  for at, file in @tree.files {
    for name in file.names() {
      for part in name.trim_suffix(".py").split('/') {
        files_by_part.get_or_insert(part, []).push(at)
      }
    }
  }

  // The paths may not give a package's name, as in `adviser .`, so any import might mean it.
  nameless = (files_by_part.get("__init__") else []).filter(file => {
    folders_of(@tree.files[file].name).last() is none | some("..")
  })

  for id: Id, node in @tree.nodes {
    if node.kind == :imported and not node.children.any(name => @is_followed_import(name)) {
      @expose_candidates(files_by_part, id)
      if node.parent.kind == :from_import {
        for file in nameless { @expose_taken(file, id) }
      }
    }

    if not nameless.is_empty() and @is_attribute_of_unknown_module(id) {
      for file in nameless { @expose_taken(file, id) }
      for file in files_by_part.get(node.text) else [] { @expose_module(file, id) }
    }

    if @may_be_submodule(id) {
      for file in files_by_part.get(node.text) else [] { @expose_module(file, id) }
    }

    if @imports.held_by_classes.get(id) is some(file) { @expose_module(file, id) }

    meaning = @meanings[id] else continue
    if node.kind == :attribute and node.access != :load { @expose(meaning, id) }

    // A module that's passed around takes all of its variables with it.
    is_followed = node.parent.kind == :attribute and @meanings[node.parent] is not none
    if @is_module(id) and node.access == :load and not is_followed { @expose(meaning, id) }
  }
}

fn Names.expose_candidates(edit self, files_by_part: Map<Text, List<Size>>, imported: Id) {
  for part in imported.text.split('.') {
    for file in files_by_part.get(part) else continue { @expose_module(file, imported) }
  }

  if imported.parent.kind != :from_import { return }

  (_, some(last_part)) = ".{imported.parent.text}".cut_last('.') else panic("it starts with a dot")
  for file in files_by_part.get(if last_part == "" { "__init__" } else { last_part }) else return {
    @expose_taken(file, imported)
  }
}

// Exposes what an attribute or a `from` import would take from a file.
fn Names.expose_taken(edit self, file: Size, taker: Id) {
  if taker.text == "*" {
    @expose_module(file, taker)
  } else {
    @expose(@top_level(file, taker.text), taker)
  }
}

// A package gets a variable for each submodule that's imported, with no statement to bind it.
fn Names.may_be_submodule(self, node: Id) -> Bool {
  node.kind == :name and @meanings[node] is none and @tree.files[node.file].is_package()
}

pub fn Names.is_attribute_of_unknown_module(self, node: Id) -> Bool {
  if node.kind != :attribute { return false }

  owner = @variable(node.children[0]) else return false
  owner.bindings.any(binding => binding.parent.parent.kind == :import_statement)
}
