// Says which of the given scripts an import names, whether or not it can be followed to them.
part of names

// An import statement, or a call that imports, and the script that it names.
pub data Unfollowed { node: Id, module_name: Text }

// Returns the imports that name a given script, but aren't followed.
pub fn Names.unfollowed_imports(self) -> List<Unfollowed> {
  layout = @find_full_layout()
  var unfollowed = Set<Unfollowed>()
  for id: Id, node in @tree.nodes {
    if node.kind == :imported and node.children.any(name => @is_followed_import(name)) { continue }

    modules = @modules_named_by(id)
    module_name = modules.last_where(
      each => not layout.files_named(@tree.files[node.file], each).is_empty()
    ) else continue
    unfollowed.add(Unfollowed { node: node.parent, module_name })
  }

  unfollowed.keys()
}

// Returns the files that have a relative import, or that a script imports as part of a package.
fn Names.find_package_members(self) -> Set<Size> {
  layout = @find_full_layout()
  var members = Set<Size>(), starred = Set<Size>()
  for id: Id, node in @tree.nodes {
    if node.kind == :from_import and node.text.starts_with(".") { members.add(node.file) }
    for module_name in @modules_named_by(id) {
      files = layout.files_named(@tree.files[node.file], module_name)
      if module_name.has('.') { members.extend(files) }
      if node.text == "*" { starred.extend(files) }
    }
  }

  // A package's `__all__` can have `import *` import any of the scripts beside it.
  for at, file in @tree.files {
    packages = layout.files_named(file, ".")
    is_listed = packages.any(each => starred.has(each) and @top_level(each, "__all__") is not none)
    if is_listed or file.is_package() { members.add(at) }
  }

  members
}

// An import may name folders above those that were given, as `proj.util` does in `adviser .`.
fn Names.find_full_layout(self) -> Layout {
  var layout = Layout {}
  for at, file in @tree.files {
    for path in file.paths() { layout.add_file(path, at) }
  }

  layout
}

// Returns the modules that a node of an import may give access to, outermost first.
fn Names.modules_named_by(self, node: Id) -> List<Text> {
  parent = node.parent
  if node.kind == :imported and parent.kind == :from_import {
    return [parent.text, full_name(parent.text, node.text)]
  }

  is_dynamic = node.kind == :string
    and node.role == :argument
    and parent.children[0].text is "import_module" | "__import__"
    and parent.children[1] == node
  if node.kind != :imported and not is_dynamic { return [] }

  name = node.unquoted()
  var modules = List<Text>()
  for end in name.skip(0, ".")..name.size {
    if name[end] == '.' { modules.push(name[..end]) }
  }

  modules + [name]
}

// Returns the files that a module's name could mean, on any search path.
fn Layout.files_named(self, importer: File, module_name: Str) -> List<Size> {
  if module_name.starts_with(".") {
    return importer.paths().filter_map(path => @find_from(path, module_name))
  }

  if @namesakes.get(module_name) is some(files) { return files.keys() }

  // A project may be installed under another name than its folder has.
  (_, some(inner)) = module_name.cut('.') else return []
  if inner.has('.') and @files.get("{inner.replace(".", "/")}.py") is some(file) {
    [file]
  } else {
    []
  }
}
