// Reads the fields of each dataclass, and which of its methods are generated from them.
part of classes

pub data Field {
  name: Id,
  declaration: Id? = none,  // its call of `field`
  default_value: Id? = none,
  factory: Id? = none,
  is_passed: Bool = true,  // whether the constructor takes it
  is_keyword_only: Bool = false,
  is_stored: Bool = true,  // An `InitVar` isn't.
  is_shown: Bool = true,
  is_compared: Bool = true,
}

type Dataclass { decorator: Id, fields: Map<Text, Field> = Map() }

// Returns the field that a name in a dataclass's body declares.
pub fn Classes.field(self, name: Id) -> read Field? {
  if name.role != :target or name.parent.kind != :annotated_assign { return none }

  field = try (try @dataclasses.get(name.parent.parent)).fields.get(@names.real_name(name))
  if field.name == name { field } else { none }
}

// Returns the field that a node helps to declare, as its `field(…)` or an argument of that.
pub fn Classes.field_around(self, node: Id) -> read Field? {
  if node.statement.kind != :annotated_assign { return none }

  @field(node.statement.children[0])
}

pub fn Classes.is_factory(self, node: Id) -> Bool { @field_around(node)?.factory == node }

pub fn Classes.declares_field(self, node: Id) -> Bool { @field_around(node)?.declaration == node }

pub fn Classes.has_field(self, class: Id, name: Str) -> Bool {
  @dataclasses.get(class)?.fields.has(name) == true
}

// Returns a class's fields in their order, with those that it inherits.
pub fn Classes.fields_of(self, class: Id) -> List<Field> {
  var fields = Map<Text, Field>()
  for ancestor in reverse @all[class].ancestors {
    for name, field in (@dataclasses.get(ancestor) else continue).fields { fields[name] = field }
  }

  fields.values()
}

// Whether `dataclass` gives a class this method, unless its body has one.
fn Classes.generates(self, class: Id, method: Str) -> Bool {
  match method {
    "__init__" => @has_option(class, "init", true)
    "__repr__" => @has_option(class, "repr", true)
    "__eq__" => @has_option(class, "eq", true)
    "__lt__" | "__le__" | "__gt__" | "__ge__" => @has_option(class, "order", false)
    else => false
  }
}

fn Classes.has_option(self, class: Id, name: Str, usual: Bool) -> Bool {
  @dataclasses.get(class) is some(dataclass) and (@flag(dataclass.decorator, name) else usual)
}

fn Classes.keyword(self, call: Id, name: Str) -> Id? {
  (try call.children.first_where(
    child => child.kind == :keyword and child.text == name
  )).children[0]
}

fn Classes.flag(self, call: Id, name: Str) -> Bool? {
  @tree().source(try @keyword(call, name)) == "True"
}

// Whether a node calls this function of the dataclasses module, with flags that are written out.
fn Classes.is_plain_call_of(self, call: Id, function: Str) -> Bool {
  call.kind == :call
    and @names.is_from_module(call.children[0], "dataclasses", function)
    and call.children[1..].all(keyword => {
      keyword.kind == :keyword and match keyword.text {
        "" => false
        "default" | "default_factory" | "metadata" | "hash" => true
        else => @tree().source(keyword.children[0]) is "True" | "False"
      }
    })
}

fn Classes.add_fields(edit self, class: Id) {
  decorator = @tree().children_as(class, :decorator).first_where(node => {
    @names.is_from_module(node, "dataclasses", "dataclass") or @is_plain_call_of(node, "dataclass")
  }) else return

  var dataclass = Dataclass { decorator }, is_keyword_only = @flag(decorator, "kw_only") else false
  for statement in @tree().children_as(class, :body) {
    if statement.kind != :annotated_assign or statement.children[0].kind != :name { continue }

    annotation = @tree().source(@tree().child(statement, :annotation))
    if annotation.contains("KW_ONLY") {
      is_keyword_only = true
    } else if not annotation.contains("ClassVar") {
      name = statement.children[0]
      field = Field { name, is_keyword_only, is_stored: not annotation.contains("InitVar") }
      dataclass.fields[@names.real_name(name)] = @with_options(field)
    }
  }

  @dataclasses[class] = dataclass
}

fn Classes.with_options(self, field: Field) -> Field {
  value = @tree().find_child(field.name.parent, :value) else return field
  if not @is_plain_call_of(value, "field") { return Field { ..field, default_value: value } }

  Field {
    ..field,
    declaration: value,
    default_value: @keyword(value, "default"),
    factory: @keyword(value, "default_factory"),
    is_passed: @flag(value, "init") else true,
    is_keyword_only: @flag(value, "kw_only") else field.is_keyword_only,
    is_shown: @flag(value, "repr") else true,
    is_compared: @flag(value, "compare") else true,
  }
}

// Whether a name in a dataclass's body may declare a field, in a way that can't be read.
fn Classes.obscures_fields(self, class: Id, name: Id) -> Bool {
  if not @dataclasses.has(class) { return false }
  if name.parent.kind == :annotated_assign and name.parent.parent != class { return true }

  @tree().find_child(name.parent, :value) is some(value)
    and value.kind == :call
    and value.children[0].text == "field"
    and not @declares_field(value)
}
