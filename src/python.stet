// Parses Python with Python's own ast module. python.py answers the port.

// What a node is. Most are a class of the ast module, and `other` stands for the remaining ones.
pub type Kind =
  | module_file
  | function
  | lambda
  | class
  | parameter
  | assign
  | annotated_assign
  | augmented_assign
  | delete
  | expression_statement
  | return_statement
  | raise_statement
  | break_statement
  | continue_statement
  | assert_statement
  | if_statement
  | for_loop
  | while_loop
  | try_statement
  | handler  // an `except` and its body
  | with_statement
  | match_statement
  | match_case
  | global_statement
  | nonlocal_statement
  | import_statement
  | from_import
  | imported  // one name of an import statement
  | name
  | attribute
  | subscript
  | slice
  | call
  | keyword
  | starred
  | compare
  | bool_operation
  | binary_operation
  | unary_operation
  | conditional
  | walrus
  | suspend  // yield, yield from or await
  | string
  | integer
  | none_constant
  | other_constant
  | formatted_value  // a field of an f-string
  | list
  | tuple
  | set
  | dict
  | list_comprehension
  | set_comprehension
  | dict_comprehension
  | generator
  | clause  // one `for` of a comprehension, which holds all that it repeats
  | other

// What a node is to its parent. Most are a field of the ast module.
pub type Role =
  | body
  | else_body
  | final_body
  | test
  | target
  | value
  | iterable
  | element
  | callee
  | argument
  | keyword
  | left
  | right
  | index
  | decorator
  | annotation
  | default_value
  | positional_only
  | positional
  | keyword_only
  | other

pub type Access = load | store | delete | declare

// The nodes of a file come parent first. Every name that a statement binds, even that of a def or
// an import, is a `name` or a `parameter` with `store` access. In a class's body, an import is an
// assignment, whose value is a second `name` that stands for what's imported.
pub data ParsedNode {
  kind: Kind,
  role: Role,
  access: Access,
  parent: Size,  // The first node is the module, which is its own parent.
  start: Size,   // These are offsets in bytes.
  end: Size,
  is_async: Bool,
  text: Text,  // an identifier, a module, a literal as Python code, or operators such as "NotIn"
}

pub data Parsed {
  source: Text,  // the file, decoded as Python would
  nodes: List<ParsedNode>,
}

pub data NotPython { line: Size, message: Text }

pub port Python {
  parse(contents: [u8]) readonly -> Parsed fails NotPython
  is_standard_module(name: Str) readonly -> Bool
}
