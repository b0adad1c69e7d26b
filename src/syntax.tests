import ./python { NotPython }
import ./samples { find, parse }

test "offsets count bytes, whatever ends the lines" {
  tree = parse("é = 'ü'; a = []\r\nb = [1]\rc = [2]\n\u{c}d = [3]")
  for (line, source) in [(1, "[]"), (2, "[1]"), (3, "[2]"), (4, "[3]")] {
    expect tree.nodes[find(tree, line, source)].kind == :list
  }
}

test "a file is decoded as Python would" {
  var tree = Tree()
  tree.add("old.py", concat(["# coding: latin-1\nx = ['", [0xe9], "', y]\n"]))
  tree.add("marked.py", concat([[0xef, 0xbb, 0xbf], "z = 1\n"]))
  expect tree.place(find(tree, 2, "y")) == "old.py:2"
  expect tree.place(find(tree, 1, "z")) == "marked.py:1"
}

test "every binding is a node" {
  tree = parse("""
    import a.b, c as d
    def e(f, *g, h=1): pass
    class I: pass
    try: pass
    except E as j: pass
    match x:
        case [k, *l]: pass
    """)
  bound = tree.nodes.filter(node => node.access == :store).map(node => node.text)
  expect bound.join(" ") == "a d e f h g I j k l"
}

test "a comprehension's clauses hold what they repeat" {
  tree = parse("y = [c for a in b if t for c in d]")
  inner = tree.nodes[find(tree, 1, "d")].parent
  expect tree.source(tree.child(inner, :element)) == "c"
  expect tree.holds(tree.nodes[find(tree, 1, "t")].parent, inner)
  expect tree.nodes[tree.nodes[inner].statement].kind == :assign
}

test "a sorted list of nodes is searched as a plain scan would" (picks: List<u8>) {
  tree = parse("f(a, [b, c])\nd = e")
  sorted = picks.map(pick => Id(Int(pick) % tree.nodes.size)).sorted()
  for id: Id, _ in tree.nodes {
    inside = sorted.filter(each => tree.holds(id, each))
    expect is_in_sorted(id, sorted) == sorted.has(id)
    expect tree.whole(id).holds_any(sorted) == (inside.size > 0)
    expect tree.whole(id).among(sorted) == inside
  }
}

// Returns the parameter of `def f(a, /, b, *c, d)` that a call passes x to.
fn parameter_for_x(call: Str, is_bound: Bool) -> Text? {
  tree = parse("def f(a, /, b, *c, d): pass\n{call}")
  function = tree.nodes[find(tree, 1, "pass")].parent
  tree.nodes[try tree.parameter_for(function, find(tree, 2, "x"), is_bound)].text
}

test parameter_for_x {
  "f(x)", false        => "a"
  "f(x)", true         => "b"
  "f(y, x, *z)", false => "b"
  "f(y, x)", true      => none
  "f(*y, x)", false    => none
  "f(d=x)", false      => "d"
  "f(a=x)", false      => none
  "f(**x)", false      => none
}

test "a name in quotes is the same however it's written" {
  written = each(`'a.b'`, `"a.b"`, `r"a.b"`, `"a" '.b'`, `"\x61.b"`)
  tree = parse(written)
  expect tree.nodes[find(tree, 1, written)].unquoted() == "a.b"
}

test "only an import in a class's body has a value" {
  tree = parse("import a\nclass C:\n  from m import b as c\n  def f(self): import d")
  var values = List<Text>()
  for id: Id, _ in tree.nodes {
    if tree.value_imported_in_class(id) is some(value) { values.push(tree.nodes[value].text) }
  }

  expect values == ["c"]
}

test "what isn't Python is refused" {
  expect parse("x = 1\ny = (") fails NotPython { line: 2, .. }
  expect parse("x = 1\u{0}") fails NotPython { .. }
  expect parse("# coding: rot13\n") fails NotPython { .. }
  expect parse("x = " + "-".repeat(100_000) + "1") fails NotPython { .. }
}
