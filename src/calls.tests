import ./samples { find, parse }

fn depth_of_x(source: Str, line: Int) -> Int {
  tree = parse(source)
  names = Names(tree)
  Calls(names).depth(find(tree, line, "x"))
}

test depth_of_x {
  "for a in x: pass", 1                            => 0
  "for a in b: pass\nelse: x", 2                   => 0
  "while x: pass", 1                               => 1
  "for a in b:\n  [x for c in d for e in f]", 2    => 3
  "[0 for c in d for e in x]", 1                   => 1
  "filter(lambda a: a in x, b)", 1                 => 1
  "for a in b:\n  def f(): x", 2                   => 0
  "def f(): x\nf()\nfor a in b: f()", 1            => 1
  "def f():\n  while a: x\ndef g():\n  while a: f()\nwhile a: g()", 2 => 3
  "def f(): x; g()\ndef g(): f()\nwhile a: g()", 1 => 2
}

test "a method runs where it's called, but a property or a special method has no such place" {
  for (method, use, depth) in [
    ("def f(self): x", "for a in b: C().f()", 1),
    ("def __init__(self): x", "for a in b: D()", 1),
    ("@staticmethod\n  def f(): x", "for a in b: [C.f() for c in d]", 2),
    ("@classmethod\n  def f(cls): x", "for a in b: D.f()", 1),
    ("def f(self): x", "for a in b: (C() if a else load()).f()", 1),
    ("def f(self): x", "for a in b: load().f()", 0),
    ("@property\n  def f(self): x", "for a in b: C().f", 0),
    ("def __len__(self): x", "for a in b: len(C())", 0),
  ] {
    source = "class C:\n  {method}\nclass D(C): pass\nC()\n{use}"
    expect depth_of_x(source, 1 + method.lines().size) == depth
  }
}

fn is_f_open(source: Str) -> Bool {
  tree = parse(source)
  names = Names(tree)
  Calls(names).functions
    .any((definition, function) => { tree.nodes[definition].text == "f" and function.is_open })
}

test is_f_open {
  "def f(a): pass\nf(1)"                               => false
  "def f(a): pass"                                     => true
  "def f(a): f(a)"                                     => true
  "def f(a): pass\nf(1)\nmap(f, b)"                    => true
  "def f(a): pass\nf(*b)"                              => true
  "def f(a): pass\nf(**b)"                             => true
  "def f(a): pass\nf = g\nf(1)"                        => true
  "@cache\ndef f(a): pass\nf(1)"                       => true
  "class C:\n  def f(a): pass\n  f(1)"                 => true
  "class C:\n  def f(a): pass\nC().f()"                => false
  "class C:\n  def f(a): pass\nC()"                    => true
  "class C:\n  def f(a): pass\nC().f(*b)"              => true
  "class C:\n  def f(a): pass\nC().f()\nmap(C().f, b)" => true
  "class C:\n  def f(a): pass\nC().f()\nsave(C())"     => true
}

test "arguments reach their parameters" {
  tree = parse("def f(a, /, b, *rest, c, **more): pass\nf(p, q, r, c=s, a=t)\nf(*u, v)")
  names = Names(tree)
  calls = Calls(names)
  arguments = [(2, "p"), (2, "q"), (2, "r"), (2, "s"), (2, "t"), (3, "v")]
  reached = arguments.map(((line, name)) => {
    calls.parameters_for(find(tree, line, name)).first().map(id => copy tree.nodes[id].text)
      else "-"
  })

  expect reached.join(" ") == "a b - c - -"
}

// Returns the values that `x` may have been given last where it's read, with "-" for none yet.
fn last_values(source: Str) -> Text {
  tree = parse(source)
  names = Names(tree)
  calls = Calls(names)
  x = names.variables.first_where(variable => variable.name == "x") else panic("it has an x")
  use = x.mentions.first_where(id => tree.nodes[id].access == :load) else panic("x is read")
  var values = List<Text>()
  _ = graph.reachable([Point.start(use)], point => {
    if point is :entry(_) { values.push("-") }
    if point is :end(node) and x.bindings.has(node) {
      values.push(tree.source(tree.child(tree.nodes[node].parent, :value)))
      return []
    }

    calls.before(point, Focus { sites: x.bindings, extra: use })
  })

  values.sorted().join(" ")
}

test last_values {
  "x = 1\nx = 2\nx\nx = 3"                                => "2"
  "x = 1\nx = f(x)"                                       => "1"
  "x = 1\ndef f(a=(x := 2)):\n  global x\n  x = 3\nx"     => "2"
  "x = 1\nif a: x = 2\nx"                                 => "1 2"
  "if a: x = 1\nelif b: raise c\nelse: x = 2\nx"          => "1 2"
  "a and (x := 1)\nx"                                     => "- 1"
  "if a and (x := 1): x"                                  => "1"
  "if not a or not (x := 1): raise b\nx"                  => "1"
  "for a in b:\n  x\n  x = 1\n  if c: continue\n  x = 2"  => "- 1 2"
  "for a in b:\n  x = 1\n  if c: break\n  x = 2\nelse: x = 3\nx" => "1 3"
  "while x: x = 1"                                        => "- 1"
  "while True:\n  x = 1\n  if a: break\nx"                => "1"
  "[(x := 1) for a in b if x]"                            => "- 1"
  "try: x = 1; x = 2\nexcept: x\nelse: x = 3"             => "- 1 2"
  "try: x = 1\nexcept: raise\nfinally: f()\nx"            => "1"
  "try: x = 1\nfinally: x"                                => "- 1"
  "while True:\n  try: x = 1; break\n  finally: x = 2\nx" => "2"
  "with open(a) as f: x = 1\nx"                           => "1"
  "with suppress(a): x = 1\nx"                            => "- 1"
  "match a:\n  case 1: x = 1\n  case _: x = 2\nx"         => "1 2"
  "match a:\n  case 1: x = 1\n  case _ if b: x = 2\nx"    => "- 1 2"
}

type Helper = Int where 0 <= it < 4

test "every function is led to from a module's code or from unseen code" (
  links: List<(Helper, Helper)>,
  starts: List<Helper>,
) {
  var source = ""
  for helper in 0..4 {
    called = links.filter(link => link.0 == helper).map(link => "f{link.1}()")
    source.add("def f{helper}(): [{called.join(", ")}]\n")
  }

  tree = parse(source + starts.map(helper => "f{helper}()\n").join(""))
  names = Names(tree)
  var entries = starts.map(helper => Int(helper))
  for helper, function in Calls(names).functions.values() {
    if function.is_open { entries.push(helper) }
  }

  reached = graph.reachable(
    entries,
    helper => links.filter(link => link.0 == helper).map(link => Int(link.1)),
  )
  expect reached.size == 4
}
