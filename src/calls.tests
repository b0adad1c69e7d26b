import ./samples { find, parse }

fn depth_of_x(source: Str, line: Int) -> Int {
  tree = parse(source)
  names = Names(tree)
  Calls(names).depth(find(tree, line, "x"))
}

test depth_of_x {
  "for a in x: pass", 1                            => 0
  "for a in b: pass\nelse: x", 2                   => 0
  "while x: pass", 1                               => 1
  "for a in b:\n  [x for c in d for e in f]", 2    => 3
  "[0 for c in d for e in x]", 1                   => 1
  "filter(lambda a: a in x, b)", 1                 => 1
  "for a in b:\n  def f(): x", 2                   => 0
  "def f(): x\nf()\nfor a in b: f()", 1            => 1
  "def f():\n  while a: x\ndef g():\n  while a: f()\nwhile a: g()", 2 => 3
  "def f(): x; g()\ndef g(): f()\nwhile a: g()", 1 => 2
}

fn is_f_open(source: Str) -> Bool {
  tree = parse(source)
  names = Names(tree)
  Calls(names).functions
    .any((definition, function) => { tree.nodes[definition].text == "f" and function.is_open })
}

test is_f_open {
  "def f(a): pass\nf(1)"               => false
  "def f(a): pass"                     => true
  "def f(a): f(a)"                     => true
  "def f(a): pass\nf(1)\nmap(f, b)"    => true
  "def f(a): pass\nf(*b)"              => true
  "def f(a): pass\nf(**b)"             => true
  "def f(a): pass\nf = g\nf(1)"        => true
  "@cache\ndef f(a): pass\nf(1)"       => true
  "class C:\n  def f(a): pass\n  f(1)" => true
}

test "arguments reach their parameters" {
  tree = parse("def f(a, /, b, *rest, c, **more): pass\nf(p, q, r, c=s, a=t)\nf(*u, v)")
  names = Names(tree)
  calls = Calls(names)
  arguments = [(2, "p"), (2, "q"), (2, "r"), (2, "s"), (2, "t"), (3, "v")]
  reached = arguments.map(((line, name)) => {
    calls.parameter_for(find(tree, line, name)).map(id => copy tree.nodes[id].text) else "-"
  })

  expect reached.join(" ") == "a b - c - -"
}
