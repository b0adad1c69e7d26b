import ./samples { find, parse, parse_files }

// Returns the names that can hold the value of `xs`, and whether that's sure to be a list.
fn follow(source: Str) -> Text {
  tree = parse("xs = []\n{source}")
  names = Names(tree)
  calls = Calls(names)
  flow = Flow(calls)
  xs = find(tree, 1, "xs")
  named = flow.members(xs).filter(id => tree.nodes[id].kind is :name | :attribute | :parameter)
  verdict = if flow.is_list(xs) { "list" } else { "unsure" }
  "{Set.of(named.map(id => copy tree.nodes[id].text)).keys().join(" ")}: {verdict}"
}

test follow {
  "a = b = xs\nc = (d := b)"                          => "xs a b c d: list"
  "a = xs if t else None\nb = a or []"                => "xs a b: list"
  "if xs and other: pass"                             => "xs: list"
  "a, b = xs, 1"                                      => "xs a: list"
  "a, *b = xs, 1"                                     => "xs: list"
  "def f(a, b=None): return a\nc = f(xs)"             => "xs a c: list"
  "def f(a=xs): pass\nf()"                            => "xs a: list"
  "def f(): return 1, xs\na, b = f()"                 => "xs b: list"
  "def f(): return 1, xs\na, b = f()\nc = f()"        => "xs: list"
  "def f(): return 1, xs\na, b = f()\nrun(f)"         => "xs: list"
  "def f(): return 1, xs\nc = a, b = f()"             => "xs: list"
  "def f():\n  if t: return pair\n  return 1, xs\na, b = f()" => "xs: list"
  "def f():\n  yield\n  return xs\na = f()"           => "xs: list"
  "def f(a): yield a\nb = f(xs)"                      => "xs a: list"
  "xs = xs[1:] + [1] * 3 + sorted(a)\nxs = xs.copy()" => "xs: list"
  "xs = line.split()\nxs += a\ndel xs"                => "xs: list"
  "import os\nxs = os.path.split(a)"                  => "xs: unsure"
  "import re\nxs = re.split(a, b)"                    => "xs: list"
  "class C:\n  def split(self): pass\nxs = a.split()" => "xs: unsure"
  "xs = xs + a"                                       => "xs: unsure"
  "xs = load()"                                       => "xs: unsure"
  "for xs in a: pass"                                 => "xs: unsure"
  "a.items = xs"                                      => "xs items: unsure"
  "def f(a): pass\nf(xs)\nrun(f)"                     => "xs a: unsure"
}

test "a module isn't a list, and nor is what its unseen functions return" {
  statement =
    each("import lib as m", "import os as m", "from lib import os as m", "from os import path as m")
  value = each("m", "m.copy()", "m.split(a)", "m.path.split(a)")
  function = "def f():\n  ys = {value}\n"
  is_import_first = each(true, false)
  user = if is_import_first { "{statement}\n{function}" } else { "\n{function}{statement}" }
  lib = "import os\nfrom database import copy, split"
  var files = [("a.py", user[..]), ("lib.py", lib)]
  if each(true, false) { files.reverse() }

  tree = parse_files(files)
  names = Names(tree)
  calls = Calls(names)
  expect not Flow(calls).is_list(find(tree, 3, "ys"))
}
