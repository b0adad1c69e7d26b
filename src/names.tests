import ./samples { find, parse, parse_files }

// Returns the line on which the variable `x` of this line is first bound.
fn home_of_x(source: Str, line: Int) -> Int? {
  tree = parse(source)
  names = Names(tree)
  variable = try names.variable(find(tree, line, "x"))
  tree.line(variable.bindings[0])
}

test home_of_x {
  "x = 1\ndef f():\n  print(x)", 3                                      => 1
  "x = 1\ndef f():\n  print(x)\n  x = 2", 3                             => 4
  "x = 1\ndef f():\n  global x\n  x = 2", 4                             => 1
  "x = 1\ndef f():\n  x = 2\n  def g():\n    nonlocal x\n    x = 3", 6  => 3
  "x = 1\ndef f():\n  x = 2\n  def g():\n    global x\n    print(x)", 6 => 1
  "x = 1\nclass C:\n  x = 2\n  def f(self): return x", 4                => 1
  "x = 1\ndef f(x=\n  x): pass", 3                                      => 1
  "x = 1\n[0 for x in\n  x]", 3                                         => 1
  "x = 1\n[0 for x in y for z in\n  x]", 3                              => 2
  "def f():\n  [(x := y) for y in z]\n  return x", 3                    => 2
  "def f(x): pass\nprint(x)", 2                                         => none
}

fn is_x_exposed(rest: Str) -> Bool {
  tree = parse("x = []\n{rest}")
  Names(tree).variable(find(tree, 1, "x"))?.exposed_by is not none
}

test is_x_exposed {
  "print(x, vars(options))"               => false
  "__all__ = ['y']"                       => false
  "__all__ = ['x']"                       => true
  "eval(text)"                            => true
  "print(vars())"                         => true
  "from other import *"                   => true
  "sys.modules[__name__].x"               => true
  "class C:\n  x = x"                     => true
  "class C:\n  from timeit import timeit" => true
}

test "only some reflection reaches a function's own variables" {
  for (rest, is_exposed) in [
    ("  globals(), import_module(a)", false),
    ("def g(): eval(a)", false),
    ("  locals()", true),
    ("def g(frame): frame.f_locals", true),
  ] {
    tree = parse("def f():\n  x = []\n{rest}")
    expect (Names(tree).variable(find(tree, 2, "x"))?.exposed_by is not none) == is_exposed
  }
}

test "a builtin can be hidden" {
  tree = parse("len(a)\ndef f(len):\n  len(b)")
  names = Names(tree)
  expect names.called_builtin(find(tree, 1, "len(a)")) == "len"
  expect names.called_builtin(find(tree, 3, "len(b)")) is none
}

// Says how the variable x of pkg/lib.py fares when a script imports it.
fn fate_of_x(importer: Str, source: Str) -> Text {
  again = if source.contains("again") { "import lib" } else { "" }
  fate_among([("pkg/lib.py", "x = []"), ("pkg/again.py", again), (importer, source)])
}

test fate_of_x {
  "pkg/a.py", "from lib import x\nx.pop()"          => "2 more"
  "pkg/a.py", "from .lib import x as y\ny.pop()"    => "2 more"
  "pkg/sub/a.py", "from .. import lib\nlib.x.pop()" => "1 more"
  "a.py", "import pkg.lib as m\nm.x.pop()"          => "1 more"
  "pkg/a.py", "import again\nagain.lib.x.pop()"     => "1 more"
  "pkg/a.py", "from json import x\nx.pop()"         => "0 more"
  "pkg/a.py", "from a import x"                     => "0 more"
  "pkg/a.py", "from lib import x\nx = 1"            => "exposed"
  "pkg/a.py", "from lib import *"                   => "exposed"
  "pkg/a.py", "import lib\nlib.x = 1"               => "exposed"
  "pkg/a.py", "import lib\ngetattr(lib, name)"      => "exposed"
  "pkg/a.py", "import again\nrun(again)"            => "exposed"
  "pkg/a.py", "import lib\neval(text)"              => "exposed"
  "a.py", "import pkg.lib"                          => "exposed"
  "a.py", "import pkg"                              => "exposed"
  "elsewhere/a.py", "from lib import x"             => "exposed"
}

// Says how the variable x of the first file fares.
fn fate_among(files: [(Str, Str)]) -> Text {
  tree = parse_files(files)
  names = Names(tree)
  x = names.variable(Id(2)) else panic("that's the first name")
  if x.exposed_by is none { "{x.mentions.size - 1} more" } else { "exposed" }
}

test "an import isn't followed to a file that Python may pass over" {
  top = ("lib.py", "x = []")
  inner = ("pkg/lib.py", "x = []")
  importer = ("pkg/a.py", "from lib import x")
  package_use = each(("b.py", "import pkg.a as a"), ("pkg/b.py", "from .a import y"))
  expect fate_among([top, inner, importer, package_use]) == "exposed"
  expect fate_among([inner, top, importer, package_use]) == "exposed"
  expect fate_among([inner, importer, package_use]) == "exposed"
  expect fate_among([top, importer, package_use]) == "1 more"
  expect fate_among([inner, top, importer]) == "1 more"
}

test "a package is imported before a module of the same name" {
  files = [("lib/__init__.py", "x = []"), ("lib.py", "x = []"), ("a.py", "from lib import x")]
  expect fate_among(files) == "1 more"
}

test "any import may mean a package whose folder has no name among the paths" {
  for (source, fate) in [
    ("from pkg import x", "exposed"),
    ("from pkg import *", "exposed"),
    ("import pkg\npkg.x.pop()", "exposed"),
    ("import os\nfrom sys import argv\nos.remove(argv[1])", "0 more"),
  ] {
    expect fate_among([(each("__init__.py", "../__init__.py"), "x = []"), ("a.py", source)]) == fate
  }

  user = ("a.py", "import pkg\npkg.lib.x.pop()")
  expect fate_among([("lib.py", "x = []"), ("__init__.py", "from .lib import f"), user])
    == "exposed"
}

test "a class reaches a variable by its private name" {
  expect fate_among([("a.py", "_C__x = []\nclass C:\n  def f(self): __x.pop()")]) == "exposed"
  expect fate_among([("a.py", "_C__x = []\nclass D:\n  def f(self): __x.pop()")]) == "0 more"
}

test "a name that's both a package's variable and its submodule isn't followed" {
  files = [("pkg/__init__.py", "x = []"), ("pkg/x.py", ""), ("a.py", "from pkg import x")]
  expect fate_among(files) == "exposed"
}

test "a script that runs another's file can reach its variables" {
  source = each(
    "exec(open('load.py').read())\nprint(x)",
    "import runpy\nprint(runpy.run_path('load.py')['x'])",
  )
  expect fate_among([("load.py", "x = []"), ("a.py", source)]) == "exposed"
}

test "an import isn't followed if the search path may lead to another module" {
  store = ("shared/store.py", "x = []")
  user = ("jobs/a.py", "import sys\nsys.path.insert(0, 'shared')\nfrom store import x")
  expect fate_among([store, ("store.py", "x = []"), user]) == "exposed"
  expect fate_among([("json.py", "x = []"), ("jobs/a.py", "from json import x")]) == "exposed"
}

// Returns the warnings about a.py's imports, when it's given with scripts/util.py and lib.py.
fn unfollowed_in(source: Str) -> Text {
  tree = parse_files([("a.py", source), ("scripts/util.py", "x = y = 1"), ("lib.py", "x = 1")])
  Names(tree)
    .unfollowed_imports()
    .map(each => "{tree.line(each.node)} {each.module_name}")
    .join(", ")
}

test unfollowed_in {
  "import lib\nfrom scripts.util import x"      => ""
  "from util import (\n  x,\n  y)"              => "1 util"
  "import util, os, scripts.util"               => "1 util, 1 scripts.util"
  "from lib import x, missing"                  => "1 lib"
  "def f():\n  from lib import *"               => "2 lib"
  "from installed.scripts.util import x"        => "1 installed.scripts.util"
  "from installed.lib import x\nimport scripts" => ""
}

test "an import in a package is followed to the script beside it, if nothing else can be meant" {
  user = ("tests/t.py", "from pkg.sub import y")
  lib = ("pkg/lib.py", "x = []")
  importer = ("pkg/a.py", "from lib import x")
  expect fate_among([lib, importer, user]) == "1 more"
  spoiler = each(
    ("old/lib.py", ""),
    ("old/lib/__init__.py", ""),
    ("b.py", "import sys\nprint(sys.path)"),
    ("b.py", "from installed.pkg.a import y"),
    ("pkg/sub/b.py", "from lib import x"),
    ("pkg/b.py", "from . import c\nfrom lib import x"),
  )
  expect fate_among([lib, importer, user, spoiler]) == "exposed"
  expect fate_among([("pkg/lib/__init__.py", "x = []"), importer, user]) == "exposed"
  expect fate_among([("pkg/json.py", "x = []"), ("pkg/a.py", "from json import x"), user])
    == "exposed"
}

test "a relative import doesn't take the current folder for the one above its parent" {
  files = [("../../lib.py", "x = []"), ("lib.py", "x = []"), ("../a.py", "from ..lib import x")]
  expect fate_among(files) == "exposed"
}

test "a relative import is followed to its own script or to none, from any current folder" {
  // There's a lib.py in each of four nested folders, and these are their depths.
  (current, importer, target) = (each(0..4), each(0..4), each(0..4))
  if target > importer { return }

  folders = [0, 1, 2, 3].map(depth => if depth < current {
    "../".repeat(current - depth)
  } else {
    "sub/".repeat(depth - current)
  })

  libs = folders.map(folder => "{folder}lib.py")
  script = "{folders[importer]}a.py"
  source = "from {".".repeat(importer - target + 1)}lib import x"
  var files: List<(Str, Str)> = [(libs[target], "x = []"), (script, source)]
  for depth, lib in libs {
    if depth != target { files.push((lib, "x = []")) }
  }

  expect fate_among(files) is "1 more" | "exposed"
}
