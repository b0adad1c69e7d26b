import ./samples { find, parse }

const heading = """
  class A:
    def __init__(self, held=None): self.held = held
    def same(self): return self
    @classmethod
    def make(cls): return cls()
    @staticmethod
    def first(a): return a
  class B(A): pass
  A.make(); B().same(); A.first(None)

  """

// Returns what the last statement's value may be.
fn values_of_last(sample: Str) -> Text {
  tree = parse(heading + sample)
  names = Names(tree)
  calls = Calls.of_functions(names)
  statement = tree.nodes[0].children.last() else panic("the sample has statements")
  track(calls)
    .values_in(:node(tree.child(statement, :value)))
    .map(value => match value {
      :object(class) => copy tree.nodes[class].text
      :class(class) => "class {tree.nodes[class].text}"
      else => "?"
    })
    .sorted()
    .join(" ")
}

test values_of_last {
  "a = A() if c else None\nb = a or B()\nb" => "A B"
  "def f(a): return a\nf(a=B())"            => "B"
  "def f(): return A(), B()\na, b = f()\nb" => "B"
  "A(B()).held"                             => "B"
  "A.first(B())"                            => "B"
  "type(B())"                               => "class B"
  "B().__class__()"                         => "B"
  "class C(A):\n  def same(self): return super().first(B())\nC().same()" => "B"
  "class C:\n  shared = A()\nclass D(C): pass\nD().shared" => "A"
  "a = A() if c else load()\na"             => "? A"
  "a, *b = A(), B()\na"                     => "?"
  "[A()][0]"                                => "?"
  "save(A())\nA().held"                     => "?"
}

test "an object is followed through special methods and properties" {
  (method, use) = each(
    ("def __add__(self, a): return a", "C() + B()"),
    ("def __ror__(self, a): return B()", "None | C()"),
    ("def __neg__(self): return B()", "-C()"),
    ("def __isub__(self, a): self.b = a; return self", "c = C(); c -= B(); c.b"),
    ("def __gt__(self, a): self.b = a", "c = C(); B() < c; c.b"),
    ("def __contains__(self, a): self.b = a", "c = C(); B() in c; c.b"),
    ("def __call__(self, a): return a", "C()(B())"),
    ("def __enter__(self): return B()", "with C() as b: pass\nb"),
    ("@property\n  def b(self): return B()", "C().b"),
    (
      "@property\n  def a(self): pass\n  @a.setter\n  def a(self, b): self.b = b",
      "c = C(); c.a = B(); c.b",
    ),
  )
  expect values_of_last("class C:\n  {method}\n{use}") == "B"
}

// Checks that C's objects go out of sight on the line that ends with "#!", if there's one.
fn check_sight(source: Str) {
  tree = parse(source)
  names = Names(tree)
  calls = Calls.of_functions(names)
  class = calls.classes.all.keys().first_where(id => tree.nodes[id].text == "C")
    else panic("the sample has a class C")
  expect track(calls).sight.causes.get(:objects(class)).map(cause => tree.line(cause) - 1)
    == source.lines().find_where(line => line.ends_with("#!"))
}

const made = "class C:\n  def same(self): return self\n  def f(self): pass\nc = C().same()"

test "an object goes out of sight where unseen code can get it" {
  route = each(
    "save(c)",
    "save(C)",
    "save(c.f)",
    "save(type(c))",
    "a.b = c",
    "a[0] = c",
    "a[c]",
    "a = [c]",
    "a = c, 1",
    "a = lambda: c",
    "def g(): return c",
    "def g(): yield c",
    "print(1, file=c)",
    "vars(c)",
    "'\{0.a}'.format(c)",
    "dict(c)",
    "getattr(c, a)",
    "c.__dict__",
    "c.f = a",
    "C.g = lambda self: 0",
    "C.g = a; c.g()",
    "class F:\n  def __get__(self, a, b): pass\nC.g = F()",
    "eval(a)",
    "__all__ = ['C']",
    "class D(mixed(C)): pass",
  )
  check_sight("{made}\n{route} #!\nsave(a)")
}

test "looking at an object leaves it in sight" {
  use = each(
    "print(c, f'\{c}', str(c), len(c), not c, c is None)",
    "for a in c: print(*c, sorted(c))",
    "isinstance(c, (C, int)); type(c) == C; type(c).__name__",
    "def g(a: Optional[C]) -> C | None: pass\ng(c)",
    "class D(C): pass\nD()",
    "class D:\n  def g(self, a): a.f()\nD().g(c)",
    "a, b = c, 1",
    "a in c; c in a; c == a; c[a]; -c + a; c += a",
    "'%s %s' % (c, a); '\{:.2}.'.format(c)",
    "with c as a: pass",
    "sorted(a, key=c.f)",
  )
  check_sight("{made}\n{use}")
}

test "an object is out of sight along with what holds it, from the first line that does it" {
  holder = "class D:\n  def __init__(self, c): self.c = c"
  check_sight(
    each(
      "{holder}\n{made}\nd = D(c)\nsave(d) #!\nsave(c)",
      "{holder}\n{made}\nd = D(c)\nsave(c) #!\nsave(d)",
      "{made}\nclass D:\n  shared = c\nclass E(D): pass\nsave(E()) #!",
      "class B: pass\nclass C(B): pass\nC()\nsave(B) #!",
      "class B(Unseen): pass #!\nclass C(B): pass\nC()",
      "class C:\n  def __iter__(self): return self\nfor a in C(): pass\nsave(iter(C())) #!",
      "class C:\n  def __getitem__(self, a): return self #!\nC()",
      "class C: #!\n  def f(self): pass",
      "class C:\n  def f(self): return self #!\nC()",
      "class F:\n  def __get__(self, a, b): pass\nclass C:\n  f = F() #!\nC()",
    )
  )
}

// Lists the lines of each attribute named xs, and after a "!" the line that exposes it.
fn attributes_named_xs(source: Str) -> Text {
  tree = parse(source)
  names = Names(tree)
  found = Calls(names).objects.attributes.filter((first, _) => tree.nodes[first].text == "xs")
  found.values()
    .map(attribute => {
      lines = attribute.mentions.map(mention => "{tree.line(mention)}").join(" ")
      lines + (attribute.exposed_by.map(cause => " !{tree.line(cause)}") else "")
    })
    .sorted()
    .join(", ")
}

test "unrelated classes' attributes are apart, unless one expression may be an object of either" {
  classes = "class A:\n  def __init__(self): self.xs = []\nclass B:\n  xs = []\na, b = A(), B()"
  for (use, expected) in [
    ("a.xs\nb.xs\nload().xs", "2 6, 4 7"),
    ("B.xs\nclass C(B): pass\nC().xs", "2, 4 6 8"),
    ("(a or b).xs", "2 4 6"),
    ("b.xs\nc = a or b", "2 4 6"),
    ("if a and load() or b: pass", "2, 4"),
    ("c = a or load()", "2 !6, 4"),
    ("(a or '').xs", "2 6 !6, 4"),
    ("a.xs\nsave(b)", "2 6, 4 !7"),
  ] {
    expect attributes_named_xs("{classes}\n{use}") == expected
  }
}

test attributes_named_xs {
  "class A: pass\nclass B(A): pass\nclass C(A): pass\nB().xs = 1\nC().xs = 1" => "4, 5"
  "class A:\n  xs = []\nclass B(A):\n  xs = []\nA().xs\nB().xs" => "2 5, 4 6"
  "class A:\n  xs: list\nA().xs = A().xs"                       => "2 3 3"
  "class A:\n  xs = []\n  locals()\nA()"                        => "2 !3"
  "xs = []\nclass A:\n  xs = xs\nA()"                           => "3 3 !3"
  "class A: pass\nA().xs"                                       => "2 !2"
}

test "once there's no room, an object that joins a crowd goes out of sight, and no other does" {
  kinds = List.filled_by(crowd_size + 4, at => "class Kind{at}(Base): pass\nKind{at}().f()\n")
  tree = parse("class Base:\n  def f(self): -self.a\n{kinds.join("")}class C: pass\nC()")
  names = Names(tree)
  calls = Calls.of_functions(names)
  for room in [0, 100] {
    tracker = track(calls, room)
    lost = calls.classes.all.keys().filter(class => tracker.sight.causes.has(:objects(class)))
    expect lost.size == if room == 0 { 4 } else { 0 }
    expect lost.all(class => tree.nodes[class].text.starts_with("Kind"))

    // What's read from such an object may have special methods too.
    expect tracker.found.hooks.has(find(tree, 2, "self.a")) == (room == 0)
  }
}
