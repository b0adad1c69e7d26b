import ./samples { parse }

fn class_c(classes: Classes) -> Id {
  found = classes.all.keys().first_where(class => classes.tree().nodes[class].text == "C")
  found else panic("the sample has a class C")
}

fn ancestors_of_c(source: Str) -> Text {
  tree = parse("class A: pass\nclass B(A): pass\nclass D(A): pass\n{source}")
  names = Names(tree)
  classes = Classes(names)
  classes.all[class_c(classes)].ancestors.map(id => copy tree.nodes[id].text).join(" ")
}

test ancestors_of_c {
  "class C(object): pass"       => "C"
  "class C(B): pass"            => "C B A"
  "class C(D, B): pass"         => "C D B A"
  "class C(B, Unseen, D): pass" => "C B Unseen D A"
  "class C(A, B): pass"         => "C A B"
  "class C(C): pass"            => "C C"
  "B = other\nclass C(B): pass" => "C B"
}

// Returns the lines of the methods that `C().f` may mean, and "?" if it may be an unseen one.
fn meanings_of_f(source: Str) -> Text {
  tree = parse("class A:\n  def f(self): pass\n{source}")
  names = Names(tree)
  classes = Classes(names)
  meaning = classes.look_up(class_c(classes), "f")
  lines = meaning.methods.map(method => "{tree.line(method)}").join(" ")
  if meaning.may_be_inherited_unseen { "{lines}?" } else { lines }
}

test meanings_of_f {
  "class C(A): pass"                            => "2"
  "class C(A):\n  def f(self): pass"            => "4"
  "class C(A):\n  if a:\n    def f(self): pass" => "5 2"
  "class C(A):\n  def f(self): pass\n  del f"   => "4 2"
  "class C(A):\n  f = None"                     => ""
  "class C(A):\n  f: int"                       => "2"
  "class C(A, Unseen): pass"                    => "2"
  "class C(Unseen, A): pass"                    => "2?"
}

fn hiding_line(source: Str) -> Int? {
  tree = parse(source)
  names = Names(tree)
  classes = Classes(names)
  classes.all[class_c(classes)].hidden_by.map(node => tree.line(node))
}

test hiding_line {
  "class C(Unseen): pass"                                     => 1
  "class C(metaclass=M): pass"                                => 1
  "@register\nclass C: pass"                                  => 1
  "class C:\n  def __setattr__(self, a, b): pass"             => 2
  "class C:\n  @cache\n  def f(self): pass"                   => 2
  "class C:\n  def f(*all): pass"                             => 2
  "class C:\n  f = lambda self: self"                         => 2
  "def g(self): pass\nclass C:\n  f = wrap(g)"                => 3
  "class C:\n  def f(self): pass\n  g = f"                    => 3
  "class C:\n  __len__ = unseen"                              => 2
  "class C:\n  __slots__ = ('a',)\n  pattern = re.compile(a)" => none
  "class C:\n  @staticmethod\n  @cache\n  def f(a): pass"     => none
  "class C:\n  @property\n  def f(a): pass\n  @f.setter\n  def f(a, b): pass" => none
}
