// Works out what can run just before what, within one module, function or lambda.
part of calls

// A node starts, is ready once its children have run, and ends once it has done its own work.
// `entry` is where a module, a function or a lambda begins to run.
pub type Point = entry(Id) | start(Id) | ready(Id) | end(Id)

// The nodes that a walk along the paths is looking for. Code without any may be stepped over.
pub data Focus {
  sites: [Id],            // in order
  more_sites: [Id] = [],  // also in order
  extra: Id? = none,
  is_everything: Bool = false,
}

fn Focus.last_up_to(self, limit: Id) -> Id? {
  if @is_everything { return limit }

  site = later(last_up_to(@sites, limit), last_up_to(@more_sites, limit))
  if @extra is some(extra) and extra <= limit { later(site, extra) } else { site }
}

fn last_up_to(sites: [Id], limit: Id) -> Id? {
  try sites[..sites.partition_point(site => site <= limit)].last()
}

fn later(one: Id?, other: Id?) -> Id? { max(one else try other, other else try one) }

fn Calls.matters(self, node: Id, focus: Focus) -> Bool {
  focus.last_up_to(node.last) is some(wanted) and wanted >= node
}

// Returns the points that can come just before this one.
pub fn Calls.before(self, point: Point, focus: Focus) -> List<Point> {
  match point {
    :entry(_) => []
    :start(node) => @before_start(node, focus)
    :ready(node) => @before_ready(node, focus)
    :end(node) => match node.kind {
      :break_statement | :continue_statement | :return_statement | :raise_statement => []
      :if_statement | :for_loop | :while_loop | :try_statement | :handler => [:ready(node)]
      :with_statement | :match_statement | :match_case => [:ready(node)]
      else => if @matters(node, focus) { [:ready(node)] } else { [:start(node)] }
    }
  }
}

// Returns the points from which a function returns.
pub fn Calls.exits(self, definition: Id, focus: Focus) -> List<Point> {
  @function(definition).returns.map(jump => @departure(jump, definition, focus))
    + @end_of(definition, :body)
}

fn Calls.before_start(self, node: Id, focus: Focus) -> List<Point> {
  parent = node.parent
  earlier = parent.children[..parent.children.partition_point(child => child < node)]
  if node.kind == :handler { return @anywhere_in(parent, earlier, focus) }
  if earlier.last() is some(previous) {
    if previous.kind == :match_case { return @mismatches(previous) }
    if previous.role == node.role {
      return [if node.statement == node { @skip_back(earlier, focus) } else { :end(previous) }]
    }
  }

  match (parent.kind, node.role) {
    (:module_file | :function | :lambda, :body) => [:entry(parent)]
    (:if_statement | :conditional | :while_loop, :body | :else_body) =>
      @decided(parent.children[0], node.role == :body)
    (:while_loop, :test) => [Point.start(parent)] + @turn_ends(parent, focus)
    (:for_loop, :iterable) => [:start(parent)]
    (:for_loop | :clause, :target | :else_body) => @before_turn(parent, focus)
    (:for_loop, :body) => [:end(@tree().child(parent, :target))]
    (:try_statement, :else_body) => @end_of(parent, :body)
    (:try_statement, :final_body) => @anywhere_in(parent, earlier, focus)
    else => {
      steps = @steps_of(parent)
      @after_steps(parent, steps[..steps.find(node) else panic("only a def's body is left out")])
    }
  }
}

// Steps over the last statements of a block, as far as one that matters.
fn Calls.skip_back(self, children: [Id], focus: Focus) -> Point {
  last = children[children.size - 1]
  first = children[children.partition_point(child => child.role != last.role)]
  match focus.last_up_to(last.last) {
    some(wanted) if wanted >= first =>
      :end(children[children.partition_point(child => child <= wanted) - 1])
    else => :start(first)
  }
}

fn Calls.before_ready(self, node: Id, focus: Focus) -> List<Point> {
  otherwise = @end_of(node, :else_body)
  match node.kind {
    :if_statement | :conditional | :while_loop | :for_loop | :clause => {
      taken = if node.kind is :if_statement | :conditional {
        @end_of(node, :body)
      } else {
        @departures(node, :break_statement, focus)
      }

      if not otherwise.is_empty() { return taken + otherwise }
      if node.kind is :for_loop | :clause { return taken + @before_turn(node, focus) }

      taken + @decided(node.children[0], false)
    }
    :try_statement if @has_cleanup(node, focus) => @end_of(node, :final_body)
    :try_statement => (if otherwise.is_empty() { @end_of(node, :body) } else { otherwise })
      + ends(node.children.filter(child => child.kind == :handler))
    :with_statement if @may_swallow_errors(node) => @anywhere_in(node, node.children, focus)
    :match_statement =>
      ends(node.children[1..]) + @mismatches(node.children[node.children.size - 1])

    // These may stop before their last operand.
    :bool_operation | :assert_statement => ends(node.children)
    :compare => ends(node.children[1..])
    else => @after_steps(node, @steps_of(node))
  }
}

fn ends(nodes: [Id]) -> List<Point> { nodes.map(node => Point.end(node)) }

// Returns the end of the last child that has this role, if there's one.
fn Calls.end_of(self, node: Id, role: Role) -> List<Point> {
  [:end(node.children.last_where(child => child.role == role) else return [])]
}

// Returns the children that run as part of a node, in the order that they run.
fn Calls.steps_of(self, node: Id) -> List<Id> {
  match node.kind {
    :function | :lambda => node.children.filter(child => child.role != :body)
    :assign | :annotated_assign | :walrus | :imported =>
      node.children.sorted_by(child => child.role != :value)
    else => node.children
  }
}

fn Calls.after_steps(self, node: Id, steps: [Id]) -> List<Point> {
  if steps.last() is some(step) { [:end(step)] } else { [:start(node)] }
}

// Returns the points at which a condition can turn out this way.
fn Calls.decided(self, condition: Id, outcome: Bool) -> List<Point> {
  match condition.kind {
    :unary_operation if condition.text == "Not" => @decided(condition.children[0], not outcome)
    :bool_operation if outcome == (condition.text == "And") =>
      @decided(condition.children[condition.children.size - 1], outcome)
    else => if not outcome and @tree().source(condition) is "True" | "1" {
      []
    } else {
      [:end(condition)]
    }
  }
}

// Returns the points after which a `for` asks for its next item.
fn Calls.before_turn(self, around: Id, focus: Focus) -> List<Point> {
  if around.kind == :clause { return ends(around.children) }

  [Point.end(@tree().child(around, :iterable))] + @turn_ends(around, focus)
}

// Returns the points from which a `for` or a `while` goes on to another turn.
pub fn Calls.turn_ends(self, around: Id, focus: Focus) -> List<Point> {
  @end_of(around, :body) + @departures(around, :continue_statement, focus)
}

fn Calls.departures(self, around: Id, kind: Kind, focus: Focus) -> List<Point> {
  jumps = @jumps.get(around) else return []
  jumps.filter(jump => jump.kind == kind).map(jump => @departure(jump, around, focus))
}

// Returns the last point on a jump's way out to `target`, which may lead through `finally` blocks.
fn Calls.departure(self, jump: Id, target: Id, focus: Focus) -> Point {
  var point = Point.ready(jump), inner = jump
  while inner != target {
    if inner.role != :final_body and @has_cleanup(inner.parent, focus) {
      point = @end_of(inner.parent, :final_body)[0]
    }

    inner = inner.parent
  }

  point
}

fn Calls.has_cleanup(self, node: Id, focus: Focus) -> Bool {
  node.kind == :try_statement
    and node.children.any(child => child.role == :final_body and @matters(child, focus))
}

// Returns the points from which an exception can leave these parts of a statement.
fn Calls.anywhere_in(self, statement: Id, parts: [Id], focus: Focus) -> List<Point> {
  inside = graph.reachable(
    parts.filter(part => @matters(part, focus)),
    node => @steps_of(node).filter(step => @matters(step, focus)),
  )
  [Point.start(statement)] + inside.keys().flat_map(node => [Point.ready(node), :end(node)])
}

// A `with` carries on after an exception if its manager says so. An open file never does.
fn Calls.may_swallow_errors(self, statement: Id) -> Bool {
  @tree().children_as(statement, :other).any(item => {
    manager = item.children[0]
    manager.kind != :call or manager.children[0].text != "open"
  })
}

// Returns the points at which a `case` can be passed over.
fn Calls.mismatches(self, case: Id) -> List<Point> {
  heading = case.children.filter(child => child.role != :body)
  if heading is [pattern] and @tree().source(pattern) == "_" { return [] }

  [Point.start(case)] + ends(heading)
}
