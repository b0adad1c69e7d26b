// Finds the places at which a variable or an attribute can be assigned.
part of flow

// What can give a variable another value.
pub data Bindings {
  sites: List<Id>,   // its bindings, and the calls that lead to those in other functions, in order
  may_repeat: Bool,  // whether one of those can run many times
  is_anytime: Bool,  // whether unseen code may put an old list in it
}

// Returns what can give any part of a holder another value.
pub fn Flow.find_all_bindings(self, holder: Holder) -> Bindings {
  parts = (copy holder.trail + [holder.root]).map(part => @find_bindings(part))
  Bindings {
    sites: parts.flat_map(part => part.sites).sorted(),
    may_repeat: parts.any(part => part.may_repeat),
    is_anytime: parts.any(part => part.is_anytime),
  }
}

pub fn Flow.find_bindings(self, name: Id) -> Bindings {
  if @attribute(name) is some(attribute) {
    bindings = attribute.bindings + attribute.bindings.flat_map(binding => @calls_setting(binding))
    return @find_sites(bindings, none, attribute.exposed_by is not none)
  }

  variable = @names().variable(name)
    else return Bindings { sites: [], may_repeat: true, is_anytime: true }
  @find_sites(variable.bindings, variable.scope, @names().may_be_assigned_unseen(variable))
}

// Returns the calls that pass a value to a dataclass's field.
pub fn Flow.calls_setting(self, name: Id) -> List<Id> {
  if @calls.classes.field(name) is none { return [] }

  @givers_of(name)
    .filter(giver => giver.statement != name.statement)
    .filter_map(giver => @tree().call_given(giver))
}

// An attribute has no scope, since its object may outlast any call.
fn Flow.find_sites(self, bindings: [Id], scope: Id?, is_exposed: Bool) -> Bindings {
  outside = bindings.filter(id => @is_outside(@calls.frame(id), scope))
  var sites = copy bindings
  writers = graph.reachable(outside.map(id => @calls.frame(id)), frame => {
    callers = copy (@calls.functions.get(frame)?.callers else [])
    sites.extend(callers)
    callers.map(call => @calls.frame(call)).filter(each => @is_outside(each, scope))
  })

  is_anytime = is_exposed
    or (writers.any(writer => @calls.runs_unseen(writer)) and not outside.all(id => @binds_new(id)))
  may_repeat = bindings.any(id => @calls.may_repeat(id))
  Bindings { sites: sites.sorted(), may_repeat, is_anytime }
}

fn Flow.is_outside(self, frame: Id, scope: Id?) -> Bool {
  not (scope is some(own) and @tree().holds(frame, own))
}

// Whether a target is given a new list, or is an attribute of a new object.
fn Flow.binds_new(self, target: Id) -> Bool {
  if target.kind == :call { return true }

  method = @calls.frame(target)
  if is_constructor(method.text)
      and target.kind == :attribute
      and @calls.classes.first_parameter(method) is some(first)
      and @first_mention(target.children[0]) == first {
    return true
  }

  not @is_source(target)
    and @givers_of(target).all(giver => @is_source(giver) and not @may_be_old(giver))
}
