// Finds the places at which a variable can be assigned.
part of flow

// What can give a variable another value.
pub data Bindings {
  sites: List<Id>,   // its bindings, and the calls that lead to those in other functions, in order
  may_repeat: Bool,  // whether one of those can run many times
  is_anytime: Bool,  // whether unseen code may put an old list in it
}

pub fn Flow.find_bindings(self, holder: Id) -> Bindings {
  variable = @names().variable(holder)
    else return Bindings { sites: [], may_repeat: true, is_anytime: true }
  outside = variable.bindings.filter(id => not @tree().holds(@calls.frame(id), variable.scope))
  var sites = copy variable.bindings
  writers = graph.reachable(outside.map(id => @calls.frame(id)), frame => {
    callers = copy (@calls.functions.get(frame)?.callers else [])
    sites.extend(callers)
    callers.map(call => @calls.frame(call)).filter(each => not @tree().holds(each, variable.scope))
  })

  is_anytime = @names().may_be_assigned_unseen(variable)
    or (writers.any(writer => @calls.runs_unseen(writer)) and not outside.all(id => @binds_new(id)))
  may_repeat = variable.bindings.any(id => @calls.may_repeat(id))
  Bindings { sites: sites.sorted(), may_repeat, is_anytime }
}

fn Flow.binds_new(self, target: Id) -> Bool {
  not @is_source(target)
    and @givers_of(target).all(giver => @is_source(giver) and not @may_be_old(giver))
}
