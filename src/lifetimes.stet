// Works out which scans can run many times on the same list.
//
// The list is traced back from the scan to where it was made. If the trace meets an earlier run of
// the scan, it's asked about again from there, and if it leaves the function, again at each call.
// When those questions go round in a circle, one list can last for any number of scans.
part tracing

import graph
import ./calls { Focus, Point }
import ./flow { Bindings, Flow, Holder, Trail }
import ./syntax { Id, Tree, is_in_sorted }

// Where a list is. The root of a holder may also be a read of an unseen object's attribute.
type Place =
  | value_of(Id, Trail)
  | held_by(Holder)
  | unset(Id, Trail)  // in the object that this call makes, before any method has run

// Where did the list in this place come from? That's asked at a scan, at a call that leads to one,
// or at a def, for when that function returns.
data Question { at: Id, place: Place }

// A list that's new, or None, has no origin.
type Origin =
  | unknown         // It may be any list at all.
  | earlier(Place)  // It was here the last time that the scan or the call ran.
  | entry(Holder)   // This parameter or outer variable held it when the function began.
  | recursion       // It came back from a recursive call.

type Lifetimes {
  flow: read Flow,
  may_be_list: List<Bool>,  // for each node
  traces: Map<Question, Trace> = Map(),
  bindings: Map<Holder, Bindings> = Map(),
  pending: List<Task> = [],
}

fn Lifetimes.tree(self) -> read Tree { @flow.tree() }

// Returns those of these expressions that may give the same list many times.
pub fn find_repeated(flow: Flow, scans: Set<Id>) -> Set<Id> {
  var lifetimes = Lifetimes { flow, may_be_list: find_possible_lists(flow) }
  var questions = Set.of(scans.map(scan => Question { at: scan, place: :value_of(scan, []) }))
  var leads_to = graph.Graph.new(), may_last = List<Bool>()
  while may_last.size < questions.size {
    next = lifetimes.follow_ups(questions.key_at(may_last.size))
    may_last.push(next is none)
    for question in next else [] {
      questions.add(question)
      leads_to.add(questions.position(question) else panic("it was just added"))
    }

    leads_to.end_node()
  }

  components = leads_to.strongly_connected_components()
  for at in 0..may_last.size {
    if leads_to.is_on_cycle(components, at) { may_last[at] = true }
  }

  is_repeated = leads_to.ancestors(may_last)
  var repeated = Set<Id>()
  for at, scan in scans.keys() {
    if is_repeated[at] { repeated.add(scan) }
  }

  repeated
}

// Marks the nodes that something other than None can reach.
fn find_possible_lists(flow: Flow) -> List<Bool> {
  var suppliers = graph.Graph.new(), is_start = List<Bool>()
  for id: Id, node in flow.tree().nodes {
    is_start.push(
      (flow.is_source(id) and node.kind != :none_constant) or flow.exposure(id) is not none
    )
    for giver in flow.givers_of(id) { suppliers.add(Int(giver)) }
    for definition in flow.calls.callees(id) { suppliers.add(Int(definition)) }
    if flow.first_mention(id) is some(first) {
      for other in if id == first { flow.bindings_of(id) } else { [first] } {
        suppliers.add(Int(other))
      }
    }

    suppliers.end_node()
  }

  suppliers.ancestors(is_start)
}

// Returns the questions that this one leads to, or none if nothing limits how long the list lasts.
fn Lifetimes.follow_ups(edit self, question: Question) -> List<Question>? {
  if not @flow.calls.may_repeat(question.at) { return [] }

  var next = List<Question>()
  for origin in @find_origins(question) {
    match origin {
      :unknown | :recursion => return none
      :earlier(place) => next.push(Question { at: question.at, place })
      :entry(holder) => {
        function = try @flow.calls.functions.get(@flow.calls.running_frame(question.at))
        for call in function.callers {
          next.push(Question { at: call, place: @handed_over(call, holder) })
        }

        // A generator reads an outer variable or an attribute whenever it's resumed, and not when
        // it's called.
        is_read_later =
          function.is_lazy and not @is_parameter_of(@flow.calls.running_frame(question.at), holder)
        if function.is_open or is_read_later { return none }
      }
    }
  }

  next
}

fn Lifetimes.is_parameter_of(self, definition: Id, holder: Holder) -> Bool {
  holder.root.kind == :parameter and holder.root.parent == definition and holder.trail.is_empty()
}

// Returns where a list was at a call, if `holder` had it when the called function began.
fn Lifetimes.handed_over(self, call: Id, holder: Holder) -> Place {
  calls = @flow.calls
  Holder { root, trail } = holder
  if not calls.sets_parameter(call, root) { return :held_by(holder) }

  if calls.argument_for(call, root) is some(argument) {
    // An object's attribute may be assigned by the arguments after it.
    outer = if trail.is_empty() { none } else { @flow.holder_of(argument)?.then(trail) }
    return outer.map(each => Place.held_by(each)) else :value_of(argument, trail)
  }

  if calls.makes_object_for(call, root) and not trail.is_empty() { return :unset(call, trail) }
  if @tree().unpacks_arguments(call) { return :value_of(root, trail) }

  :value_of(@tree().find_child(root, :default_value) else root, trail)
}
