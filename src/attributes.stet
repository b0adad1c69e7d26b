// Gathers the uses of each attribute of the scripts' own classes. Slots that one node may mean are
// one attribute, and so are those of one name in classes that one expression may be an object of.
part of objects

// An attribute is known by its first mention.
pub data Attribute {
  mentions: List<Id> = [],    // in order, along with its names in a class's body
  bindings: List<Id> = [],    // those that assign or delete it
  observers: List<Id> = [],   // the nodes that show or compare a dataclass with it as a field
  classes: Set<Id> = Set(),   // those whose objects are used to reach it
  is_in_class: Bool = false,  // whether a class may hold a value in it, for its objects to share
  only_maker: Id? = none,     // the call or the class that makes what holds it, if there's just one
  exposed_by: Id? = none,     // something that lets unseen code read or assign it
}

// What the tracker has seen of attributes.
type Accesses {
  slots: Map<Slot, Set<Id>> = Map(),    // the nodes that may mean each
  declared: Set<Slot> = Set(),          // the slots that are assigned or annotated
  filled: Set<Slot> = Set(),            // the slots that may be given something other than None
  observers: Map<Id, Set<Id>> = Map(),  // for each field
  strays: Set<Id> = Set(),              // the nodes that may mean something other than a slot
}

pub fn Objects.attribute(self, node: Id) -> read Attribute? {
  @attributes.get(try @first_mentions.get(node))
}

fn Tracker.touch(edit self, node: Id, owner: Owner) {
  slot = Slot { owner, name: @names().real_name(node) }
  @accesses.slots.get_or_insert(slot, Set()).add(node)
}

// Takes a target, or a name in a class's body.
fn Tracker.declare(edit self, node: Id, owner: Owner) {
  slot = Slot { owner, name: @names().real_name(node) }
  @accesses.declared.add(slot)
  if node.access != :store or @tree().is_only_annotated(node) { return }

  value = match @classes().field(node) {
    some(field) => field.default_value else return
    none => @tree().find_child(node.parent, :value) else node
  }

  if owner is :objects(_) or value.kind != :none_constant { @accesses.filled.add(slot) }
}

// A field is assigned by its dataclass's constructor.
fn Tracker.is_binding(self, node: Id) -> Bool {
  field =
    @classes().field(node) else return node.access != :load and not @tree().is_only_annotated(node)
  field.is_passed or (field.default_value else field.factory) is not none
}

fn Tracker.gather_attributes(edit self) {
  // A class that's only looked in mustn't join the subclasses that do so.
  declared = replace(edit @accesses.declared, Set())
  @accesses.slots.retain((slot, _) => slot.owner is :objects(_) or declared.has(slot))

  makers = @find_makers()
  for slots in @group_slots() {
    attribute = @attribute_in(slots, makers)
    for mention in attribute.mentions { @found.first_mentions[mention] = attribute.mentions[0] }
    @found.strays.extend(attribute.mentions.filter(node => @accesses.strays.has(node)))
    @found.attributes[attribute.mentions[0]] = attribute
  }
}

fn Tracker.find_makers(self) -> Map<Id, List<Id>> {
  var makers = Map<Id, List<Id>>()
  for call, dispatch in @found.dispatches {
    for class in dispatch.made { makers.get_or_insert(class, []).push(call) }
  }

  makers
}

fn Tracker.group_slots(self) -> List<List<Slot>> {
  slots = @accesses.slots.keys()
  var sets = graph.UnionFind(), by_node = Map<Id, Size>(), by_class = Map<Id, List<Size>>()
  for at, slot in slots {
    for node in @accesses.slots[slot] { _ = sets.union(at, by_node.get_or_insert(node, at)) }
    if slot.owner is :objects(class) { by_class.get_or_insert(class, []).push(at) }
  }

  for classes in @find_alternatives() {
    var by_name = Map<Text, Size>()
    for at in classes.flat_map(class => copy (by_class.get(class) else [])) {
      _ = sets.union(at, by_name.get_or_insert(slots[at].name, at))
    }
  }

  var groups = Map<Size, List<Slot>>()
  for at, label in sets.labels(slots.size) { groups.get_or_insert(label, []).push(slots[at]) }
  groups.values()
}

// Returns each set of classes that one expression may be an object of.
fn Tracker.find_alternatives(self) -> Set<List<Id>> {
  Set.of(@values.filter_map((cell, values) => {
    if cell is not :node(_) or values.size < 2 { return none }

    values.filter_map(value => if value is :object(class) { class } else { none }).sorted()
  }))
}

fn Tracker.attribute_in(self, slots: [Slot], makers: Map<Id, List<Id>>) -> Attribute {
  mentions = Set.of(slots.flat_map(slot => @accesses.slots[slot].keys())).keys().sorted()
  bindings = mentions.filter(node => @is_binding(node))
  classes = Set.of(slots.filter(slot => slot.owner is :objects(_)).map(slot => slot.owner.class()))
  filled = slots.filter(slot => @accesses.filled.has(slot))
  is_in_class = filled.any(slot => slot.owner is :body(_))
  all_makers = if is_in_class {
    filled.map(slot => slot.owner.class())
  } else {
    classes.keys().flat_map(class => copy (makers.get(class) else []).first_items(2))
  }

  exposed_by = @tree().first_in_source(slots.filter_map(slot => @sight.causes.get(slot.owner)))
    else @tree().first_in_source(classes.filter_map(class => @sight.mixed_at.get(class)))
    else mentions.filter_map(node => @names().variable(node)?.spelled_at).first()
    else mentions.first_where(node => bindings.is_empty() or @accesses.strays.has(node))
  has_default = is_in_class and bindings.any(node => @classes().field(node) is not none)
  only_maker: Id? = if all_makers is [only] and exposed_by is none and not has_default {
    only
  } else {
    none
  }

  observers = mentions.flat_map(node => @accesses.observers.get(node)?.keys() else [])
  Attribute { mentions, bindings, observers, classes, is_in_class, only_maker, exposed_by }
}
