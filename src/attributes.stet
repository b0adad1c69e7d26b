// Gathers the uses of each attribute of the scripts' own classes. Slots that one node may mean are
// one attribute, and so are those of one name in classes that one expression may be an object of.
part of objects

// An attribute is known by its first mention.
pub data Attribute {
  mentions: List<Id> = [],    // in order, along with its names in a class's body
  bindings: List<Id> = [],    // those that assign or delete it
  classes: Set<Id> = Set(),   // those whose objects are used to reach it
  is_in_class: Bool = false,  // whether a class may hold a value in it, for its objects to share
  only_maker: Id? = none,     // the call or the class that makes what holds it, if there's just one
  exposed_by: Id? = none,     // something that lets unseen code read or assign it
}

// What the tracker has seen of attributes.
type Accesses {
  slots: Map<Slot, Set<Id>> = Map(),  // the nodes that may mean each
  declared: Set<Slot> = Set(),        // the slots of classes that are assigned or annotated
  strays: Set<Id> = Set(),            // the nodes that may mean something other than a slot
}

pub fn Objects.attribute(self, node: Id) -> read Attribute? {
  @attributes.get(try @first_mentions.get(node))
}

fn Tracker.touch(edit self, node: Id, owner: Owner) {
  slot = Slot { owner, name: @names().real_name(node) }
  @accesses.slots.get_or_insert(slot, Set()).add(node)
  is_declared = node.access != :load or node.kind == :name
  if owner is :body(_) and is_declared { @accesses.declared.add(slot) }
}

fn Tracker.gather_attributes(edit self) {
  // A class that's only looked in mustn't join the subclasses that do so.
  declared = replace(edit @accesses.declared, Set())
  @accesses.slots.retain((slot, _) => slot.owner is :objects(_) or declared.has(slot))

  makers = @find_makers()
  for slots in @group_slots() {
    attribute = @attribute_in(slots, makers)
    for mention in attribute.mentions { @found.first_mentions[mention] = attribute.mentions[0] }
    @found.attributes[attribute.mentions[0]] = attribute
  }
}

fn Tracker.find_makers(self) -> Map<Id, List<Id>> {
  var makers = Map<Id, List<Id>>()
  for call, dispatch in @found.dispatches {
    for class in dispatch.made { makers.get_or_insert(class, []).push(call) }
  }

  makers
}

fn Tracker.group_slots(self) -> List<List<Slot>> {
  slots = @accesses.slots.keys()
  var sets = graph.UnionFind(), by_node = Map<Id, Size>(), by_class = Map<Id, List<Size>>()
  for at, slot in slots {
    for node in @accesses.slots[slot] { _ = sets.union(at, by_node.get_or_insert(node, at)) }
    if slot.owner is :objects(class) { by_class.get_or_insert(class, []).push(at) }
  }

  for classes in @find_alternatives() {
    var by_name = Map<Text, Size>()
    for at in classes.flat_map(class => copy (by_class.get(class) else [])) {
      _ = sets.union(at, by_name.get_or_insert(slots[at].name, at))
    }
  }

  var groups = Map<Size, List<Slot>>()
  for at, label in sets.labels(slots.size) { groups.get_or_insert(label, []).push(slots[at]) }
  groups.values()
}

// Returns each set of classes that one expression may be an object of.
fn Tracker.find_alternatives(self) -> Set<List<Id>> {
  Set.of(@values.filter_map((cell, values) => {
    if cell is not :node(_) or values.size < 2 { return none }

    values.filter_map(value => if value is :object(class) { class } else { none }).sorted()
  }))
}

fn Tracker.attribute_in(self, slots: [Slot], makers: Map<Id, List<Id>>) -> Attribute {
  mentions = Set.of(slots.flat_map(slot => @accesses.slots[slot].keys())).keys().sorted()
  bindings = mentions.filter(node => node.access != :load and not @tree().is_only_annotated(node))
  classes = Set.of(slots.filter(slot => slot.owner is :objects(_)).map(slot => slot.owner.class()))
  filled = slots.filter(slot => @accesses.slots[slot].any(node => @fills(node, slot.owner)))
  is_in_class = filled.any(slot => slot.owner is :body(_))
  all_makers = if is_in_class {
    filled.map(slot => slot.owner.class())
  } else {
    classes.keys().flat_map(class => copy (makers.get(class) else []).first_items(2))
  }

  exposed_by = @tree().first_in_source(slots.filter_map(slot => @sight.causes.get(slot.owner)))
    else @tree().first_in_source(classes.filter_map(class => @sight.mixed_at.get(class)))
    else mentions.first_where(node => bindings.is_empty() or @accesses.strays.has(node))
  only_maker: Id? = if all_makers is [only] and exposed_by is none { only } else { none }
  Attribute { mentions, bindings, classes, is_in_class, only_maker, exposed_by }
}

// Whether a node may put something other than None in an owner's slot.
fn Tracker.fills(self, node: Id, owner: Owner) -> Bool {
  if node.access != :store or @tree().is_only_annotated(node) { return false }

  owner is :objects(_) or @tree().find_child(node.parent, :value)?.kind != :none_constant
}
