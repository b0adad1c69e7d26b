// Puts the analysis together, and ranks the lists.
part first_match

import ./calls { Calls }
import ./choice { Container, Facts, choose, only_reads }
import ./edits { Edit }
import ./flow { Flow }
import ./names { Names, Unfollowed }
import ./operations { Operation }
import ./rewrite { Definition, Rewriter, Step }
import ./survey { Surveyed, Use, find_lists, has_one_owner }
import ./syntax { Id, Tree }

pub type Advice {
  pub readonly list: Surveyed,
  pub readonly facts: Facts,
  pub readonly container: Container,
  pub readonly steps: List<Step>,
  pub readonly barred_by: Id?,  // a use in an excluded script, which the usual advice would edit
}
  // What `choose` claims of the facts is true of the list, since they leave none of its uses out.
  claim @container == choose(@facts)
  claim @facts.operations == @list.uses.map(use => use.operation)
  claim if @facts.has_one_owner { has_one_owner(@list.uses) }
  claim @facts.slow_scans == @list.uses.filter(use => use.is_slow).map(use => use.operation)
  claim @facts.key_count == @list.keys().size
  claim @facts.is_index_spoiled == (@list.index_spoiler is not none)
  claim @facts.is_unsafe_to_hash == (@list.hash_obstacle is not none)
  claim @facts.is_replaced_unscanned == @list.is_replaced_unscanned

  // Every use has its step, and a list that's kept isn't edited.
  claim @steps.map(step => step.use) == @list.uses
  claim if @container == :list { @steps.all(step => step.edits.is_empty()) }

pub type Plan {
  pub readonly advice: List<Advice>,
  pub readonly definitions: List<Edit>,  // the imports and helpers that the edits need
  pub readonly unfollowed: List<Unfollowed>,
}
  claim is_ranked(@advice)

// The most deeply nested scans come first, and ties are in the order of the source.
spec fn is_ranked(advice: [Advice]) -> Bool {
  every at in 1..advice.size {
    (above, below) = (advice[at - 1].depth() else -1, advice[at].depth() else -1)
    above > below or (above == below and advice[at - 1].list.first <= advice[at].list.first)
  }
}

// Whether no step edits one of these files, or needs a definition there.
spec fn spares(advice: [Advice], files: Set<Size>) -> Bool {
  every each in advice {
    every step in each.steps {
      step.edits.all(made => not files.has(made.file))
        and step.definitions.all(needed => not files.has(needed.file))
    }
  }
}

fn definitions_for(advice: [Advice]) -> List<Definition> {
  claim every files: Set<Size> {
    if spares(advice, files) { result.all(each => not files.has(each.file)) }
  }

  advice.flat_map(each => each.steps.flat_map(step => step.definitions))
}

pub fn Plan.edits(self) -> List<Edit> {
  claim every files: Set<Size> {
    if spares(@advice, files) and @definitions.all(each => not files.has(each.file)) {
      result.all(each => not files.has(each.file))
    }
  }

  @definitions + @advice.flat_map(each => each.steps.flat_map(step => step.edits))
}

// Returns the loops around the most deeply nested slow scan, or none if there's no slow scan.
pub fn Advice.depth(self) -> Int? {
  claim (result is none) == (@list.uses + @list.indirect_scans).all(use => not use.is_slow)
  claim if result is some(deepest) {
    (@list.uses + @list.indirect_scans).all(use => not use.is_slow or use.depth <= deepest)
      and (@list.uses + @list.indirect_scans).any(use => use.is_slow and use.depth == deepest)
  }

  var deepest: Int? = none
  for use in @list.uses + @list.indirect_scans {
    if use.is_slow { deepest = max(deepest else use.depth, use.depth) }
  }

  deepest
}

// Lists with no slow scan come last.
fn rank(take advice: List<Advice>) -> List<Advice> {
  claim is_permutation(result, old advice)
  claim is_ranked(result)

  advice.sort_by(each => (-(each.depth() else -1), Int(each.list.first)))
  advice
}

fn find_hidden_builtins(names: Names, list: Surveyed) -> List<Text> {
  needed = Set.of(Container.all.flat_map(container => container.builtins.map(name => copy name)))
  needed.keys().filter(name => list.uses.any(use => not names.is_builtin_at(use.node, name)))
}

fn facts_about(names: Names, list: Surveyed) -> Facts {
  Facts {
    operations: list.uses.map(use => use.operation),
    slow_scans: list.uses.filter(use => use.is_slow).map(use => use.operation),
    key_count: list.keys().size,
    has_one_owner: has_one_owner(list.uses),
    is_unsafe_to_hash: list.hash_obstacle is not none,
    is_index_spoiled: list.index_spoiler is not none,
    is_replaced_unscanned: list.is_replaced_unscanned,
    hidden_builtins: find_hidden_builtins(names, list),
  }
}

// Takes the best container whose edits leave the excluded scripts alone.
fn advise_on(names: Names, list: Surveyed, edit rewriter: Rewriter) -> Advice {
  claim result.steps.all(step => not step.changes_any(names.tree.excluded))
  claim if names.tree.excluded.is_empty() { result.facts.barred.is_empty() }

  var facts = facts_about(names, list), barred_by: Id? = none
  loop {
    container = choose(facts)
    steps = rewriter.rewrite(list, container)
    barred = steps.first_where(step => step.changes_any(names.tree.excluded))
      else return Advice { list, facts, container, steps, barred_by }

    facts.barred.push(container)
    barred_by = barred_by else barred.use.node
  }
}

pub fn advise(tree: Tree) -> Plan {
  // No edit, import or helper that's offered goes in an excluded script.
  claim result.edits().all(each => not tree.excluded.has(each.file))

  names = Names(tree)
  calls = Calls(names)
  flow = Flow(calls)
  var rewriter = Rewriter(flow)
  advice = find_lists(flow).map(list => advise_on(names, list, edit rewriter))
  prove spares(advice, tree.excluded)
  needed = definitions_for(advice)
  prove needed.all(each => not tree.excluded.has(each.file))
  definitions = rewriter.definition_edits(needed)
  prove definitions.all(each => not tree.excluded.has(each.file))
  ranked = rank(advice)
  prove spares(ranked, tree.excluded)
  Plan { advice: ranked, definitions, unfollowed: names.unfollowed_imports() }
}

// Returns a file's source with all of these edits to it made.
pub fn edited_source(tree: Tree, file: Size, all_edits: [Edit]) -> Text {
  source = tree.files[file].source
  edits.apply(source, all_edits.filter(each => each.file == file), 0, source.size)
}
