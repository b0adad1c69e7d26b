// Puts the analysis together, and ranks the lists.
import ./calls { Calls }
import ./choice { Container, Facts, choose }
import ./flow { Flow }
import ./names { Names }
import ./survey { Surveyed, find_lists }
import ./syntax { Tree }

pub data Advice { list: Surveyed, facts: Facts, container: Container }

// Returns the loops around the most deeply nested slow scan, or none if there's no slow scan.
pub fn Advice.depth(self) -> Int? {
  claim (result is none) == @list.uses.all(use => not use.is_slow)
  claim if result is some(deepest) {
    @list.uses.all(use => not use.is_slow or use.depth <= deepest)
      and @list.uses.any(use => use.is_slow and use.depth == deepest)
  }

  var deepest: Int? = none
  for use in @list.uses {
    if use.is_slow { deepest = max(deepest else use.depth, use.depth) }
  }

  deepest
}

// Puts the most deeply nested scans first, and lists with no slow scan last. Ties keep their order.
fn rank(take advice: List<Advice>) -> List<Advice> {
  claim is_permutation(result, old advice)
  claim every at in 1..result.size {
    (result[at - 1].depth() else -1) >= (result[at].depth() else -1)
  }

  advice.sort_by(each => -(each.depth() else -1))
  advice
}

pub fn advise(tree: Tree) -> List<Advice> {
  names = Names(tree)
  calls = Calls(names)
  flow = Flow(calls)
  rank(find_lists(flow).map(list => {
    facts = Facts {
      operations: list.uses.map(use => use.operation),
      slow_scans: list.uses.filter(use => use.is_slow).map(use => use.operation),
    }

    Advice { list, facts, container: choose(facts) }
  }))
}
