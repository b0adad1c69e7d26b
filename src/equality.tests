import ./calls { Calls }
import ./names { Names }
import ./samples { find, parse }

test "with too few steps, whatever is linked to such an object counts as one, and nothing else" {
  tree = parse("""
    class Doi:
      def __eq__(self, other): pass
    rows = [\{"doi": Doi(), "year": 2020}]
    for row in rows: print(row["doi"], row["year"], load()["doi"])
    """)
  names = Names(tree)
  calls = Calls(names)
  flow = Flow(calls)
  for steps in [0, 1, max_steps] {
    signs = trace_own_equality(flow, steps)
    has_sign = [`row["doi"]`, `row["year"]`, `load()["doi"]`].map(
      source => signs[flow.group(find(tree, 4, source))] is not none
    )
    expect has_sign == [true, steps < max_steps, false]
  }
}
