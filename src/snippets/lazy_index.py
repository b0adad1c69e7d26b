class LazyIndex:
    """A companion index, which costs nothing until a lookup takes in its list's new items.

    Until the last lookup, the list may be appended to, but not changed in other ways.
    """

    def __init__(self, items):
        self.items, self.indexes = items, {}

    def positions(self, wanted, key=lambda item: item):
        done, index = self.indexes.get(key.__code__, (0, {}))
        for at in range(done, len(self.items)):
            index.setdefault(key(self.items[at]), []).append(at)
        self.indexes[key.__code__] = len(self.items), index
        return index.get(wanted, ())

    def matching(self, wanted, key):
        return (self.items[at] for at in self.positions(wanted, key))

    def __contains__(self, item):
        return len(self.positions(item)) > 0

    def index(self, item):
        found = self.positions(item)
        return found[0] if found else self.items.index(item)
