class IndexedList(list):
    """A list with companion indexes, which take in its new items at each lookup.

    It may be appended to, extended, cleared, sorted or reversed, but not changed in other ways.
    """

    def __init__(self, items=()):
        super().__init__(items)
        self.indexes = {}

    def positions(self, wanted, key=lambda item: item):
        done, index = self.indexes.get(key.__code__, (0, {}))
        for at in range(done, len(self)):
            index.setdefault(key(self[at]), []).append(at)
        self.indexes[key.__code__] = len(self), index
        return index.get(wanted, ())

    def matching(self, wanted, key):
        return (self[at] for at in self.positions(wanted, key))

    def __contains__(self, item):
        return self.count(item) > 0

    def count(self, item):
        return len(self.positions(item))

    def index(self, item, *bounds):
        if bounds or item not in self:
            return super().index(item, *bounds)
        return self.positions(item)[0]

    def clear(self):
        self.indexes.clear()
        super().clear()

    def reverse(self):
        self.indexes.clear()
        super().reverse()

    def sort(self, **options):
        self.indexes.clear()
        super().sort(**options)
