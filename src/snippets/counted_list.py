class CountedList(list):
    """Keeps a companion count of each item. Only the methods below may change it."""

    def __init__(self, items=()):
        super().__init__()
        self.counts = {}
        self.extend(items)

    def tally(self, item, change):
        if count := self.counts.pop(item, 0) + change:
            self.counts[item] = count
        return item

    def __contains__(self, item):
        return item in self.counts

    def count(self, item):
        return self.counts.get(item, 0)

    def append(self, item):
        super().append(self.tally(item, 1))

    def extend(self, items):
        for item in list(items) if items is self else items:
            self.append(item)

    def __iadd__(self, items):
        self.extend(items)
        return self

    def insert(self, at, item):
        super().insert(at, self.tally(item, 1))

    def pop(self, *at):
        return self.tally(super().pop(*at), -1)

    def remove(self, item):
        super().remove(item)
        self.tally(item, -1)

    def clear(self):
        super().clear()
        self.counts.clear()
