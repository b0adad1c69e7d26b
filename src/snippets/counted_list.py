class CountedList(list):
    """Counts each item, from the first scan on. Only the methods below may change it."""

    counts = None

    def tally(self, item, change):
        if self.counts is not None and (count := self.counts.pop(item, 0) + change):
            self.counts[item] = count
        return item

    def start_counting(self):
        self.counts = {}
        for item in self:
            self.counts[item] = self.counts.get(item, 0) + 1
        return self.counts

    def __contains__(self, item):
        return item in (self.counts or self.start_counting())

    def count(self, item):
        return (self.counts or self.start_counting()).get(item, 0)

    def append(self, item):
        super().append(self.tally(item, 1))

    def extend(self, items):
        for item in list(items) if items is self else items:
            self.append(item)

    def __iadd__(self, items):
        self.extend(items)
        return self

    def insert(self, at, item):
        super().insert(at, self.tally(item, 1))

    def pop(self, *at):
        return self.tally(super().pop(*at), -1)

    def remove(self, item):
        super().remove(item)
        self.tally(item, -1)

    def clear(self):
        super().clear()
        self.counts = None
