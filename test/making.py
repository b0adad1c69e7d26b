"""Draws random scripts from templates, in which a word in capitals stands for more code.

XS is a variable, VALUE a value, CALL a call of a helper, IF a condition, and BLOCK or TURN a block of
statements. A TURN is a loop's body.
"""
import abc
import random
import re

from steps import indent


class Maker(abc.ABC):
    """Each test has a subclass, which gives these choices and puts a script together."""

    variables: list[str]
    values: list[str]
    simple: list[str]  # statements
    compound: list[str]  # statements with blocks of their own
    block_sizes: list[int]

    def __init__(self, seed):
        self.rng, self.conditions = random.Random(seed), 0

    def fill(self, template, depth=0, jumps=()):
        """`jumps` are the statements by which a block may be left."""
        draws = {
            "XS": lambda: self.rng.choice(self.variables),
            "VALUE": self.value,
            "CALL": self.call,
            "IF": self.condition,
            "BLOCK": lambda: self.block(depth, jumps),
            "TURN": lambda: self.block(depth, (*jumps, "continue", "break")),
        }
        return re.sub("|".join(draws), lambda word: draws[word[0]](), template)

    def value(self):
        return self.fill(self.rng.choice(self.values))

    @abc.abstractmethod
    def call(self):
        """Returns a call of one of the script's helpers, or a new list if it can't have one."""

    def condition(self):
        self.conditions += 1
        return f"unseen.flip({self.conditions})"

    def block(self, depth, jumps):
        """Every block has a `pass`, as a place where the script's scan could go."""
        choice = self.rng.choice
        templates = self.simple + (self.compound if depth < 2 else [])
        templates += [f"if IF: {jump}" for jump in jumps]
        size = choice(self.block_sizes)
        lines = [self.fill(choice(templates), depth + 1, jumps) for _ in range(size)]
        lines.insert(self.rng.randrange(len(lines) + 1), "pass")
        if jumps and self.rng.random() < 0.1:
            lines.append(self.fill(choice(jumps)))
        return indent("\n".join(lines))
