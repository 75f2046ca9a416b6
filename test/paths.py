#!/usr/bin/env python3
"""Checks generated programs, and then has Python itself run each one along its paths.

A shape that's called checked has to be the shape on every path, and a program that mixes up axes on
any path mustn't pass. The arrays are stand-ins that hold only names. To search further, give a
number of programs and a first seed.
"""
import ast
import contextlib
import os
import random
import re
import subprocess
import sys
import types

NAMES = ["a", "b", "c"]
INPUTS = [
    "energy = load('beach', 'hour', 'direction')  # axes: beach, hour, direction",
    "tide = load('hour')  # axes: hour",
    "weights = load('direction')  # axes: direction",
]

# Every way of making a run's first choices is tried. Later ones are all False, so each loop ends.
FREE_CHOICES = 7


class Writer:
    """Writes a random program, with one assignment or return to a line."""

    def __init__(self, seed):
        self.random = random.Random(seed)
        self.lines = INPUTS + [f"{name} = tide" for name in NAMES if self.random.random() < 0.8]
        self.functions = []

        # Few programs that use everything would pass even if wrong, so some only try where names are read.
        self.is_about_names = seed % 4 == 0
        self.block(0, scope="file", in_loop=False, size=4)
        self.lines += [f"last_{name} = {name}" for name in NAMES]

    def expression(self):
        one, other = (self.random.choice(NAMES * 2 + ["tide", "weights"]) for _ in range(2))
        if self.is_about_names:
            return one
        forms = [one] * 6 + ["weights", "energy[0]", f"{one}.T", f"{one}[0]", f"{one} * {other}"]
        forms += [f"{one} if pick() else {other}", f"smooth({one})"]
        return self.random.choice(forms + [f"{function}({one})" for function in self.functions] * 2)

    def block(self, depth, scope, in_loop, size=2):
        for _ in range(self.random.randint(1, size)):
            self.statement(depth, scope, in_loop)

    def statement(self, depth, scope, in_loop):
        def write(text, deeper=0):
            self.lines.append(" " * (depth + deeper) + text)

        def clause(header, chance=1.0, in_loop=in_loop):
            if self.random.random() < chance:
                write(header)
                self.block(depth + 1, scope, in_loop)

        name, other = self.random.sample(NAMES, 2)
        kinds = ["set"] * 10 + ["swap", "walrus", "risk", "leave", "leave", "rare", "list", "delete"]
        if depth < 3:
            kinds += ["if", "if", "if", "while", "for", "try", "try", "suppress", "match", "def", "def", "class", "lambda"]
        if self.is_about_names:
            kinds = [kind for kind in kinds if kind in ("set", "list", "delete", "lambda", "class", "def", "if")]
        match self.random.choice(kinds):
            case "set":
                write(f"{name} = {self.expression()}")
            case "swap":
                write(f"{name}, {other} = {other}, {name}")
            case "walrus":
                write(f"pick() and ({name} := {self.expression()})")
            case "list":
                write(f"[{name} * weights for _ in range(1)]")
            case "delete":
                write(f"del {name}")
            case "lambda":
                function = f"late{len(self.lines)}"
                write(f"{function} = lambda: {name} * tide")
                self.block(depth, scope, in_loop)
                write(f"{function}()")
            case "risk":
                write("risky()")
            case "leave":
                ways = ["raise Risk"] + ["break", "continue"] * in_loop
                write(self.random.choice(ways + [f"return {name}"] * (scope == "def")))
            case "rare":
                ways = [f"{name}.shape = -1", f"same({name}).resize(9)"]
                write(self.random.choice(ways + ["from extra import *"] * (scope == "file")))
            case "if":
                clause("if pick():")
                clause("elif pick():", 0.3)
                clause("else:", 0.5)
            case "while" | "for" as kind:
                clause("while pick():" if kind == "while" else f"for {name} in energy[0]:", in_loop=True)
                clause("else:", 0.2)
            case "try":
                clause("try:")
                write("risky()", deeper=1)
                self.block(depth + 1, scope, in_loop)
                clause("except Risk:")
                clause("else:", 0.3)
                clause("finally:", 0.3)
            case "suppress":
                clause("with suppress(Risk):")
            case "match":
                write("match pick():")
                for pattern in self.random.sample(["True", "False"], self.random.randint(1, 2)):
                    write(f"case {pattern}:", deeper=1)
                    self.block(depth + 2, scope, in_loop)
            case "def":
                function = f"f{len(self.lines)}"
                write(f"def {function}(given):  # axes: hour  # axes return: hour")
                if self.random.random() < 0.2:
                    write(f"global {other}", deeper=1)
                write(f"{name} = given", deeper=1)
                self.block(depth + 1, "def", False)
                write(f"return {self.random.choice([name, 'tide'])}", deeper=1)
                self.block(depth, scope, in_loop, size=1)
                write(f"{function}(tide)")
                if depth == 0:
                    self.functions.append(function)
            case "class":
                write("class Model:")
                self.block(depth + 1, "class", False, size=3)


class Risk(Exception):
    pass


class Run:
    """One run of a program, which makes the given choices first."""

    def __init__(self, code, choices):
        self.choices, self.made = choices, 0
        self.seen = []  # Each is a line, and the axes of what it gave.
        self.is_mixed_up = False
        self.first_wrong_return = None  # Its line, if that's how the mix-up began.
        run = self

        class Array:
            def __init__(self, *axes):
                self.axes = axes

            T = property(lambda self: Array(*self.axes[::-1]))
            shape = property(None, lambda self, _: self.resize(0))

            def resize(self, _):
                self.axes = ("flat",)

            def __getitem__(self, _):
                run.require(self.axes)
                return Array(*self.axes[1:])

            def __iter__(self):
                while run.pick():
                    yield self[0]

            def __mul__(self, other):
                run.require(all(one == two for one, two in zip(self.axes[::-1], other.axes[::-1])))
                return Array(*max(self.axes, other.axes, key=len))

        sys.modules["extra"] = types.SimpleNamespace(**{name: Array("extra") for name in NAMES})
        names = dict(load=Array, smooth=lambda _: Array("smooth"), same=lambda array: array, Risk=Risk)
        names.update(pick=self.pick, risky=self.risky, suppress=contextlib.suppress)
        names.update(see=self.see, returned=self.returned, by_hour=self.by_hour)
        with contextlib.suppress(Risk, NameError):
            exec(code, names)

    def pick(self):
        self.made += 1
        if len(self.choices) < min(self.made, FREE_CHOICES):
            self.choices.append(False)
        return self.made <= FREE_CHOICES and self.choices[self.made - 1]

    def risky(self):
        if self.pick():
            raise Risk

    def require(self, holds):
        self.is_mixed_up |= not holds

    def see(self, line, array):
        # Nothing is promised of what follows a mix-up.
        if not self.is_mixed_up:
            self.seen.append((line, array.axes))
        return array

    def returned(self, line, array):
        self.see(line, array)
        if not self.is_mixed_up and array.axes != ("hour",):
            self.first_wrong_return = line
        return self.by_hour(array)

    def by_hour(self, array):
        self.require(array.axes == ("hour",))
        return array


def watched(source):
    """Compiles the program so that it shows what it assigns, and tests its functions' labels."""

    def call(function, *arguments):
        return ast.Call(ast.Name(function, ast.Load()), list(arguments), [])

    tree = ast.parse(source)
    for node in list(ast.walk(tree)):
        match node:
            case ast.Assign([ast.Name()], value) if not isinstance(value, ast.Lambda):
                node.value = call("see", ast.Constant(node.lineno), value)
            case ast.Return(value):
                node.value = call("returned", ast.Constant(node.lineno), value)
            case ast.FunctionDef():
                node.body.insert(0, ast.Expr(call("by_hour", ast.Name("given", ast.Load()))))
    return compile(ast.fix_missing_locations(tree), "program", "exec")


def runs_of(source):
    code, choices = watched(source), []
    while True:
        yield Run(code, choices)
        while choices and choices[-1]:
            choices.pop()
        if not choices:
            return
        choices[-1] = True


def main(count=4000, first_seed=0):
    sources = {f"{seed}.py": "\n".join(Writer(seed).lines) for seed in range(first_seed, first_seed + count)}
    for file, source in sources.items():
        with open(file, "w") as out:
            out.write(source)

    output = subprocess.run([os.environ["PROGRAM"], *sources], capture_output=True, text=True)
    assert output.returncode == 1 and not output.stderr, output.stderr
    reports = re.split(r"^\d+\.py\n", output.stdout, flags=re.M)[1:]

    compared, mixed_up, passed = set(), set(), set()
    for (file, source), report in zip(sources.items(), reports, strict=True):
        rows = re.findall(r"^ +(\d+) +\S+ +\((.*)\) +checked", report, flags=re.M)
        checked = {int(line): axes for line, axes in rows}

        # A label on an unknown result is taken on trust, and the report says so.
        trusted = set(map(int, re.findall(r"^ +(\d+) .* labelled$", report, flags=re.M)))
        if report.rstrip().endswith("No disagreement found."):
            passed.add(file)
        for run in runs_of(source):
            if run.is_mixed_up and run.first_wrong_return not in trusted:
                mixed_up.add(file)
                assert file not in passed, f"{file} passed, but mixes up axes\n{source}\n{report}"
            for line, axes in run.seen:
                if line in checked:
                    compared.add((file, line))
                    assert ", ".join(axes) == checked[line], f"{file}:{line} gave {axes}\n{source}\n{report}"

    # A checker that called everything unknown would meet the rest.
    print(f"{len(compared)} shapes were compared, {len(mixed_up)} programs mix up axes, and {len(passed)} passed")
    assert len(compared) > 4 * count and len(mixed_up) > count / 20 and len(passed) > count / 20


main(*map(int, sys.argv[1:]))
