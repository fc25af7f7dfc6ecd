"""Writes a random Go module, with many packages and a form type for each validator.

Each check has a message of its own, such as "c17". It's plain if docs/reading.md says that it reaches
the tablet, which is worked out here as it's written, without asking the program.
"""
import itertools
import re
from typing import NamedTuple

import harness
from random_types import List, Pointer, Struct, Types, is_plain_struct

IMPORTS = ["encoding/json", "errors", "fmt", "slices", "time", "example.com/server/check", "example.com/server/kinds",
           "example.org/outside"]
USES = "var _ = []any{json.Valid, errors.New, fmt.Sprint, slices.Max[[]int], time.Now, check.Forbid, kinds.Most, outside.Ask}"

# Ways to collect errors: how a function starts, adds one, and returns them.
COLLECTING = [("var errs []error", "errs = append(errs, %s)", "return errors.Join(errs...)"),
              ("var errs []error", "errs = append([]error{%s}, errs...)", "return errors.Join(errs...)"),
              ("var all error", "all = errors.Join(all, %s)", "return all"),
              ("var all error", "all = errors.Join(%s, all)", "return all"),
              ("var all error", "all = check.Both(all, %s)", "return all")]

WRAPPERS = ['fmt.Errorf("in: %w", err)', 'fmt.Errorf("%s: %w", outside.Name, err)',
            'errors.New(outside.Name + ": " + err.Error())', '&check.Problem{err.Error() + ": " + outside.Name}']


class Part(NamedTuple):
    """A part of the form, as a Go expression."""
    go: str
    type: object
    is_plain: bool = True
    guards: tuple = ()  # the nil checks that it needs
    may_change: bool = False

    def if_there(self, statement):
        return f"if {' && '.join(self.guards)} {{ {statement} }}" if self.guards else statement


class Check(NamedTuple):
    message: str
    line: int  # where its error is made, or 0 if that's in check.Forbid
    is_plain: bool


class Writer:
    """Writes one validator's file."""

    def __init__(self, rng, types, numbers, name):
        self.rng, self.types, self.numbers, self.name = rng, types, numbers, name
        self.file, self.lines, self.checks, self.helpers = f"{types.package}/{name}.go", [], [], []
        self.form = types.struct(self.lines, 2)
        # Changes are kept inside one field, so that the checks of the others stay plain.
        self.changing = rng.choice(self.form.fields) if rng.random() < 0.4 else None

        star, form = rng.choice(["", "*"]), self.form.go
        head, self.call = rng.choice([
            (f"{name}(x {star}{form})", f"{types.package}.{name}({'&' * len(star)}f)"),
            (f"{name}(_ string, x {star}{form})", f'{types.package}.{name}("", {"&" * len(star)}f)'),
            (f"(x {star}{form}) {name}()", f"f.{name}()")])
        self.function(head, Part("(*x)" if star else "x", self.form), True, 3)
        while self.helpers:
            self.function(*self.helpers.pop())

    def inner(self, part):
        """A random part that's directly inside a struct or behind a pointer."""
        if isinstance(part.type, Pointer):
            return part._replace(go=f"(*{part.go})", type=part.type.to, guards=part.guards + (f"{part.go} != nil",))
        field = self.rng.choice(part.type.fields + 3 * [each for each in part.type.fields if each.key in self.types.reused_keys])
        may_change = part.may_change or field is self.changing
        is_plain = part.is_plain and field.is_plain and is_plain_struct(part.type) and not may_change
        return Part(f"{part.go}.{field.name}", field.type, is_plain, part.guards, may_change)

    def within(self, part, stop=lambda part: False):
        while isinstance(part.type, (Pointer, Struct)) and not stop(part):
            part = self.inner(part)
        return part

    def condition(self, parts, depth=1):
        """Returns a condition, and whether it's plain."""
        rng = self.rng
        if depth and rng.random() < 0.3:
            (a, is_a_plain), (b, is_b_plain) = self.condition(parts, 0), self.condition(parts, 0)
            return f"{rng.choice(['', '', '!'])}({a} {rng.choice(['&&', '||'])} {b})", is_a_plain and is_b_plain
        if rng.random() < 0.05:
            return f"outside.Ask({rng.randrange(2)})", False
        part = self.within(rng.choice(parts + parts[-1:]), lambda part: tests_of(part.type) and rng.random() < 0.25)
        test = rng.choice(tests_of(part.type))
        return f"({' && '.join(part.guards + (test.lstrip('?').replace('@', part.go),))})", part.is_plain and test[0] != "?"

    def write(self, line, is_plain=None):
        """The line is a check if it has a $ for its message."""
        if "$" in line:
            self.checks.append(Check(f"c{next(self.numbers)}", 0 if "Forbid" in line else len(self.lines) + 1, is_plain))
            line = line.replace("$", f'"{self.checks[-1].message}"')
        if self.rng.random() < 0.5:  # Leave dereferences and embedded structs implicit.
            line = re.sub(r"\.T\d+(?=\.F)", "", re.sub(r"\(\*([\w.]+)\)\.", r"\1.", line))
        self.lines.append(line)

    def function(self, head, part, is_plain, depth):
        start, *steps = self.rng.choice(COLLECTING) if self.types.is_simple or self.rng.random() < 0.5 else ("", "return %s", "return nil")
        self.write(f"func {head} error {{ {start}")
        body = Body(self, *steps)
        body.block([part], is_plain, depth, self.rng.randint(2, 5))
        self.write(body.skip_rest + " }")


def changes_of(type):
    return ["@ = nil"] if isinstance(type, (List, Pointer)) else type.changes


def tests_of(type):
    if isinstance(type, List):
        return ["len(@) == 0", "@ == nil", "check.Count(@) > 1"]
    return ["@ == nil"] if isinstance(type, Pointer) else type.tests


class Body(NamedTuple):
    """Each statement is told whether the way to it is plain. It returns true if it may skip what
    follows, for a reason that isn't plain."""
    writer: Writer
    reject: str
    skip_rest: str  # of the function, or of a loop's pass

    def block(self, parts, is_plain, depth, size=None):
        rng, skips = self.writer.rng, False
        kinds = [self.check] * 4 + [self.skip, self.change] + [self.branch, self.loop, self.call] * 2 * bool(depth)
        if self.writer.types.is_simple:
            kinds += [self.skip] + [self.branch] * 5 * bool(depth)
        for _ in range(size or rng.randint(1, 2 + self.writer.types.is_simple)):
            skips |= bool(rng.choice(kinds)(parts, is_plain and not skips, depth - 1))
        return skips

    def check(self, parts, is_plain, _depth):
        condition, is_known = self.writer.condition(parts)
        declared = self.writer.rng.choice(["var err error", "err := outside.Try()", "_, err := outside.Look()"])
        self.writer.write(self.writer.rng.choice([
            f"if {condition} {{ {self.reject % 'errors.New($)'} }}",
            f"if {condition} {{ {self.reject % '&check.Problem{$}'} }}",
            f"if err := check.Forbid({condition}, $); err != nil {{ {self.reject % 'err'} }}",
            f"{{ {declared}; if err = check.Forbid({condition}, $); err != nil {{ {self.reject % 'err'} }} }}",
            f"{{ {declared}; if {condition} {{ err = errors.New($) }}; if err != nil {{ {self.reject % 'err'} }} }}",
        ]), is_plain and is_known)

    def skip(self, parts, is_plain, _depth):
        condition, is_known = self.writer.condition(parts)
        self.writer.write(f"if {condition} {{ {self.skip_rest} }}")
        return not (is_plain and is_known)

    def change(self, parts, _is_plain, depth):
        """Changes a part of the form, and then checks that part."""
        rng = self.writer.rng
        for _ in range(10):
            part = self.writer.within(rng.choice(parts), lambda part: changes_of(part.type) and rng.random() < 0.7)
            if part.may_change and changes_of(part.type):
                self.writer.write(part.if_there(rng.choice(changes_of(part.type)).replace("@", part.go)))
                return rng.choice([self.check, self.loop])([part], False, max(depth, 0))

    def branch(self, parts, is_plain, depth):
        writer = self.writer
        condition, is_known = writer.condition(parts)
        head, middle = writer.rng.choice([("if %s {", "} else {"), ("switch { case %s:", "default:")])
        writer.write(head % condition)
        skips = self.block(parts, is_plain and is_known, depth)
        if writer.rng.random() < 0.4:
            writer.write(middle)
            skips |= self.block(parts, is_plain and is_known, depth)
        writer.write("}")
        return skips

    def loop(self, parts, is_plain, depth):
        writer, rng = self.writer, self.writer.rng
        items = writer.within(parts[-1])
        if not isinstance(items.type, List):
            return self.check(parts, is_plain, depth)
        v = f"v{next(writer.numbers)}"
        head, item = rng.choice([(f"_, {v} := range {items.go}", v), (f"{v} := range {items.go}", f"{items.go}[{v}]"),
                                 (f"{v} := 0; {v} < len({items.go}); {v}++", f"{items.go}[{v}]")])
        writer.write(f"if {' && '.join(items.guards) or 'true'} {{ for {head} {{ _ = {v}")
        parts, may_stop = parts + [items._replace(go=item, type=items.type.of, guards=())], rng.random() < 0.1
        # A check that an earlier item can switch off depends on the order of the items.
        self._replace(skip_rest="continue").block(parts, is_plain and items.is_plain and not may_stop, depth)
        if may_stop:
            writer.write(f"if {writer.condition(parts)[0]} {{ break }}")
        writer.write("} }")

    def call(self, parts, is_plain, depth):
        writer, rng = self.writer, self.writer.rng
        part = writer.within(parts[-1], lambda _: rng.random() < 0.5)
        # A variable isn't followed once its address is taken, unless it's a struct.
        is_variable = part.go.isidentifier() and not isinstance(part.type, Struct)
        name, star = f"helper{next(writer.numbers)}", "" if is_variable else rng.choice(["", "*"])
        head, call = f"{name}(x {star}{part.type.go})", f"{name}({'&' * len(star)}{part.go})"
        if part.type.go.startswith(f"{writer.types.package}.") and rng.random() < 0.5:
            head, call = f"(x {star}{part.type.go}) {name}()", f"{part.go}.{name}()"
        # Whether a part is there is only as plain as the part.
        is_plain = is_plain and (part.is_plain or not part.guards)
        writer.helpers.append((head, part._replace(go="(*x)" if star else "x", guards=()), is_plain, depth))
        error = rng.choice(["err"] * 3 + WRAPPERS)
        writer.write(part.if_there(f"if err := {call}; err != nil {{ {self.reject % error} }}"))


def write_packages(rng, folder, packages, per_package):
    """Adds the packages to a folder, and returns their Writers. The last quarter of them have simple
    forms, and collect their errors in many branches that may return early."""
    types, numbers, writers = Types(rng), itertools.count(), []
    for n in range(packages):
        package, types.is_simple = f"p{n}", n >= packages * 3 / 4
        types.package = package
        for _ in range(per_package):
            writer = Writer(rng, types, numbers, f"Validate{len(writers)}")
            code = "\n".join(writer.lines).replace(f"{package}.", "")
            imports = IMPORTS + [f"example.com/server/{used}" for used in sorted(set(re.findall(r"\b(p\d+)\.", code)))]
            listed = "; ".join(f'"{path}"' for path in imports)
            harness.write_files(folder, {writer.file: f"package {package}; import ({listed}); {USES}; {code}\n"})
            writers.append(writer)
        types.shared.append(writers[-1].form)
    return writers
