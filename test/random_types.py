"""Random form types in Go, for random_module.py, and random forms for them.

A type knows which tests of it docs/reading.md says a tablet can make. Those are called plain. In the
tables below, @ is the field, and a test that starts with ? isn't plain.
"""
import itertools
from typing import NamedTuple

TEXTS = ["", "a", "b", " ", "\u00e9\u00a0"]
NUMBERS = [0, 1, 2, 3]


class Leaf(NamedTuple):
    go: str
    samples: list
    tests: list
    changes: list = []

    def sample(self, rng):
        return rng.choice(self.samples)


LEAVES = [
    Leaf("string", TEXTS,
         ['@ == ""', '@ != "a"', "len(@) > 1", "?check.Blank(@)", 'check.OneOf(@, "a", "b")', "kinds.Kind(@).IsKnown()",
          "?outside.Has(@)", '?@ == outside.Name'],
         ['@ = "a"', 'check.Set(&@, "a")', "outside.Fill(&@)"]),
    Leaf("int", NUMBERS,
         ["@ == 0", "@ > kinds.Most", "check.Between(@, 1, 2)", "int64(@) <= 1", "?@ > outside.Most", "?@ > kinds.Setting",
          "?check.IsZero(@)"],
         ["@++", "check.Set(&@, 1)"]),
    Leaf("bool", [True, False], ["@", "!@", "@ == true"], ["@ = !@", "check.Set(&@, true)"]),
    Leaf("kinds.Kind", TEXTS,
         ["@ == kinds.Roof", "@.IsKnown()", "slices.Contains(kinds.All, @)", "kinds.Limits[@] > 1", 'string(@) == ""',
          "check.OneOf(@, kinds.Wall)", "?slices.Contains(kinds.Open, @)"],
         ["@.Default()", "@ = kinds.Roof"]),
    Leaf("kinds.Level", NUMBERS + [200], ["@ >= kinds.High", "int(@) > 1", "check.Between(@, 1, 2)", "?int8(@) > 1"], ["@ = 1"]),
    Leaf("kinds.Ratio", [0, 0.1, 2.5], ["@ > 0.1", "float64(@) == 0.1", "check.Between(@, 0.1, 1)", "?int(@) == 0"], ["@ /= 2"]),
    Leaf("kinds.Tags", [[], ["a"], ["", "b", "a"]], ["len(@) > 1", "@ == nil", "@.IsEmpty()"], ['@ = append(@, "a")']),
    Leaf("*time.Time", ["2027-01-01T00:00:00Z"], ["@ == nil"]),
    # A tablet sends these as arrays, even where they turn out to be bytes.
    Leaf("[]outside.Level", [[], [1], [1, 2, 3]], ["len(@) > 2", "@ == nil", "check.Count(@) == 0"], ["@ = nil"]),
    Leaf("[]outside.ID", [[], ["a"], ["", "b", "a"]], ["len(@) == 0", '?slices.Contains(@, "aa")'], ["@ = nil"]),
    Leaf("kinds.IDs", [[], ["a"], ["", "b", "a"]], ["len(@) > 1", "@.IsEmpty()"], ["@ = nil"]),
]

# JSON doesn't fill these in the plain way, so a rule that read them would disagree with Go.
ODD_LEAVES = [
    Leaf("float32", [0, 0.1, 0.1000000001], ["?@ == 0.1", "?@ > 0.1", "?check.Between(@, 0.1, 1)"]),
    Leaf("[]byte", ["", "YQ==", "YWJj"], ["?len(@) > 2", "?check.Count(@) > 2"]),
    Leaf("[]kinds.Level", ["", "YQ==", "YWJj"], ["?len(@) > 2"]),
    Leaf("check.Batch[byte]", [{}, {"Data": "YQ=="}, {"Data": "YWJj"}], ["?@.Size() > 2", "?len(@.Data) > 2"]),
    Leaf("[2]int", [[], [1], [0, 1, 2]], ["?len(@) > 1", "?@[1] == 0"]),
    Leaf("map[string]int", [{}, {"a": 1}], ["?len(@) == 0", '@["a"] == 1']),
    Leaf("any", ["a", 1, True], ['?@ == "a"', "?@ == 1", "?@ == nil"]),
    Leaf("kinds.Code", TEXTS, ['?@ == ""', "?check.Blank(@)"]),
    Leaf("kinds.Pair", [{}, {"Left": "a"}], ['?@.Left == ""', "?@.IsBlank()"]),
    Leaf("*kinds.Pair", [{}, {"Left": "a"}], ['?(@ != nil && (@).Left == "")', '?(@ != nil && (@).Side() == "")']),
    Leaf("outside.ID", TEXTS, ['?@ == ""', '?string(@) == "a"']),
    Leaf("*outside.ID", TEXTS, ['?(@ != nil && *@ == "")']),
    Leaf("json.Number", [0, 12, "3"], ['?@ == ""', "?len(@) > 1"]),
    Leaf("json.RawMessage", ["", [], [1, 2]], ["?len(@) > 2", "?@ == nil"]),
]

# What may be behind a pointer, in a list or in a generic type.
INNER_LEAVES = LEAVES[:4] * 2 + [leaf for leaf in ODD_LEAVES if leaf.go in ("float32", "[]byte", "kinds.Code", "kinds.Pair")]


class Pointer(NamedTuple):
    to: object

    @property
    def go(self):
        return "*" + self.to.go

    def sample(self, rng):
        return self.to.sample(rng)


class List(NamedTuple):
    of: object

    @property
    def go(self):
        return "[]" + self.of.go

    def sample(self, rng):
        return [or_null(rng, self.of) for _ in range(rng.randrange(4))]


class Field(NamedTuple):
    name: str
    type: object
    tag: str
    key: str  # what a form calls it, which is "" if its own fields are sent in its place
    is_plain: bool = True
    is_embedded: bool = False


class Struct(NamedTuple):
    go: str
    fields: list
    tests: list = []
    changes: list = []

    def keys(self):
        return [key for field in self.fields for key in ([field.key] if field.key else pointee(field.type).keys())]

    def sample(self, rng):
        form = {}
        for field in self.fields:
            if not field.key:
                form |= field.type.sample(rng)
            elif rng.random() < 0.9:
                form[field.key] = or_null(rng, field.type)
        return form


def pointee(type):
    return type.to if isinstance(type, Pointer) else type


def or_null(rng, type):
    return type.sample(rng) if rng.random() < 0.9 else None


def clearing(of, store, fetch):
    """Ways for generic code to clear a value, itself or through a pointer that it hands out."""
    changes = [f"@.{store}(*new({of.go}))"]
    if isinstance(of, Pointer):
        changes += [f"if p := @.{fetch}(); p != nil {{ *p = *new({of.to.go}) }}"] * 2
    return changes


def optional(of):
    return Struct(f"check.Optional[{of.go}]", [Field("Value", of, "", "value"), Field("Has", LEAVES[2], "", "has")],
                  ["@.IsSet()"], clearing(of, "Default", "Get"))


def page(of):
    return Struct(f"check.Page[{of.go}]", [Field("Items", List(of), "", "items")],
                  ["@.Size() > 2"], clearing(of, "Fill", "Last"))


QUOTED = Leaf("int", ["0", "1", "3"], ["@ == 0", "@ > 1"])
MODEL = Struct("outside.Model", [Field("Owner", LEAVES[0], "", "Owner", False)])


class Types:
    """Declares structs, in whichever package is being written. They may use those of earlier ones."""

    def __init__(self, rng):
        self.rng, self.numbers, self.shared, self.reused_keys = rng, itertools.count(), [], set()
        self.package, self.is_simple = None, False

    def leaf(self):
        return self.rng.choice(LEAVES if self.rng.random() < 0.8 else ODD_LEAVES)

    def record(self, lines, depth):
        if self.shared and self.rng.random() < 0.2:
            return self.rng.choice(self.shared)
        return self.struct(lines, depth)

    def type(self, lines, depth):
        if not depth or self.rng.random() < 0.45:
            return self.leaf()
        inner = self.record(lines, depth - 1) if self.rng.random() < 0.6 else self.rng.choice(INNER_LEAVES)
        return self.rng.choice([lambda of: of, Pointer, List, List, lambda of: List(Pointer(of)),
                                optional, lambda of: optional(Pointer(of)), page, lambda of: page(Pointer(of))])(inner)

    def embedded(self, lines, depth):
        inner = self.struct(lines, depth - 1)
        field = Field(inner.go.split(".")[1], inner, "", "", is_embedded=True)
        key = f"k{next(self.numbers)}"
        return self.rng.choice([field] * 4 + [field._replace(tag=key, key=key),
                                              field._replace(type=Pointer(inner), is_plain=False)])

    def field(self, lines, depth, taken):
        number = next(self.numbers)
        name, key, roll = f"F{number}", f"k{number}", self.rng.random()
        if self.is_simple:
            return Field(name, List(self.struct(lines, 0)) if depth and roll < 0.2 else self.rng.choice(LEAVES[:3]), key, key)
        if depth and roll < 0.2:
            return self.embedded(lines, depth)
        if roll < 0.3 and (free := [each for each in taken if each not in self.reused_keys]):
            # The name of another field, either as it is or in the other case.
            key = self.rng.choice(free)
            self.reused_keys |= {key, key.swapcase()}
            key = self.rng.choice([key, key.swapcase()])
            return Field(name, LEAVES[0], key, key)
        if roll > 0.92:
            # Go would take an ignored name for its other case, but a tablet has to send names exactly.
            self.reused_keys.add(name)
            return self.rng.choice([Field(name, self.leaf(), "-", name, False), Field(name, QUOTED, key + ",string", key, False)])
        type = self.type(lines, depth)
        return self.rng.choice([Field(name, type, key, key), Field(name, type, key + ",omitempty", key),
                                Field(name, type, "", name), Field(name, type, ",omitempty", name)])

    def struct(self, lines, depth):
        """Adds a new struct's declaration to the lines."""
        struct = Struct(f"{self.package}.T{next(self.numbers)}", [])
        for _ in range(self.rng.randint(2, 4)):
            struct.fields.append(self.field(lines, depth, struct.keys()))
        if self.rng.random() < 0.03 and "Owner" not in struct.keys():
            struct.fields.append(Field("Model", MODEL, "", "", False, True))
        lines.append(f"type {struct.go} struct {{")
        for field in struct.fields:
            tag = f' `json:"{field.tag}"`' if field.tag else ""
            lines.append(f"{'' if field.is_embedded else field.name} {field.type.go}{tag}")
        lines.append("}")
        return struct


def is_plain_struct(struct):
    """Not if two fields have one name, or a type from outside may read the struct in its own way."""
    def embeds_outside(inner):
        return inner is MODEL or any(embeds_outside(pointee(field.type)) for field in inner.fields if field.is_embedded)

    return len(set(struct.keys())) == len(struct.keys()) and not embeds_outside(struct)
