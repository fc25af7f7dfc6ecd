"""What a tablet does with a rule file. This is written from README.md alone."""
import operator
import re

SPACE = ("\t\n\v\f\r \x85\xa0\u1680\u2028\u2029\u202f\u205f\u3000"
         + "".join(map(chr, range(0x2000, 0x200B))))

COMPARISONS = {"=": operator.eq, "!=": operator.ne, "<": operator.lt, "<=": operator.le,
               ">": operator.gt, ">=": operator.ge}


def look_up(path, form, current):
    """`current` has the current item of each list that an enclosing each or some is over."""
    value = form
    for step in re.finditer(r"\[\]|[^.\[]+", path):
        if step[0] == "[]":
            value = current[path[:step.start()]]
        elif value is not None:
            value = value.get(step[0])
    return value


def evaluate(node, form, current={}):
    if not isinstance(node, list):
        return node
    name, first, *rest = node

    def of(inner):
        return evaluate(inner, form, current)

    def field():
        return look_up(first, form, current)

    def for_items():
        return (evaluate(rest[0], form, {**current, first: item}) for item in field() or [])

    if name in COMPARISONS:
        return COMPARISONS[name](of(first), of(rest[0]))
    return {
        "text": lambda: field() or "",
        "number": lambda: field() or 0,
        "count": lambda: len(field() or []),
        "bytes": lambda: len(of(first).encode()),
        "chars": lambda: len(of(first)),
        "trim": lambda: of(first).strip(SPACE),
        "on": lambda: field() is True,
        "off": lambda: field() is not True,
        "set": lambda: field() is not None,
        "unset": lambda: field() is None,
        "in": lambda: of(first) in rest[0],
        "not in": lambda: of(first) not in rest[0],
        "and": lambda: all(map(of, node[1:])),
        "or": lambda: any(map(of, node[1:])),
        "if": lambda: not of(first) or of(rest[0]),
        "each": lambda: all(for_items()),
        "some": lambda: any(for_items()),
    }[name]()


def broken_rules(validator, form):
    return [rule for rule in validator["rules"] if not evaluate(rule["check"], form)]
