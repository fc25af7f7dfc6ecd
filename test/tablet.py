"""What a tablet does with a rule file. This is written from docs/rule-file.md alone."""
import datetime
import functools
import operator
import re

SPACE = ("\t\n\v\f\r \x85\xa0\u1680\u2028\u2029\u202f\u205f\u3000"
         + "".join(map(chr, range(0x2000, 0x200B))))

COMPARISONS = {"=": operator.eq, "!=": operator.ne, "<": operator.lt, "<=": operator.le,
               ">": operator.gt, ">=": operator.ge,
               "before": operator.lt, "not before": operator.ge, "after": operator.gt, "not after": operator.le,
               "same time": operator.eq, "not same time": operator.ne}

TIME = re.compile(r"(\d{4})-(\d\d)-(\d\d)T(\d\d):(\d\d):(\d\d)(?:\.(\d+))?(?:Z|([+-])(\d\d):(\d\d))", re.ASCII)


def nanoseconds(text):
    """How long after the zero time a moment is. What isn't one counts as the zero time."""
    parts = TIME.fullmatch(text)
    if not parts:
        return 0
    year, month, day, hour, minute, second = map(int, parts.groups()[:6])
    try:
        # Python has no year 0, but the calendar repeats every 400 years, which is 146,097 days.
        days = datetime.date(year % 400 + 400, month, day).toordinal() - 1 + (year // 400 - 1) * 146_097
    except ValueError:
        return 0
    offset = int(parts[8] + "1") * (int(parts[9]) * 60 + int(parts[10])) if parts[8] else 0
    seconds = ((days * 24 + hour) * 60 + minute - offset) * 60 + second
    return seconds * 10**9 + int((parts[7] or "")[:9].ljust(9, "0"))



# A pattern's pieces: a set, a repeat's count, a character, or one of ( | ).
MEMBER = r"(?:\\[-\\^\[\]]|[^-\\^\[\]])"
PIECE = re.compile(rf"\[(?P<negated>\^?)(?P<members>(?:{MEMBER}(?:-{MEMBER})?)+)\]"
                   r"|(?P<count>[*+?]|\{\d+(,\d*)?\})"
                   r"|(?P<character>\\[\\^$.|?*+()\[\]{}]|[^\\^$.|?*+()\[\]{}])|[(|)]")


def parse(pattern):
    """A group is a list of choices, each of which is a list of sets, groups and repeats."""
    groups, at = [[[]]], 0
    while at < len(pattern):
        piece = PIECE.match(pattern, at)
        if not piece:
            raise ValueError(f"{pattern!r} isn't a pattern, at {at}")
        at, parts = piece.end(), groups[-1][-1]
        if piece["members"] or piece["character"]:
            spans = re.findall(f"({MEMBER})(?:-({MEMBER}))?", piece["members"] or "") or [(piece[0], "")]
            parts.append(("set", [(low[-1], (high or low)[-1]) for low, high in spans], bool(piece["negated"])))
        elif piece["count"]:
            counts = {"*": "0,", "+": "1,", "?": "0,1"}.get(piece[0], piece[0][1:-1]).split(",")
            parts.append(("repeat", parts.pop(), int(counts[0]), int(counts[-1]) if counts[-1] else None))
        elif piece[0] == "(":
            groups.append([[]])
            parts.append(("group", groups[-1]))
        elif piece[0] == "|":
            groups[-1].append([])
        else:
            groups.pop()
    [choices] = groups
    return "group", choices


def state_for(part, then):
    """A state either reads a character from a set, or is a list of states to go on from."""
    match part:
        case "set", spans, is_negated:
            return spans, is_negated, then
        case "group", choices:
            return [functools.reduce(lambda rest, each: state_for(each, rest), reversed(parts), then) for parts in choices]
        case "repeat", inner, least, most:
            state = [then]
            if most is None:
                state.append(state_for(inner, state))
            for _ in range(least, most or 0):
                state = [state_for(inner, state), then]
            for _ in range(least):
                state = state_for(inner, state)
            return state


END = [], False, None


@functools.cache
def first_state(pattern):
    return state_for(parse(pattern), END)


def reachable(states):
    seen = {}
    while states:
        state = states.pop()
        if id(state) not in seen:
            seen[id(state)] = state
            states += state if isinstance(state, list) else []
    return [state for state in seen.values() if isinstance(state, tuple)]


def matches(text, pattern):
    """This follows every way through the pattern at once, so it never backtracks."""
    states = reachable([first_state(pattern)])
    for c in text:
        states = reachable([then for spans, is_negated, then in states
                            if any(low <= c <= high for low, high in spans) != is_negated])
    return any(state is END for state in states)


def look_up(path, form, current):
    """`current` has the current item of each list that an enclosing each or some is over."""
    value = form
    for step in re.finditer(r"\[\]|[^.\[]+", path):
        if step[0] == "[]":
            value = current[path[:step.start()]]
        elif value is not None:
            value = value.get(step[0])
    return value


def evaluate(node, form, current={}):
    if not isinstance(node, list):
        return node
    name, first, *rest = node

    def of(inner):
        return evaluate(inner, form, current)

    def field():
        return look_up(first, form, current)

    def for_items():
        return (evaluate(rest[0], form, {**current, first: item}) for item in field() or [])

    if name in COMPARISONS:
        return COMPARISONS[name](of(first), of(rest[0]))
    return {
        "text": lambda: re.sub("[\ud800-\udfff]", "\ufffd", field() or ""),
        "number": lambda: field() or 0,
        "count": lambda: len(field() or []),
        "bytes": lambda: len(of(first).encode()),
        "chars": lambda: len(of(first)),
        "trim": lambda: of(first).strip(SPACE),
        "time": lambda: nanoseconds(field() or ""),
        "date": lambda: nanoseconds(of(first) + "T00:00:00Z"),
        "on": lambda: field() is True,
        "off": lambda: field() is not True,
        "set": lambda: field() is not None,
        "unset": lambda: field() is None,
        "in": lambda: of(first) in rest[0],
        "not in": lambda: of(first) not in rest[0],
        "matches": lambda: matches(of(first), rest[0]),
        "not matches": lambda: not matches(of(first), rest[0]),
        "and": lambda: all(map(of, node[1:])),
        "or": lambda: any(map(of, node[1:])),
        "if": lambda: not of(first) or of(rest[0]),
        "each": lambda: all(for_items()),
        "some": lambda: any(for_items()),
    }[name]()


def broken_rules(validator, form):
    return [rule for rule in validator["rules"] if not evaluate(rule["check"], form)]
