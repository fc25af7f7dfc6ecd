import ./condition { Condition, Unknown, any_item, both, either, opposite }
import ./pieces { flag, kind_is, line }

fn database() -> Condition { :unknown(Frozen.of(Unknown { id: 1, reason: "db" })) }

fn verdict(when: Condition) -> Verdict { finding_for(causes.unknown([line(1)], "", when)).verdict }

test "a condition with any part that needs the server stays there whole" {
  expect verdict(both(flag("a"), database())) == :server_only("db")
  expect verdict(either(flag("a"), database())) == :server_only("db")
  expect verdict(any_item("items", opposite(database()))) == :server_only("db")
}

test "a run of comparisons becomes one list of choices" {
  expect verdict(both(both(opposite(kind_is("a")), opposite(kind_is("b"))), opposite(kind_is("c"))))
    == :extracted(:among(:text("kind"), [:text("a"), :text("b"), :text("c")], true))
}

test "a guard becomes the rule's condition" {
  expect verdict(both(flag("failed"), opposite(flag("noted"))))
    == :extracted(:when(:test(:is_true("failed"), true), :test(:is_true("noted"), true)))
}

test "a rejection that no cause passes through is listed as server-only" {
  cause = causes.unknown([line(1), line(2)], "", flag("a"))
  written = [1, 2, 3].map(number => Written { place: line(number), code: "err", reason: "why" })
  expect sort_out([cause], written)[1..]
    == [Finding { trail: [line(3)], message: "err", verdict: :server_only("why") }]
}
