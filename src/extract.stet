// Works out what becomes of each rejection of each validator.
import ./causes { Cause, rejects }
import ./check { needs_server }
import ./condition { holds }
import ./findings { Finding, Written }
import ./form { World }
import ./notation { is_true }
import ./output { Report }
import ./place { Place }
import ./syntax { Function, Program, Validator }
import ./tracer

pub fn reports(loaded: Program) -> List<Report> {
  claim result.size == loaded.validators.size

  program = followable(loaded)
  program.validators.map(validator => report(program, validator, causes_of(program, validator)))
}

// Takes the same source twice, as it's read without formats and with them. Knowing more can lose a
// rule, as when it shows that a time in the form is changed, so both are traced.
pub fn reports_with_formats(loaded: Program, loaded_with_formats: Program) -> List<Report> {
  claim result.size == loaded.validators.size

  (plain, program) = (followable(loaded), followable(loaded_with_formats))
  by_name = Map.of(program.validators, each => (program.functions[each.function].name, each))
  plain.validators.map(earlier => {
    before = causes_of(plain, earlier)
    if by_name.get(plain.functions[earlier.function].name) is some(validator)
        and validator.form is some(form)
        and earlier.form?.type_name == form.type_name {
      return report_keeping(program, validator, causes_of(program, validator), before)
    }

    report(plain, earlier, before)
  })
}

fn followable(loaded: Program) -> Program {
  Program { ..loaded, functions: tracer.followable(loaded) }
}

fn report_keeping(
  program: Program,
  validator: Validator,
  found: [Cause],
  before: [Cause],
) -> Report {
  proved require validator.form is not none

  // **No rule is lost.** A form that meets a condition which gave a rule before still breaks one.
  claim if result.rules() returns rules {
    every cause in before, world: World {
      if not needs_server(cause.when) and holds(cause.when, world) {
        any rule in rules { not is_true(rule.check, world) }
      }
    }
  }

  // **No false refusals,** by either reading of the source.
  claim if result.rules() returns rules {
    every rule in rules, world: World {
      is_true(rule.check, world) or rejects(found, world) or rejects(before, world)
    }
  }

  report(program, validator, found + before.filter(cause => is_lost(cause, found)))
}

// Whether a cause needs only the form, and those that were found may not refuse all that it does.
fn is_lost(cause: Cause, found: [Cause]) -> Bool {
  claim every world: World {
    if not result and not needs_server(cause.when) and holds(cause.when, world) {
      any each in found { not needs_server(each.when) and holds(each.when, world) }
    }
  }

  if cause.when.has_unknown() or found.any(each => each.when == cause.when) { return false }
  not cause.when.implies(causes.any_of(found.filter(each => not each.when.has_unknown())))
}

fn report(program: Program, validator: Validator, causes: [Cause]) -> Report {
  // The rule file leaves out a validator that has no form, so it mustn't have rules.
  proved require validator.form is not none or causes.is_empty()

  // **No false refusals.** A form that breaks a saved rule meets a condition that the tracer found.
  claim if result.rules() returns rules {
    every rule in rules, world: World { is_true(rule.check, world) or rejects(causes, world) }
  }

  // **Whole conditions.** Each condition that needs only the form has a saved rule, which is broken
  // just when all of it holds.
  claim if result.rules() returns rules {
    every cause in causes {
      needs_server(cause.when) or any rule in rules {
        every world: World { is_true(rule.check, world) == not holds(cause.when, world) }
      }
    }
  }

  // **Nothing is dropped.** Each rejection that Go found has its line in one file or the other.
  claim if result.rules() returns rules and result.server_only() returns entries {
    every id, function in program.functions {
      if validator.reach.has(id) {
        every rejection in function.rejections {
          (any rule in rules { rule.source.has(rejection.place) })
            or (any entry in entries { entry.source.has(rejection.place) })
        }
      }
    }
  }

  // **No validator seems to check nothing,** unless it plainly can't refuse a form.
  claim if result.rules() returns rules and result.server_only() returns entries {
    rules.size + entries.size > 0 or validator.is_inert and not validator.has_other_results
  }

  // A validator that has another result is listed at its declaration, whatever else is found.
  claim if validator.has_other_results and result.server_only() returns entries {
    any entry in entries {
      entry.source == [program.functions[validator.function].place]
    }
  }

  own = program.functions[validator.function]
  var found = findings.sort_out(causes, written(program, validator))
  if unseen_refusal(validator, found) is some(how) {
    reason = "{own.name} {how}"
    found.push(Finding { trail: [own.place], message: own.name, verdict: :server_only(reason) })
  }

  Report { validator: own.name, form: validator.form?.type_name, findings: found }
}

// How a validator may refuse a form, other than by the rejections that were found.
fn unseen_refusal(validator: Validator, found: [Finding]) -> Str? {
  if validator.has_other_results {
    return "may also refuse a form by a result other than its error"
  }

  if found.is_empty() and not validator.is_inert {
    return "may refuse a form in a way that can't be seen"
  }

  none
}

fn causes_of(program: Program, validator: Validator) -> List<Cause> {
  parameter = validator.form else return []
  if not program.functions[validator.function].returns_error { return [] }
  tracer.causes_of(program, validator.function, parameter)
}

fn written(program: Program, validator: Validator) -> List<Written> {
  claim every id, function in program.functions {
    if validator.reach.has(id) {
      every rejection in function.rejections {
        any each in result { each.place == rejection.place }
      }
    }
  }

  var all = List<Written>()
  own = program.functions[validator.function]
  if not own.returns_error {
    all.push(Written { place: own.place, code: own.name, reason: why_left(own, validator, own) })
  }

  for id in validator.reach {
    function = program.functions[id]
    all.append(written_in(function, why_left(own, validator, function)))
  }

  once_each(all)
}

fn written_in(function: Function, reason: Str) -> List<Written> {
  claim every rejection in function.rejections {
    any each in result { each.place == rejection.place }
  }

  function.rejections.map(each => Written { place: each.place, code: each.code, reason })
}

// Functions that name the same table of closures each list its rejections.
fn once_each(all: [Written]) -> List<Written> {
  claim every rejection in all {
    any each in result { each.place == rejection.place }
  }

  var kept = List<Written>(), seen = Set<Place>()
  for rejection in all {
    invariant every place in seen {
      any each in kept { each.place == place }
    }

    if seen.add(rejection.place) { kept.push(rejection) }
  }

  kept
}

// Why a rejection in `function` would be on no trail to the result of the validator `own`.
fn why_left(own: Function, validator: Validator, function: Function) -> Text {
  if not own.returns_error {
    return "{own.name} returns no error, so it's not known when it rejects"
  }

  if validator.form is none {
    return "it's not clear which parameter of {own.name} is the form"
  }

  if function.body is :opaque(why) { return "{function.name} {why}" }
  if own.body is :opaque(why) { return "{own.name} {why}" }
  "it couldn't be traced to the validator's result"
}
