// Works out what becomes of each rejection of each validator.
import ./causes { Cause }
import ./findings { Written }
import ./output { Report }
import ./syntax { Function, Program, Validator }
import ./tracer

pub fn reports(program: Program) -> List<Report> {
  program.validators.map(validator => Report {
    validator: program.functions[validator.function].name,
    form: validator.form?.type_name,
    findings: findings.sort_out(causes_of(program, validator), written(program, validator)),
  })
}

fn causes_of(program: Program, validator: Validator) -> List<Cause> {
  form = validator.form else return []
  if not program.functions[validator.function].returns_error { return [] }
  tracer.causes_of(program, validator.function, form)
}

fn written(program: Program, validator: Validator) -> List<Written> {
  var all = List<Written>(), seen = Set<(Text, Int, Int)>()
  own = program.functions[validator.function]
  if not own.returns_error {
    all.push(Written { place: own.place, code: own.name, reason: why_left(own, validator, own) })
  }

  for id in validator.reach {
    reason = why_left(own, validator, program.functions[id])
    for rejection in program.functions[id].rejections {
      // Functions that name the same table of closures each list its rejections.
      place = rejection.place
      if seen.add((place.file, place.line, place.column)) {
        all.push(Written { place, code: rejection.code, reason })
      }
    }
  }

  all
}

// Why a rejection in `function` would be on no trail to the result of the validator `own`.
fn why_left(own: Function, validator: Validator, function: Function) -> Text {
  if not own.returns_error {
    return "{own.name} returns no error, so it's not known when it rejects"
  }

  if validator.form is none {
    return "it's not clear which parameter of {own.name} is the form"
  }

  if function.body is :opaque(why) { return "{function.name} {why}" }
  if own.body is :opaque(why) { return "{own.name} {why}" }
  "it couldn't be traced to the validator's result"
}
