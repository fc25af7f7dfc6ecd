// Works out what becomes of each rejection of each validator.
import ./findings { Written }
import ./output { Report }
import ./syntax { Program, Validator }

pub fn reports(program: Program) -> List<Report> {
  program.validators.map(validator => Report {
    validator: program.functions[validator.function].name,
    form: validator.form?.type_name,
    findings: findings.sort_out([], written(program, validator)),
  })
}

fn written(program: Program, validator: Validator) -> List<Written> {
  var all = List<Written>()
  own = program.functions[validator.function]
  if not own.returns_error {
    reason = "it returns no error, so there's no telling when it rejects a form"
    all.push(Written { place: own.place, code: own.name, reason })
  }

  for id in validator.reach {
    function = program.functions[id]
    reason = "it couldn't be traced to the validator's result"
    for rejection in function.rejections {
      // Functions that name the same table of closures each list its rejections.
      if not all.any(known => known.place == rejection.place) {
        all.push(Written { place: rejection.place, code: rejection.code, reason })
      }
    }
  }

  all
}
