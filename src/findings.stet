// Sorts a validator's rejections into rules for the tablet and checks that stay on the server.
import ./causes { Cause, Trail, rejects }
import ./check { Check, needs_server, passes }
import ./condition { holds }
import ./form { World }
import ./place { Place }

pub type Verdict = extracted(Check) | server_only(reason: Text)
pub data Finding { trail: Trail, message: Text, verdict: Verdict }

// A rejection that's written in a validator or its helpers. `reason` is why it stays on the server,
// should it turn out to be on no cause's trail.
pub data Written { place: Place, code: Text, reason: Text }

spec fn is_finding_for(finding: Finding, cause: Cause) -> Bool {
  finding.trail == cause.trail and match finding.verdict {
    :extracted(rule) => not needs_server(cause.when)
      and every world: World { passes(rule, world) == not holds(cause.when, world) }
    :server_only(_) => needs_server(cause.when)
  }
}

// `causes` says just when the validator returns an error.
pub fn sort_out(causes: [Cause], written: [Written]) -> List<Finding> {
  // **No false refusals.** If a form breaks a rule, the server rejects it, whatever its state.
  claim every world: World {
    every finding in result {
      if finding.verdict is :extracted(rule) and not passes(rule, world) { rejects(causes, world) }
    }
  }

  // **Whole conditions.** Each cause becomes a rule that a form breaks just when the cause holds,
  // or else has a part that only the server knows, and is listed as server-only.
  claim result.size >= causes.size
  claim every i in 0..causes.size { is_finding_for(result[i], causes[i]) }

  // **Nothing is dropped.** Every rejection that's written in the source is in some finding.
  claim every rejection in written {
    any finding in result { finding.trail.has(rejection.place) }
  }

  // **Only what wasn't traced is listed as such.** Any other finding is a line that no cause has.
  claim every finding in result[causes.size..] {
    finding.trail is [place] and every cause in causes { not cause.trail.has(place) }
  }

  var findings = List<Finding>()
  for at, cause in causes {
    invariant findings.size == at and every i in 0..at { is_finding_for(findings[i], causes[i]) }

    findings.push(finding_for(cause))
  }

  findings + left_out(findings, written)
}

fn finding_for(cause: Cause) -> Finding {
  claim is_finding_for(result, cause)

  rule = check.forbidding(cause.when) catch unknown {
    return Finding {
      trail: cause.trail,
      message: cause.message,
      verdict: :server_only(unknown.reason),
    }
  }

  Finding { trail: cause.trail, message: cause.message, verdict: :extracted(rule) }
}

fn left_out(findings: [Finding], written: [Written]) -> List<Finding> {
  claim every finding in result { finding.verdict is :server_only(_) }
  claim every left in result {
    left.trail is [place] and every finding in findings { not finding.trail.has(place) }
  }

  claim every rejection in written {
    (any finding in findings { finding.trail.has(rejection.place) })
      or (any finding in result { finding.trail.has(rejection.place) })
  }

  written
    .filter(rejection => not findings.any(finding => finding.trail.has(rejection.place)))
    .map(rejection => Finding {
      trail: [rejection.place],
      message: rejection.code,
      verdict: :server_only(rejection.reason),
    })
}
