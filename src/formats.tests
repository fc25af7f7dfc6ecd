// Format checks, from a server's Go to their rules. main.tests tries the option itself.
import ./samples { Sample, checks, format_checks, format_labels }
import ./summary

// The rules of a validator that only rejects if this holds.
fn rules_for(condition: Str, helpers: Str = "") -> List<Text> {
  format_checks("if {condition} \{ return bad }", helpers)
}

// The label of each rule of a whole validator, or the message of what stays on the server.
fn outcomes(code: Str) -> List<Text> {
  Sample { knows_formats: true }.findings(code).map(finding => {
    :extracted(rule) = finding.verdict else return "server: {finding.message}"
    "{summary.kind_of(rule).name} {summary.field_of(rule)}: {finding.message}"
  })
}

test "a constant is looked for at the start, at the end or anywhere" {
  expect rules_for(`!strings.HasPrefix(f.Site, "S-")`) == ["[matches,[text,Site],S-…]"]
  expect rules_for(`!strings.HasSuffix(f.Site, ".pdf")`) == [`[matches,[text,Site],…\\.pdf]`]
  expect rules_for(`strings.Contains(strings.TrimSpace(f.Site), "@")`)
    == ["[not matches,[trim,[text,Site]],…@…]"]
}

test "the constant may be passed to a helper, or depend on the form" {
  starts = `func starts(text, prefix string) bool { return strings.HasPrefix(text, prefix) }`
  expect rules_for(`!starts(f.Site, "S") || !starts("abc", "ab")`, starts)
    == ["[matches,[text,Site],S…]"]
  expect format_checks(
    `p := "S"; if f.Draft { p = "D" }; if strings.HasPrefix(f.Site, p) { return bad }`
  )
    == [
      "[and,[or,[off,Draft],[not matches,[text,Site],D…]],[or,[on,Draft],[not matches,[text,Site],S…]]]",
    ]
}

test "a search for anything but a constant stays on the server" {
  expect rules_for(
    each(
      `strings.HasPrefix(f.Site, f.Kind)`,
      `strings.Contains("abc", f.Kind)`,
      `strings.Contains(f.Site, "\xc3")`,
      `strings.HasSuffix(db.Name(), "a")`,
      `!strings.HasPrefix(f.Site, "S-") || db.Has(f.Site)`,
    )
  ) == ["server"]
}

test "a rule that demands a shape has the kind format" {
  condition = each(
    `!strings.HasPrefix(f.Site, "S-")`,
    `strings.Contains(f.Site, "<")`,
    `f.Kind == "roof" && !strings.HasPrefix(f.Site, "R-")`,
    `f.Site == "" || len(f.Site) > 9 || !strings.HasPrefix(f.Site, "S-")`,
    `!(f.Site == "" || strings.HasPrefix(f.Site, "S-"))`,
    `!strings.HasPrefix(f.Site, "S-") && f.Site != ""`,
    `!strings.HasPrefix(f.Site, "S-") || len(f.Site) > 9`,
    `!strings.HasPrefix(f.Site, map[string]string{"a": "A-", "b": "B-"}[f.Kind])`,
    `!strings.HasPrefix(f.Site, map[string]string{"a": "A-", "b": "B-"}[strings.ToLower(f.Kind)])`,
  )

  expect format_labels("if {condition} \{ return bad }") == ["format Site: bad"]
}

test "a shape that's only a rule's condition doesn't give it that kind" {
  expect format_labels(`if strings.HasPrefix(f.Site, "S-") && f.Kind == "" { return bad }`)
    == ["required Kind: bad"]
  expect format_labels(
    `if f.Score > map[string]int{"a": 1, "b": 2}[strings.ToLower(f.Kind)] { return bad }`
  ) == ["other Kind: bad"]
}

test "a field in any case is compared with each spelling of a constant" {
  expect rules_for(`!strings.EqualFold(f.Kind, "ok")`) == ["[matches,[text,Kind],[Oo][Kk\u{212a}]]"]
  expect rules_for(`"ü1" != strings.ToLower(f.Kind)`) == ["[matches,[text,Kind],[Üü]1]"]
  expect rules_for(`!strings.HasSuffix(strings.ToUpper(f.Kind), "S")`)
    == ["[matches,[text,Kind],…[Ssſ]]"]
}

test "choices are looked up in any case, however they're kept" {
  body = each(
    `switch KIND { case "a", "b": default: return bad }`,
    `if !slices.Contains([]string{"a", "b", "C"}, KIND) { return bad }`,
    `if !map[string]bool{"a": true, "b": true}[KIND] { return bad }`,
    `if _, ok := map[string]int{"a": 1, "b": 2}[KIND]; !ok { return bad }`,
  )

  kind =
    each(`strings.ToLower(strings.TrimSpace(f.Kind))`, `strings.TrimSpace(strings.ToLower(f.Kind))`)
  expect format_checks(body.replace("KIND", kind)) == ["[matches,[trim,[text,Kind]],[Aa]|[Bb]]"]
}

test "choices in any case" {
  code = `
    type Report struct{ Kind string; Grade string; Agreed string; Photo string; Inspector string; Witness string }
    var grades = map[string]bool{"A": true, "B": true, "C": true}
    func Validate(r *Report) error {
      switch strings.ToLower(strings.TrimSpace(r.Kind)) {
      case "routine", "incident", "prüfung":
      default:
        return errors.New("unknown kind")
      }
      if !grades[strings.ToUpper(r.Grade)] { return errors.New("give a grade from A to C") }
      if !strings.EqualFold(r.Agreed, "yes") { return errors.New("type yes to agree") }
      if !strings.HasSuffix(strings.ToLower(r.Photo), ".jpg") { return errors.New("the photo must be a JPEG") }
      if strings.EqualFold(r.Inspector, r.Witness) {
        return errors.New("you can't be your own witness")
      }
      return nil
    }
    `

  expect outcomes(code) == [
    "format Kind: unknown kind",
    "format Grade: give a grade from A to C",
    "format Agreed: type yes to agree",
    "format Photo: the photo must be a JPEG",
    "server: you can't be your own witness",
  ]
}

test "a constant's case may be changed too, and a field's only at times" {
  expect rules_for(`strings.ToLower(f.Kind) != strings.ToLower("A")`)
    == ["[matches,[text,Kind],[Aa]]"]
  expect format_checks(
    `k := f.Kind; if f.Draft { k = strings.ToLower(k) }; if k == "a" { return bad }`
  ) == ["[and,[or,[off,Draft],[not matches,[text,Kind],[Aa]]],[or,[on,Draft],[!=,[text,Kind],a]]]"]
}

test "a constant that has no case gives a plain rule" {
  expect format_labels(`if strings.ToLower(f.Kind) == "" { return bad }`) == ["required Kind: bad"]
}

test "anything else about a text in another case stays on the server" {
  expect rules_for(
    each(
      `strings.EqualFold(f.Site, f.Kind)`,
      `strings.ToLower(f.Site) == f.Kind`,
      `strings.ToLower(f.Site) == strings.ToLower(f.Kind)`,
      `len(strings.ToLower(f.Site)) > 3`,
      `strings.ToLower(f.Site) < "m"`,
    )
  ) == ["server"]
}

fn pattern_rules(expression: Str) -> List<Text> {
  rules_for("!regexp.MustCompile(`{expression}`).MatchString(f.Site)")
}

test "a pattern has no anchors, flags, dots or shorthands" {
  (expression, written) = each(
    (`^P\d{6}$`, `P[0-9]{6}`),
    (`(?i)^k\w`, "[Kk\u{212a}][0-9A-Z_a-zſ\u{212a}]…"),
    (`\A[A-Z]{1,2}?.*\z`, `[A-Z]{1,2}[^\n]*`),
    (`^a$|(?P<name>b+)$`, `a|…b+`),
    (`\\p\Q\p\E`, `…\\\\p\\\\p…`),
  )

  expect pattern_rules(expression) == ["[matches,[text,Site],{written}]"]
}

test "a pattern that tablets can't be given stays on the server" {
  expression =
    each(`\bTODO\b`, `a\B`, `(?m)^a`, `(?m)a$`, `^\p{L}+$`, `[a\PN]`, `a^b`, `(`, `^\x{d800}`)
  expect pattern_rules(expression) == ["server"]
  expect pattern_rules("(".repeat(900) + "a" + "b)*".repeat(900)) == ["server"]
}

test "codes and addresses" {
  code = `
    type Report struct{ Permit string; Email string; Postcode string; Note string }
    var permit = regexp.MustCompile("^P\\d{6}$")
    var email = regexp.MustCompile("(?i)^[\\w.+-]+@[a-z0-9-]+(\\.[a-z0-9-]+)+$")
    func fits(pattern *regexp.Regexp, text string) bool { return pattern.MatchString(text) }
    func Validate(r *Report) error {
      if r.Permit != "" && !permit.MatchString(r.Permit) {
        return errors.New("a permit is P and six digits")
      }
      if !fits(email, r.Email) { return errors.New("give an email address") }
      if !regexp.MustCompile("^[A-Z]{1,2}\\d.*").MatchString(r.Postcode) { return errors.New("give a postcode") }
      if found, _ := regexp.MatchString("[<>]", r.Note); found { return errors.New("a note can't hold markup") }
      return nil
    }
    `

  expect outcomes(code) == [
    "format Permit: a permit is P and six digits",
    "format Email: give an email address",
    "format Postcode: give a postcode",
    "format Note: a note can't hold markup",
  ]
}

test "patterns that stay on the server" {
  code = `
    type Report struct{ Permit string; Note string; Name string; Site string }
    var permit = regexp.MustCompile("^P\\d{6}$")
    var unfinished = regexp.MustCompile("\\bTODO\\b")
    var name = regexp.MustCompile("^\\p{L}+$")
    var site = regexp.MustCompile("^S-\\d+$")
    func AllowOldPermits() { permit = regexp.MustCompile("^P\\d{4,6}$") }
    func Validate(r *Report) error {
      if !permit.MatchString(r.Permit) { return errors.New("that isn't a permit") }
      if unfinished.MatchString(r.Note) { return errors.New("finish the note") }
      if !name.MatchString(r.Name) { return errors.New("a name has only letters") }
      if !site.MatchString(r.Site) { return errors.New("that isn't a site") }
      return nil
    }
    `

  expect outcomes(code) == [
    "server: that isn't a permit",
    "server: finish the note",
    "server: a name has only letters",
    "format Site: that isn't a site",
  ]
}

const permit = `var permit = regexp.MustCompile("^P$");`
const has_permit = "[matches,[text,Site],P]"

test "a pattern may be given directly, compiled in place, passed on or kept in a variable" {
  helpers = permit + `
    const source = "^P$"
    var loose, _ = regexp.Compile(source)
    var same = permit
    func fits(p *regexp.Regexp, s string) bool { return p != nil && p.MatchString(s) }
    func fitsText(p, s string) bool { return regexp.MustCompile(p).MatchString(s) }
    func first(s string) string { permit.Longest(); return permit.FindString(s) + fmt.Sprintf("%v", permit) }
    `

  body = each(
    `if ok, _ := regexp.MatchString(source, f.Site); !ok { return bad }`,
    `if ok, err := regexp.MatchString(source, f.Site); err != nil || !ok { return bad }`,
    `p, err := regexp.Compile(source); if err == nil && !p.MatchString(f.Site) { return bad }`,
    `if !permit.MatchString(f.Site) { return bad }`,
    `if !loose.MatchString(f.Site) { return bad }`,
    `if !same.MatchString(f.Site) { return bad }`,
    `p := permit; if !fits(p, f.Site) { return bad }`,
    `if !fitsText(source, f.Site) { return bad }`,
  )

  expect format_checks(body, helpers) == [has_permit]
}

test "a pattern that anything may change stays on the server" {
  change = each(
    `func change() { permit = regexp.MustCompile("Q") }`,
    `func change() { *permit = *regexp.MustCompile("Q") }`,
    `func change() { permit.UnmarshalText(nil) }`,
    `func change() { db.Fill(permit) }`,
    `func change() { db.Fill(&permit) }`,
    `func change() { p := permit; db.Fill(p) }`,
    `func change() { var p any = permit; _ = p }`,
    `func change() { fill(permit) }; func fill(p *regexp.Regexp) { *p = regexp.Regexp{} }`,
    `func leak() *regexp.Regexp { p := permit; return p }`,
    `func leak() (p *regexp.Regexp) { p = permit; return }`,
    `var Leaked = permit`,
    `var settings = struct{ P *regexp.Regexp }{permit}`,
  )

  expect rules_for(`!permit.MatchString(f.Site)`, "{permit}\n{change}") == ["server"]
}

test "so does one that isn't a constant, or is changed in the validator" {
  body = each(
    `p := regexp.MustCompile(f.Kind)`,
    `p := regexp.MustCompile(setting)`,
    `p := regexp.MustCompilePOSIX("^P$")`,
    `p := regexp.MustCompile("P"); db.Fill(p)`,
    `p := regexp.MustCompile("P"); if f.Draft { p = regexp.MustCompile("Q") }; q := p; *q = *p`,
    `all := []*regexp.Regexp{regexp.MustCompile("P")}; db.Fill(all[0]); p := all[0]`,
    `p := a`,
  )

  helpers = `var setting = "P"; var a *regexp.Regexp = b; var b *regexp.Regexp = a`
  expect format_checks("{body}; if !p.MatchString(f.Site) \{ return bad }", helpers) == ["server"]
}

test "a pattern is never taken for the form, and fits the interfaces that it really does" {
  code = `
    type finder interface{ FindString(string) string }
    func note(finder) {}
    func ValidateMore(f *Form, other *regexp.Regexp) error {
      note(other)
      if !permit.MatchString(f.Site) { return bad }
      return nil
    }
    `

  expect format_checks("", permit + code) == [has_permit]
}

test "a date or a time of day that doesn't parse has words of its own" {
  body = `
    if _, err := time.Parse("2006-01-02", f.Site); err != nil { return fmt.Errorf("found: %w", err) }
    _, err := time.Parse("15:04", strings.TrimSpace(f.Kind))
    if err != nil { return err }
    for _, item := range f.Items {
      if _, err := time.Parse(time.DateOnly, item.Note); err != nil { return errors.New("no date") }
      if _, err := parsed(item.Result); err != nil { return errors.New("due " + err.Error()) }
    }
    `

  helper = `func parsed(text string) (time.Time, error) { return time.Parse(time.DateOnly, text) }`
  expect format_labels(body, helper) == [
    "format Site: found: must be a date like 2027-03-04",
    "format Kind: must be a time like 09:30",
    "format Items[].Note: no date",
    "format Items[].Result: due must be a date like 2027-03-04",
  ]
}

test "dates and times of day" {
  code = `
    type Report struct{ Found string; Due string; Arrived string; Issued string }
    func Validate(r *Report) error {
      found, err := time.Parse("2006-01-02", r.Found)
      if err != nil { return fmt.Errorf("found: %w", err) }
      due, err := time.Parse(time.DateOnly, r.Due)
      if err != nil { return fmt.Errorf("due: %w", err) }
      if due.Before(found) {
        return errors.New("a repair can't be due before the fault was found")
      }
      if found.After(time.Now()) { return errors.New("that's in the future") }
      if _, err := time.Parse("15:04", r.Arrived); err != nil { return fmt.Errorf("arrived: %w", err) }
      if _, err := time.Parse("Jan 2006", r.Issued); err != nil { return errors.New("give the month of issue") }
      return nil
    }
    `

  expect outcomes(code) == [
    "format Found: found: must be a date like 2027-03-04",
    "format Due: due: must be a date like 2027-03-04",
    "other Due: a repair can't be due before the fault was found",
    "server: that's in the future",
    "format Arrived: arrived: must be a time like 09:30",
    "server: give the month of issue",
  ]
}

test "the layout may depend on the form" {
  body = `
    layout := "15:04"
    if f.Draft { layout = time.DateOnly }
    if _, err := time.Parse(layout, f.Site); err != nil { return err }
    `

  expect format_labels(body)
    == ["format Site: must be a date like 2027-03-04", "format Site: must be a time like 09:30"]
}

test "any other layout stays on the server" {
  layout = each(`"Jan 2006"`, `"15:04:05"`, `"2006-01-02 "`, `time.RFC3339`, `f.Kind`)
  expect format_checks("if _, err := time.Parse({layout}, f.Site); err != nil \{ return err }")
    == ["server"]
}

const visit = `
  type Stamp time.Time
  type Visit struct { Due string; Start, End time.Time; Signed *time.Time; Stops []time.Time; Stamp Stamp }
  func (s *Stamp) move() { *s = Stamp(time.Now()) }
  func date(text string) (time.Time, error) {
    parsed, err := time.Parse(time.DateOnly, text)
    if err != nil { return time.Time{}, err }
    return parsed, nil
  }
  `

fn of_visit(body: Str) -> Text {
  "{visit}\nfunc ValidateVisit(v *Visit) error \{ {body}\nreturn nil }"
}

const zero = "[date,0001-01-01]"

test "times are ordered, as fields, behind pointers and in lists" {
  body = `
    if v.Start.IsZero() { return bad }
    if !v.End.After(v.Start) { return bad }
    if v.Signed != nil && v.Signed.Before(v.End) { return bad }
    if v.Signed == nil || v.Signed.Equal(time.Time{}) { return bad }
    for _, stop := range v.Stops { if stop.Equal(v.Start) { return bad } }
    `

  expect format_checks("", of_visit(body)) == [
    "[not same time,[time,Start],{zero}]",
    "[after,[time,End],[time,Start]]",
    "[if,[set,Signed],[not before,[time,Signed],[time,End]]]",
    "[and,[set,Signed],[not same time,[time,Signed],{zero}]]",
    "[each,Stops,[not same time,[time,Stops[]],[time,Start]]]",
  ]

  expect format_labels("", of_visit(body)) == [
    "required Start: bad",
    "other End: bad",
    "other Signed: bad",
    "required Signed: bad",
    "other Stops[]: bad",
  ]
}

test "times in order" {
  code = `
    type Report struct{ Started time.Time; Finished time.Time; Signed *time.Time }
    func Validate(r *Report) error {
      if r.Started.IsZero() { return errors.New("the start time is required") }
      if !r.Finished.After(r.Started) {
        return errors.New("a visit must finish after it starts")
      }
      if r.Signed != nil && r.Signed.Before(r.Finished) { return errors.New("sign after the visit") }
      if r.Finished.Sub(r.Started) > 12*time.Hour {
        return errors.New("a visit takes twelve hours at most")
      }
      return nil
    }
    `

  expect outcomes(code) == [
    "required Started: the start time is required",
    "other Finished: a visit must finish after it starts",
    "other Signed: sign after the visit",
    "server: a visit takes twelve hours at most",
  ]
}

test "a parsed date is ordered too" {
  due = each(
    `due, _ := time.Parse(time.DateOnly, v.Due)`,
    `var due time.Time; due, _ = time.Parse(time.DateOnly, v.Due)`,
    `due, err := date(v.Due); if err != nil { return err }`,
  )

  body =
    `; first, _ := time.Parse(time.DateOnly, "2020-01-01"); if due.Before(first) { return bad }`
  expect format_checks("", of_visit(due + body))
    .has("[not before,[date,[text,Due]],[date,2020-01-01]]")
}

test "durations, the clock and other ways to compare times stay on the server" {
  condition = each(
    `v.End.Sub(v.Start) > 12*time.Hour`,
    `v.Start.Add(time.Hour).Before(v.End)`,
    `v.Start.After(time.Now())`,
    `v.Start == v.End`,
    `v.Start == (time.Time{})`,
    `slices.Contains([]time.Time{v.Start}, v.End)`,
    `time.Time(v.Stamp).IsZero()`,
    `at, _ := time.Parse("15:04", v.Due); at.IsZero()`,
  )

  expect format_checks("", of_visit("if {condition} \{ return bad }")) == ["server"]
}

test "a time that may have been changed stays on the server" {
  body = each(
    `v.Start = time.Now(); at := v.Start`,
    `db.Fill(&v.Start); at := v.Start`,
    `v.Start.UnmarshalText(nil); at := v.Start`,
    `v.Signed.GobDecode(nil); at := v.Signed`,
    `at := v.Start; db.Fill(&at)`,
    `at := v.Start; at.UnmarshalBinary(nil)`,
    `at, _ := time.Parse(time.DateOnly, v.Due); p := &at; *p = time.Now()`,
    `s := Stamp(v.Start); s.move(); at := time.Time(s)`,
  )

  expect format_checks("", of_visit("{body}; if at.IsZero() \{ return bad }")) == ["server"]
}

test "a time that's only read isn't changed" {
  body =
    `db.Log(v.Signed.Year(), v.Signed.Sub(v.End), v.End); if v.Signed.After(v.End) { return bad }`
  expect format_checks("", of_visit(body)) == ["[not after,[time,Signed],[time,End]]"]
}

test "a time with no name in the form gives no rule" {
  types = `
    type Day struct{ time.Time }
    type Visit struct{ Day Day }
    type Own struct{}
    func (*Own) UnmarshalJSON([]byte) error { return nil }
    func (*Own) UnmarshalText([]byte) error { return nil }
    type Mixed struct{ time.Time; Own }
    `

  (form, at) = each(("time.Time", "v"), ("*time.Time", "v"), ("Visit", "v.Day"), ("Mixed", "v"))
  code = "func ValidateMore(v {form}) error \{ if {at}.IsZero() \{ return bad }; return nil }"
  expect format_checks("", "{types}\n{code}") == ["server"]
}

test "formats in early returns, items and collected errors" {
  code = `
    type Report struct{ Site string; Permit string; Items []Item }
    type Item struct{ Code string; Result string; Due string }
    var closedSites interface{ Has(string) bool }
    var code = regexp.MustCompile("^[A-Z]{2}-\\d{3}$")
    func checkItem(item Item) error {
      if !code.MatchString(item.Code) { return errors.New("a code is like FS-001") }
      if !strings.EqualFold(item.Result, "fail") { return nil }
      if _, err := time.Parse(time.DateOnly, item.Due); err != nil { return fmt.Errorf("due: %w", err) }
      return nil
    }
    func Validate(r *Report) error {
      if strings.HasPrefix(r.Site, "TEST-") { return nil }
      var errs []error
      if !strings.HasPrefix(r.Site, "S-") || closedSites.Has(r.Site) {
        errs = append(errs, errors.New("there's no such site"))
      }
      if r.Permit == "" {
        errs = append(errs, errors.New("permit is required"))
      }
      for i, item := range r.Items {
        if err := checkItem(item); err != nil {
          errs = append(errs, fmt.Errorf("item %d: %w", i+1, err))
        }
      }
      return errors.Join(errs...)
    }
    `

  expect outcomes(code) == [
    "server: there's no such site",
    "required Permit: permit is required",
    "format Items[].Code: item …: a code is like FS-001",
    "format Items[].Due: item …: due: must be a date like 2027-03-04",
  ]
}

test "a rule stays even if knowing about formats would lose it" {
  helper = `func first(is bool, _ any) bool { return is }`
  code = of_visit(`if first(v.Due == "", db.Fill(&v.Start)) { return bad }`) + "\n{helper}"
  expect checks("", code) == ["[!=,[text,Due],'']"]
  expect format_checks("", code) == ["server", "[!=,[text,Due],'']"]
}

test "a validator stays even if knowing about formats shows that it's a helper" {
  code = `
    type box[T any] []T
    func boxed[T any](T) box[T] { return nil }
    func (box[T]) validateKind(f *Form) error { if f.Kind == "" { return bad }; return nil }
    `

  body = `if f.Draft { return boxed(strings.ToLower(f.Site)).validateKind(f) }`
  expect checks(body, code).has("[!=,[text,Kind],'']")
  expect format_checks(body, code).has("[!=,[text,Kind],'']")
}
