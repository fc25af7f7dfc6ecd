// The owner's sample validators with format checks. main.tests has the one for parts of a text.
import ./samples { Sample }
import ./summary

// A sample's fields have no tags, so they go by their Go names.
fn outcomes(code: Str) -> List<Text> {
  Sample { knows_formats: true }.findings(code).map(finding => {
    :extracted(rule) = finding.verdict else return "server: {finding.message}"
    "{summary.kind_of(rule).name} {summary.field_of(rule)}: {finding.message}"
  })
}

test "choices in any case" {
  code = `
    type Report struct{ Kind string; Grade string; Agreed string; Photo string; Inspector string; Witness string }
    var grades = map[string]bool{"A": true, "B": true, "C": true}
    func Validate(r *Report) error {
      switch strings.ToLower(strings.TrimSpace(r.Kind)) {
      case "routine", "incident", "prüfung":
      default:
        return errors.New("unknown kind")
      }
      if !grades[strings.ToUpper(r.Grade)] { return errors.New("give a grade from A to C") }
      if !strings.EqualFold(r.Agreed, "yes") { return errors.New("type yes to agree") }
      if !strings.HasSuffix(strings.ToLower(r.Photo), ".jpg") { return errors.New("the photo must be a JPEG") }
      if strings.EqualFold(r.Inspector, r.Witness) {
        return errors.New("you can't be your own witness")
      }
      return nil
    }
    `

  expect outcomes(code) == [
    "format Kind: unknown kind",
    "format Grade: give a grade from A to C",
    "format Agreed: type yes to agree",
    "format Photo: the photo must be a JPEG",
    "server: you can't be your own witness",
  ]
}

test "codes and addresses" {
  code = `
    type Report struct{ Permit string; Email string; Postcode string; Note string }
    var permit = regexp.MustCompile("^P\\d{6}$")
    var email = regexp.MustCompile("(?i)^[\\w.+-]+@[a-z0-9-]+(\\.[a-z0-9-]+)+$")
    func fits(pattern *regexp.Regexp, text string) bool { return pattern.MatchString(text) }
    func Validate(r *Report) error {
      if r.Permit != "" && !permit.MatchString(r.Permit) {
        return errors.New("a permit is P and six digits")
      }
      if !fits(email, r.Email) { return errors.New("give an email address") }
      if !regexp.MustCompile("^[A-Z]{1,2}\\d.*").MatchString(r.Postcode) { return errors.New("give a postcode") }
      if found, _ := regexp.MatchString("[<>]", r.Note); found { return errors.New("a note can't hold markup") }
      return nil
    }
    `

  expect outcomes(code) == [
    "format Permit: a permit is P and six digits",
    "format Email: give an email address",
    "format Postcode: give a postcode",
    "format Note: a note can't hold markup",
  ]
}

test "patterns that stay on the server" {
  code = `
    type Report struct{ Permit string; Note string; Name string; Site string }
    var permit = regexp.MustCompile("^P\\d{6}$")
    var unfinished = regexp.MustCompile("\\bTODO\\b")
    var name = regexp.MustCompile("^\\p{L}+$")
    var site = regexp.MustCompile("^S-\\d+$")
    func AllowOldPermits() { permit = regexp.MustCompile("^P\\d{4,6}$") }
    func Validate(r *Report) error {
      if !permit.MatchString(r.Permit) { return errors.New("that isn't a permit") }
      if unfinished.MatchString(r.Note) { return errors.New("finish the note") }
      if !name.MatchString(r.Name) { return errors.New("a name has only letters") }
      if !site.MatchString(r.Site) { return errors.New("that isn't a site") }
      return nil
    }
    `

  expect outcomes(code) == [
    "server: that isn't a permit",
    "server: finish the note",
    "server: a name has only letters",
    "format Site: that isn't a site",
  ]
}

test "dates and times of day" {
  code = `
    type Report struct{ Found string; Due string; Arrived string; Issued string }
    func Validate(r *Report) error {
      found, err := time.Parse("2006-01-02", r.Found)
      if err != nil { return fmt.Errorf("found: %w", err) }
      due, err := time.Parse(time.DateOnly, r.Due)
      if err != nil { return fmt.Errorf("due: %w", err) }
      if due.Before(found) {
        return errors.New("a repair can't be due before the fault was found")
      }
      if found.After(time.Now()) { return errors.New("that's in the future") }
      if _, err := time.Parse("15:04", r.Arrived); err != nil { return fmt.Errorf("arrived: %w", err) }
      if _, err := time.Parse("Jan 2006", r.Issued); err != nil { return errors.New("give the month of issue") }
      return nil
    }
    `

  expect outcomes(code) == [
    "format Found: found: must be a date like 2027-03-04",
    "format Due: due: must be a date like 2027-03-04",
    "other Due: a repair can't be due before the fault was found",
    "server: that's in the future",
    "format Arrived: arrived: must be a time like 09:30",
    "server: give the month of issue",
  ]
}

test "times in order" {
  code = `
    type Report struct{ Started time.Time; Finished time.Time; Signed *time.Time }
    func Validate(r *Report) error {
      if r.Started.IsZero() { return errors.New("the start time is required") }
      if !r.Finished.After(r.Started) {
        return errors.New("a visit must finish after it starts")
      }
      if r.Signed != nil && r.Signed.Before(r.Finished) { return errors.New("sign after the visit") }
      if r.Finished.Sub(r.Started) > 12*time.Hour {
        return errors.New("a visit takes twelve hours at most")
      }
      return nil
    }
    `

  expect outcomes(code) == [
    "required Started: the start time is required",
    "other Finished: a visit must finish after it starts",
    "other Signed: sign after the visit",
    "server: a visit takes twelve hours at most",
  ]
}

test "formats in early returns, items and collected errors" {
  code = `
    type Report struct{ Site string; Permit string; Items []Item }
    type Item struct{ Code string; Result string; Due string }
    var closedSites interface{ Has(string) bool }
    var code = regexp.MustCompile("^[A-Z]{2}-\\d{3}$")
    func checkItem(item Item) error {
      if !code.MatchString(item.Code) { return errors.New("a code is like FS-001") }
      if !strings.EqualFold(item.Result, "fail") { return nil }
      if _, err := time.Parse(time.DateOnly, item.Due); err != nil { return fmt.Errorf("due: %w", err) }
      return nil
    }
    func Validate(r *Report) error {
      if strings.HasPrefix(r.Site, "TEST-") { return nil }
      var errs []error
      if !strings.HasPrefix(r.Site, "S-") || closedSites.Has(r.Site) {
        errs = append(errs, errors.New("there's no such site"))
      }
      if r.Permit == "" {
        errs = append(errs, errors.New("permit is required"))
      }
      for i, item := range r.Items {
        if err := checkItem(item); err != nil {
          errs = append(errs, fmt.Errorf("item %d: %w", i+1, err))
        }
      }
      return errors.Join(errs...)
    }
    `

  expect outcomes(code) == [
    "server: there's no such site",
    "required Permit: permit is required",
    "format Items[].Code: item …: a code is like FS-001",
    "format Items[].Due: item …: due: must be a date like 2027-03-04",
  ]
}
