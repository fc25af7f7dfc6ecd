// Checklists, which keep their answers in maps.
import /src/samples { Sample, labels_of, outline, with_tags }

test "an answer is required, or one of some choices" {
  code = `
    type Report struct{ Site string 'site'; Answers map[string]string 'answers' }
    var closedSites interface{ Has(string) bool }
    func Validate(r *Report) error {
      if closedSites.Has(r.Site) { return errors.New("this site is closed") }
      if r.Answers["ppe"] == "" { return errors.New("answer the PPE question") }
      switch r.Answers["scaffold"] {
      case "pass", "fail", "na":
      default:
        return errors.New("the scaffold is pass, fail or na")
      }
      if r.Answers["scaffold"] == "fail" && strings.TrimSpace(r.Answers["scaffoldNote"]) == "" {
        return errors.New("a failed scaffold needs a note")
      }
      return nil
    }
    `

  found = Sample {}.findings(with_tags(code))
  expect outline(found) == [
    "server",
    "[!=,[text,answers.ppe],'']",
    "[in,[text,answers.scaffold],[pass,fail,na]]",
    "[if,[=,[text,answers.scaffold],fail],[!=,[trim,[text,answers.scaffoldNote]],'']]",
  ]

  expect labels_of(found[1..]) == [
    "required answers.ppe: answer the PPE question",
    "choice answers.scaffold: the scaffold is pass, fail or na",
    "required answers.scaffoldNote: a failed scaffold needs a note",
  ]
}

test "answers that are numbers and ticks" {
  code = `
    type Report struct {
      Readings map[string]float64 'readings'
      Counts map[string]int 'counts'
      Ticks map[string]bool 'ticks'
    }
    func Validate(r *Report) error {
      if noise := r.Readings["noise"]; noise < 0 || noise > 140 { return errors.New("noise is 0 to 140 dB") }
      if r.Counts["inducted"] > r.Counts["present"] { return errors.New("more inducted than present") }
      if r.Ticks["hotWork"] && !r.Ticks["fireWatch"] { return errors.New("hot work needs a fire watch") }
      return nil
    }
    `

  found = Sample {}.findings(with_tags(code))
  expect outline(found) == [
    "[and,[>=,[number,readings.noise],0],[<=,[number,readings.noise],140]]",
    "[>=,[number,counts.present],[number,counts.inducted]]",
    "[if,[on,ticks.hotWork],[on,ticks.fireWatch]]",
  ]
}

test "keys from a loop and a named constant go through a helper, also in a list's item" {
  code = `
    type Question string
    const Exits Question = "exits"
    type Answers map[Question]string
    type Area struct{ Answers Answers 'answers' }
    type Report struct{ Answers Answers 'answers'; Areas []Area 'areas' }
    var required = []Question{"ppe", "welfare"}
    func answered(a Answers, q Question) error {
      if a[q] == "" { return errors.New("an answer is required") }
      return nil
    }
    func Validate(r *Report) error {
      for _, q := range required {
        if err := answered(r.Answers, q); err != nil { return fmt.Errorf("%s: %w", q, err) }
      }
      for i, area := range r.Areas {
        if err := answered(area.Answers, Exits); err != nil { return fmt.Errorf("area %d: %w", i+1, err) }
      }
      return nil
    }
    `

  found = Sample {}.findings(with_tags(code))
  expect outline(found)[2] == "[each,areas,[!=,[text,areas[].answers.exits],'']]"
  expect labels_of(found) == [
    "required answers.ppe: ppe: an answer is required",
    "required answers.welfare: welfare: an answer is required",
    "required areas[].answers.exits: area …: an answer is required",
  ]
}

test "answers that are structs, lists and pointers" {
  code = `
    type Answer struct{ Result string 'result'; Note string 'note' }
    type Report struct {
      Answers map[string]Answer 'answers'
      Photos map[string][]string 'photos'
      Scores map[string]*int 'scores'
    }
    func Validate(r *Report) error {
      ladder := r.Answers["ladder"]
      if ladder.Result == "fail" && ladder.Note == "" { return errors.New("a failed ladder needs a note") }
      if ladder.Result == "fail" && len(r.Photos["ladder"]) == 0 {
        return errors.New("a failed ladder needs a photo")
      }
      if r.Scores["tidiness"] == nil { return errors.New("score the tidiness") }
      return nil
    }
    `

  found = Sample {}.findings(with_tags(code))
  expect outline(found) == [
    "[if,[=,[text,answers.ladder.result],fail],[!=,[text,answers.ladder.note],'']]",
    "[if,[=,[text,answers.ladder.result],fail],[!=,[count,photos.ladder],0]]",
    "[set,scores.tidiness]",
  ]
}

test "what stays on the server doesn't hold back the map's other checks" {
  code = `
    type Report struct {
      Focus string 'focus'
      Answers map[string]string 'answers'
      Floors map[int]string 'floors'
    }
    func Validate(r *Report) error {
      if r.Answers[r.Focus] == "" { return errors.New("answer the question in focus") }
      if _, ok := r.Answers["welfare"]; !ok { return errors.New("the welfare question is missing") }
      if len(r.Answers) > 200 { return errors.New("too many answers") }
      for _, answer := range r.Answers {
        if len(answer) > 500 { return errors.New("an answer is too long") }
      }
      if r.Floors[1] == "" { return errors.New("describe the first floor") }
      if r.Answers["ppe"] == "" { return errors.New("answer the PPE question") }
      return nil
    }
    `

  found = Sample {}.findings(with_tags(code))
  expect labels_of(found) == [
    "`r.Answers[r.Focus]` at a.go:8 has a key that isn't constant, or can't be in a path",
    "it depends on `r.Answers[\"welfare\"]` at a.go:9",
    "it depends on `len(r.Answers)` at a.go:10",
    "it depends on `for _, answer := range r.Answers` at a.go:11",
    "`r.Floors` at a.go:14 isn't a plain JSON field",
    "required answers.ppe: answer the PPE question",
  ]
}

test "answers get format checks with the option" {
  code = `
    type Report struct{ Answers map[string]string 'answers' }
    func Validate(r *Report) error {
      if r.Answers["permit"] == "" { return errors.New("permit is required") }
      if !strings.HasPrefix(r.Answers["permit"], "P") { return errors.New("a permit starts with P") }
      if _, err := time.Parse("2006-01-02", r.Answers["lastTested"]); err != nil { return err }
      return nil
    }
    `

  expect outline(Sample {}.findings(with_tags(code)))
    == ["[!=,[text,answers.permit],'']", "server", "server"]
  expect labels_of(Sample { knows_formats: true }.findings(with_tags(code))) == [
    "required answers.permit: permit is required",
    "format answers.permit: a permit starts with P",
    "format answers.lastTested: must be a date like 2027-03-04",
  ]
}

const checklist_types = `
  type Answer struct{ Result, Note string; Photos []string }
  type Plain struct{ Note string }
  type Report struct{ Site string; Texts map[string]string; Answers map[string]*Answer; Plain map[string]Plain }
  var bad = errors.New("bad")
  `

const checklist = Sample { declarations: checklist_types }

const needs_ppe = `; if r.Texts["ppe"] == "" { return bad }`
const has_ppe = "[!=,[text,Texts.ppe],'']"

test "a key may have any characters that a tablet reads as one name" {
  key = each("fire exits", "Prüfung", "a/b:c?", "12", "*")
  expect checklist.checks("if r.Texts[\"{key}\"] == \"\" \{ return bad }")
    == ["[!=,[text,Texts.{key}],'']"]
}

test "a key that a tablet would misread stays on the server" {
  key = each("1.2", ".", "", "a[]", "a[0", "a]", `\ufffd`, `\xff`)
  expect checklist.checks("if r.Texts[\"{key}\"] == \"\" \{ return bad }" + needs_ppe)
    == ["server", has_ppe]
}

test "an answer that may have been changed gives no rule" {
  change = each(
    `r.Texts["ppe"] = "yes"`,
    `r.Texts[r.Site] = "yes"`,
    `r.Texts = nil`,
    `delete(r.Texts, "ppe")`,
    `db.Fill(r.Texts)`,
    `m := r.Texts; m["ppe"] += "!"`,
  )

  expect checklist.checks(change + needs_ppe) == ["server"]
}

test "a change to one answer leaves the rules of the others" {
  expect checklist.checks(
    `r.Texts["pp"], r.Texts["ppe2"] = "a", "b"; db.Fill(r.Answers)` + needs_ppe
  ) == [has_ppe]
}

test "a change to a field of any answer only loses the rules for that field" {
  change = each(
    `for _, a := range r.Answers { a.Note = "none" }`,
    `r.Answers[r.Site].Note = "none"`,
    `db.Fill(&r.Answers["1.2"].Note)`,
  )

  needs_both =
    `; a := r.Answers["roof"]; if a.Note == "" { return bad }; if a.Result == "" { return bad }`
  expect checklist.checks(change + needs_both) == ["server", "[!=,[text,Answers.roof.Result],'']"]
}

test "a loop may keep or change its copies of answers that hold no references" {
  repeat = each(
    `var all []Plain; for _, a := range r.Plain { all = append(all, a) }`,
    `for _, a := range r.Plain { a.Note = strings.TrimSpace(a.Note); db.Fill(&a) }`,
  )

  needs_note = `; if r.Plain["roof"].Note == "" { return bad }`
  expect checklist.checks(repeat + needs_note) == ["[!=,[text,Plain.roof.Note],'']"]
  expect checklist.checks(`for q := range r.Plain { r.Plain[q] = Plain{} }` + needs_note)
    == ["server"]
}

test "a loop through the package maps doesn't hold back the map's other checks" {
  repeat = each(
    `for _, q := range slices.Sorted(maps.Keys(r.Texts)) { if r.Texts[q] == "?" { return bad } }`,
    `for text := range maps.Values(r.Texts) { if text == "?" { return bad } }`,
    `for q, text := range maps.All(r.Texts) { if text == q { return bad } }`,
  )

  expect checklist.checks(repeat + needs_ppe) == ["server", has_ppe]
}

test "an answer may be changed through what the package maps gives" {
  change = each(
    `for a := range maps.Values(r.Answers) { a.Note = "none" }`,
    `for q := range maps.Keys(r.Answers) { r.Answers[q].Note = "none" }`,
    `maps.Copy(r.Answers, db.Defaults())`,
  )

  expect checklist.checks(change + `; if r.Answers["roof"].Note == "" { return bad }`) == ["server"]
}

test "a map that isn't in the form is the reason for its own checks" {
  (declared, limits) = each(
    ("type Settings struct\{ Most map[string]int }", "Settings"),
    ("type Settings[K comparable] struct\{ Most map[K]int }", "Settings[string]"),
  )

  receiver = limits.replace("string", "K")
  helpers = "{declared}; var s {limits}; func (s {receiver}) isSet() bool \{ return s.Most != nil }"
  expect labels_of(checklist.findings_of(`if s.isSet() { return bad }`, helpers))
    == ["it depends on `s.Most` at a.go:4"]
}

test "a call that may change a map only loses what its own expression has read from that map" {
  helper = `func need(isMet bool, details ...any) error { if !isMet { return bad }; return nil }`
  change = each(`r.Texts`, `db.Fill(&r.Texts)`, `db.Fill(r.Texts, r.Answers["roof"].Photos)`)
  expect checklist.checks("return need(r.Site != \"\", {change})", helper)
    == ["[!=,[text,Site],'']"]
  expect checklist.checks("return need(r.Texts[\"ppe\"] != \"\", {change})", helper) == ["server"]
  expect checklist.checks("return need(r.Site != \"\", {change}, r)", helper) == ["server"]
}
