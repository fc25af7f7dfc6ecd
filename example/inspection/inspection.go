// Package inspection is a small server's validation code, to try formrules on.
package inspection

import (
	"errors"
	"fmt"
	"slices"
	"strings"
)

type Report struct {
	Site  string `json:"site"`
	Kind  string `json:"kind"`
	Draft bool   `json:"draft"`
	Items []Item `json:"items"`
}

type Item struct {
	Result   string `json:"result"`
	Note     string `json:"note"`
	Severity *int   `json:"severity"`
}

type Sites interface {
	Has(site string) bool
	NeedsItems(site string) bool
}

var kinds = []string{"routine", "follow-up", "incident"}

func ValidateReport(r *Report, sites Sites) error {
	if err := required("site", r.Site); err != nil {
		return err
	}
	if !sites.Has(r.Site) {
		return errors.New("there's no such site")
	}
	if !slices.Contains(kinds, r.Kind) {
		return fmt.Errorf("kind must be one of %s", strings.Join(kinds, ", "))
	}
	if r.Draft {
		return nil
	}
	if len(r.Items) == 0 && sites.NeedsItems(r.Site) {
		return errors.New("this site needs at least one item")
	}
	for _, item := range r.Items {
		if err := item.check(); err != nil {
			return err
		}
	}
	return nil
}

func (item Item) check() error {
	if item.Severity != nil && (*item.Severity < 1 || *item.Severity > 5) {
		return errors.New("severity must be 1 to 5")
	}
	if item.Result == "fail" {
		return required("note", item.Note)
	}
	return nil
}

func required(name, text string) error {
	if strings.TrimSpace(text) == "" {
		return fmt.Errorf("%s is required", name)
	}
	return nil
}
