// The scripts copy this file into a server, so that Go can run its validators on forms. It has no
// generics, since some of those servers ask for an old version of Go.
package main

import (
	"bufio"
	"encoding/json"
	"fmt"
	"os"
	"reflect"
	"strings"
)

// A script may set these before it calls report. Each form is tried in each state of the server.
var (
	states   = 1
	setState = func(state int) {}
	describe = func(form interface{}, results []reflect.Value) string {
		if results[0].IsNil() {
			return "accepts"
		}
		return "rejects"
	}
)

// outcome gives a form to a function that takes a pointer to one, and says in a word what happens.
func outcome(check interface{}, raw []byte) (word string) {
	function := reflect.ValueOf(check)
	form := reflect.New(function.Type().In(0).Elem())
	defer func() {
		if recover() != nil {
			word = "panics"
		}
	}()
	if json.Unmarshal(raw, form.Interface()) != nil {
		return "unreadable"
	}
	results := function.Call([]reflect.Value{form})
	return strings.Join(strings.Fields(describe(form.Interface(), results)), ",")
}

// report reads a list of forms for each validator, or one list for them all. It prints a line for
// each validator, with the outcome of each form in each state.
func report(checks []interface{}) {
	var forms [][]json.RawMessage
	if err := json.NewDecoder(os.Stdin).Decode(&forms); err != nil {
		panic(err)
	}
	out := bufio.NewWriter(os.Stdout)
	for n, check := range checks {
		for _, raw := range forms[n%len(forms)] {
			for state := 0; state < states; state++ {
				setState(state)
				fmt.Fprint(out, outcome(check, raw), " ")
			}
		}
		fmt.Fprintln(out)
	}
	out.Flush()
}
