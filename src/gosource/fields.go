package gosource

import (
	"go/types"
	"reflect"
	"regexp"
	"slices"
	"strings"
)

// This file follows encoding/json. Wherever it's in doubt, it says that a tablet can't see a field.

// decodesItself reports whether a type has, or may have, its own way of being read from JSON.
func decodesItself(t types.Type) bool {
	methods := types.NewMethodSet(types.NewPointer(t))
	for _, name := range []string{"UnmarshalJSON", "UnmarshalJSONFrom", "UnmarshalText"} {
		if methods.Lookup(nil, name) != nil {
			return true
		}
	}
	_, isComplete := jsonNames(t, nil)
	return !isComplete
}

// A path joins names with dots and brackets, so a name can't have those.
var plainName = regexp.MustCompile(`^[A-Za-z0-9_-]+$`)

// JSONName returns the name of the JSON member that fills a struct's field, which is "" for an
// embedded struct. If no member fills it in the plain way, ok is false.
func JSONName(record *types.Struct, i int) (name string, ok bool) {
	field := record.Field(i)
	tag := reflect.StructTag(record.Tag(i)).Get("json")
	name, options, _ := strings.Cut(tag, ",")
	if tag == "-" || slices.Contains(strings.Split(options, ","), "string") {
		return "", false
	}
	own, _ := fieldNames(record, i, nil)
	isEmbedded := isFlattened(record, i)
	for other := range record.NumFields() {
		// A field of the struct's own hides those of an embedded one.
		if other != i && (isEmbedded || !isFlattened(record, other)) {
			taken, _ := fieldNames(record, other, nil)
			if slices.ContainsFunc(own, func(name string) bool { return slices.Contains(taken, name) }) {
				return "", false
			}
		}
	}
	if isEmbedded {
		return "", name == "" && !IsPointer(field.Type())
	}
	if name == "" {
		name = field.Name()
	}
	return name, field.Exported() && plainName.MatchString(name)
}

func tagName(record *types.Struct, i int) string {
	name, _, _ := strings.Cut(reflect.StructTag(record.Tag(i)).Get("json"), ",")
	return name
}

func isFlattened(record *types.Struct, i int) bool {
	_, isStruct := pointee(record.Field(i).Type()).Underlying().(*types.Struct)
	return record.Field(i).Embedded() && isStruct && !plainName.MatchString(tagName(record, i))
}

// fieldNames returns every member name that a field may answer to. It isn't complete if the field
// embeds a type from outside. The structs that it's embedded in are listed, to stop at a cycle.
func fieldNames(record *types.Struct, i int, within []*types.Struct) (names []string, isComplete bool) {
	field, tag := record.Field(i), tagName(record, i)
	isComplete = true
	if field.Embedded() {
		names, isComplete = jsonNames(pointee(field.Type()), append(within, record))
	}
	switch {
	case reflect.StructTag(record.Tag(i)).Get("json") == "-":
		return nil, isComplete
	case plainName.MatchString(tag):
		return []string{tag}, isComplete
	case tag != "":
		return append(names, tag, field.Name()), isComplete
	case isFlattened(record, i) || !field.Exported():
		return names, isComplete
	}
	return []string{field.Name()}, isComplete
}

func jsonNames(t types.Type, within []*types.Struct) (names []string, isComplete bool) {
	record, isStruct := t.Underlying().(*types.Struct)
	if !isStruct || slices.Contains(within, record) {
		return nil, !IsInvalid(t)
	}
	isComplete = true
	for i := range record.NumFields() {
		more, isKnown := fieldNames(record, i, within)
		names, isComplete = append(names, more...), isComplete && isKnown
	}
	return names, isComplete
}
