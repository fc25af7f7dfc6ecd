// Package nesting says whether a value is too deep for the glue to hand to Stet.
package nesting

import "reflect"

// Stet refuses a whole result that nests more than about 250 levels.
const maxLevels = 200

func IsTooDeep(value any) bool { return levelsOf(reflect.ValueOf(value)) > maxLevels }

func levelsOf(value reflect.Value) (levels int) {
	switch value.Kind() {
	case reflect.Interface:
		return levelsOf(value.Elem())
	case reflect.Slice:
		for i := range value.Len() {
			levels = max(levels, levelsOf(value.Index(i)))
		}
	case reflect.Struct:
		for i := range value.NumField() {
			levels = max(levels, levelsOf(value.Field(i)))
		}
		levels++
	}
	return levels
}
