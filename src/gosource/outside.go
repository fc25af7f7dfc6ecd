package gosource

import (
	"go/ast"
	"go/parser"
	"go/types"
	"path"
	"regexp"
	"slices"
	"strings"
)

// understood declares the parts of the standard library that a rule may depend on. Every other
// name from outside the module has no type, so whatever uses it stays on the server. That way the
// tool needs neither Go nor the server's dependencies installed.
var understood = map[string]string{
	"cmp": `type Ordered interface {
		~int | ~int8 | ~int16 | ~int32 | ~int64 | ~uint | ~uint8 | ~uint16 | ~uint32 | ~uint64 |
			~uintptr | ~float32 | ~float64 | ~string }`,
	"errors": `func New(string) error; func Join(...error) error`,
	"fmt":    `func Errorf(string, ...any) error; func Sprintf(string, ...any) string`,
	"math": `const (
		MaxInt8, MaxInt16, MaxInt32 = 1<<7 - 1, 1<<15 - 1, 1<<31 - 1
		MinInt8, MinInt16, MinInt32 = -1 << 7, -1 << 15, -1 << 31
		MaxUint8, MaxUint16, MaxUint32 = 1<<8 - 1, 1<<16 - 1, 1<<32 - 1)`,
	"slices":  `func Contains[S ~[]E, E comparable](S, E) bool { return false }`,
	"strings": `func TrimSpace(string) string; func Join([]string, string) string`,
	"sync": `type Mutex struct{ _ int }; func (*Mutex) Unlock()
		type RWMutex struct{ _ int }; func (*RWMutex) Unlock(); func (*RWMutex) RUnlock()`,
	"time":         `type Time struct{ _ *int }; func (*Time) UnmarshalJSON([]byte) error`,
	"unicode/utf8": `func RuneCountInString(string) int`,
}

// formats declares what else is understood if the tablets can check formats. A type has all of its
// methods, so that it implements the same interfaces as the real one, and it's known which of them
// change it. The name `unread` has no type, like any other from outside.
var formats = map[string]string{
	"regexp": `func Compile(string) (*Regexp, error); func MustCompile(string) *Regexp
		func MatchString(_, _ string) (bool, error)
		type Regexp [1]*int // It isn't a struct, so it's never taken for a form.` + methods("*Regexp", `
		AppendText([]byte) ([]byte, error); Copy() *Regexp; Expand(_, _, _ []byte, _ []int) []byte
		ExpandString([]byte, string, string, []int) []byte; Find([]byte) []byte; FindAll([]byte, int) [][]byte
		FindAllIndex([]byte, int) [][]int; FindAllString(string, int) []string; FindAllStringIndex(string, int) [][]int
		FindAllStringSubmatch(string, int) [][]string; FindAllStringSubmatchIndex(string, int) [][]int
		FindAllSubmatch([]byte, int) [][][]byte; FindAllSubmatchIndex([]byte, int) [][]int; FindIndex([]byte) []int
		FindReaderIndex(unread) []int; FindReaderSubmatchIndex(unread) []int; FindString(string) string
		FindStringIndex(string) []int; FindStringSubmatch(string) []string; FindStringSubmatchIndex(string) []int
		FindSubmatch([]byte) [][]byte; FindSubmatchIndex([]byte) []int; LiteralPrefix() (string, bool); Longest()
		MarshalText() ([]byte, error); Match([]byte) bool; MatchReader(unread) bool; MatchString(string) bool
		NumSubexp() int; ReplaceAll(_, _ []byte) []byte; ReplaceAllFunc([]byte, func([]byte) []byte) []byte
		ReplaceAllLiteral(_, _ []byte) []byte; ReplaceAllLiteralString(_, _ string) string
		ReplaceAllString(_, _ string) string; ReplaceAllStringFunc(string, func(string) string) string
		Split(string, int) []string; String() string; SubexpIndex(string) int; SubexpNames() []string
		UnmarshalText([]byte) error`),
	"strings": `func HasPrefix(_, _ string) bool; func HasSuffix(_, _ string) bool; func Contains(_, _ string) bool
		func EqualFold(_, _ string) bool; func ToLower(string) string; func ToUpper(string) string`,
	"time": `const DateOnly = "2006-01-02"; func Parse(_, _ string) (Time, error)` + methods("Time", `
		Add(unread) Time; AddDate(_, _, _ int) Time; After(Time) bool; AppendBinary([]byte) ([]byte, error)
		AppendFormat([]byte, string) []byte; AppendText([]byte) ([]byte, error); Before(Time) bool
		Clock() (_, _, _ int); Compare(Time) int; Date() (int, unread, int); Day() int; Equal(Time) bool
		Format(string) string; GoString() string; GobEncode() ([]byte, error); Hour() int; ISOWeek() (_, _ int)
		In(unread) Time; IsDST() bool; IsZero() bool; Local() Time; Location() unread
		MarshalBinary() ([]byte, error); MarshalJSON() ([]byte, error); MarshalText() ([]byte, error)
		Minute() int; Month() unread; Nanosecond() int; Round(unread) Time; Second() int; String() string
		Sub(Time) unread; Truncate(unread) Time; UTC() Time; Unix() int64; UnixMicro() int64; UnixMilli() int64
		UnixNano() int64; Weekday() unread; Year() int; YearDay() int; Zone() (string, int); ZoneBounds() (_, _ Time)`) +
		methods("*Time", `
		GobDecode([]byte) error; UnmarshalBinary([]byte) error; UnmarshalText([]byte) error`),
}

// methods declares one for each signature in a list, which starts on a new line.
func methods(receiver, signatures string) string {
	start := "\nfunc (" + receiver + ") "
	return strings.NewReplacer("\n", start, ";", start).Replace(signatures)
}

// The decorations that the last part of an import path has, and its package's name usually hasn't.
var decoration = regexp.MustCompile(`[./]v\d+$|\bgo-|[-.]go$`)

func (s *Source) outsidePackage(importPath string) *types.Package {
	if s.outside[importPath] == nil {
		pkg := types.NewPackage(importPath, path.Base(decoration.ReplaceAllString(importPath, "")))
		declarations := understood[importPath]
		if s.options.KnowsFormats && formats[importPath] != "" {
			declarations += "\n" + formats[importPath]
		}
		if declarations != "" {
			file, err := parser.ParseFile(s.Fset, "", "package "+pkg.Name()+";"+declarations, 0)
			if err != nil {
				panic(err)
			}
			config := types.Config{Error: func(err error) {
				if err.(types.Error).Msg != "undefined: unread" {
					panic(err)
				}
			}}
			pkg, _ = config.Check(importPath, s.Fset, []*ast.File{file}, nil)
		}
		pkg.MarkComplete()
		s.outside[importPath] = pkg
	}
	return s.outside[importPath]
}

// resolveSkipped looks up the names that go/types passed over because something beside them had no
// type, so that no use of a variable is missed. A function that has such a use counts as having a
// type error, unless it's a key in a literal, which is usually just a field of an outside struct.
func (s *Source) resolveSkipped() {
	for node, parent := range s.parents {
		name, ok := node.(*ast.Ident)
		if _, isDefinition := s.Defs[name]; !ok || isDefinition || s.Uses[name] != nil || name.Name == "_" {
			continue
		}
		if selector, ok := parent.(*ast.SelectorExpr); ok && selector.Sel == name {
			continue
		}
		pkg := s.packages[path.Dir(s.Position(name.Pos()).Filename)]
		if scope := pkg.Scope().Innermost(name.Pos()); scope != nil {
			if _, object := scope.LookupParent(name.Name, name.Pos()); object != nil {
				s.Uses[name] = object
			}
		}
		pair, _ := parent.(*ast.KeyValueExpr)
		if (s.Uses[name] == nil || s.Variable(name) != nil) && (pair == nil || pair.Key != name) {
			s.skipped = append(s.skipped, name)
		}
	}
	slices.SortFunc(s.skipped, byPosition)
}
