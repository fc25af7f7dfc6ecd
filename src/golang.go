// The Go side of golang.stet. stet adds its types and a main function to this package.
package main

import "formrules/src/gosource"

func Load(files []SourceFile, tags []string, validators []string) (Program, error) {
	contents := map[string][]byte{}
	for _, file := range files {
		contents[file.Name] = file.Contents
	}
	source, err := gosource.Load(contents, tags)
	if err != nil {
		return Program{}, err
	}
	var program Program
	for _, file := range source.Files {
		program.Files = append(program.Files, source.Position(file.Pos()).Filename)
	}
	return program, nil
}
