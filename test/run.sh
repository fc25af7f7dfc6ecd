#!/bin/sh
# Runs the built program, $PROGRAM, on a real folder.
set -eu

mkdir server
echo 'package p; type F struct{}; func Validate(f F, ask func() error) error { return ask() }' > server/a.go
test "$("$PROGRAM" server out)" = 'p.Validate: 0 extracted, 1 server-only'
grep -q 'a.go:1: ask()' out/server-only.txt
