#!/bin/sh
# Runs the tests of the Go packages.
set -eu

export GOCACHE="${GOCACHE:-$PWD/go-cache}"
cd "$(dirname "$0")/.."
go test -vet=off ./src/gosource ./src/gotext
