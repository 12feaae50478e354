#!/bin/sh
# Builds the library for Go, and runs the Go tests. It runs in the package's folder.
set -eu

stet build --lib c figures.stet -o hosts/go/lib
cd hosts/go
go vet ./...
go test -count=1 ./...
