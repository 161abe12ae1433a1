#!/bin/sh
# Builds the library for Go, and runs the Go tests. It starts in the package's folder.
set -eu

stet build --lib c digest.stet -o hosts/go/digest/lib
cd hosts/go
go vet ./...
go test -race -count=1 ./...
