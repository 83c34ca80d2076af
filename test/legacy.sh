#!/bin/sh
# Runs the older Go module's own tests.
set -e

export GOCACHE="$PWD/go-cache"
cd "$(dirname "$0")/../legacy"
go test ./...
