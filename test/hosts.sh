#!/bin/sh
set -eu
# Builds the library for C, and runs its callers. Run it from the project's folder.

stet build --lib c stockflow.stet -o dist/c

compile() {
  name=$1
  shift
  cc -Wall -Wextra -Werror "$@" -iquote dist/c "hosts/c/$name.c" \
    dist/c/stockflow_rt.c dist/c/libstockflow.a -pthread -o "dist/$name"
}

compile tests -g -fsanitize=address,undefined -fno-sanitize-recover=all
dist/tests

compile large -O2
dist/large 100 400 10000
