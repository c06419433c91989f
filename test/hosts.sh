#!/bin/sh
set -eu
# Builds the library for C, and runs its callers. Run it from the project's folder.

stet build --lib c stockflow.stet -o dist/c

compile() {
  name=$1
  shift
  cc -Wall -Wextra -Werror "$@" -iquote dist/c "hosts/c/$name.c" \
    dist/c/stockflow_rt.c dist/c/libstockflow.a -pthread -o "dist/$name"
}

compile tests -g -fsanitize=address,undefined -fno-sanitize-recover=all
dist/tests

compile demo -O2
dist/demo > dist/demo.txt
diff - dist/demo.txt <<'END'
computed from week 0
  depot: 60 60 60 60 60 60 60 60
computed from week 3
  depot: 60 60 60 30 30 30 38 43
  shop: 20 short in week 3
  shop: 50 short in week 4
END

compile assembly -g -fsanitize=address,undefined -fno-sanitize-recover=all
dist/assembly > dist/assembly.txt
diff - dist/assembly.txt <<'END'
week 0: made 37 of 40
week 1: made 0 of 40
3 short in week 0, for lack of: wheels
40 short in week 1, for lack of: frames wheels
END

compile port -g -fsanitize=address,undefined -fno-sanitize-recover=all
dist/port > dist/port.txt
diff - dist/port.txt <<'END'
delivered: 0 10 10 10 10 10 10
delivered: 0 10 10 0 0 10 10
END

compile large -O2
dist/large 100 400 10000

compile factory -O2
dist/factory 2000 365 1
dist/factory 2000 365 2000

compile fleet -O2
dist/fleet 400 3650 > dist/fleet.txt
grep -x 'growing: 3590 delivered, 60 in transit' dist/fleet.txt

compile clinics -O2
dist/clinics 10000
