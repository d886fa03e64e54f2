#!/bin/sh
# Builds the library for C, and runs the C programs. It runs in the package's folder.
set -eu

stet build --lib c batik.stet -o dist/c

compile() {
  name=$1
  shift
  cc -Wall -Wextra -Werror "$@" -iquote dist/c "hosts/c/$name.c" dist/c/batik_rt.c \
    dist/c/libbatik.a -pthread -o "dist/$name"
}

compile tests -g -fsanitize=address,undefined -fno-sanitize-recover=all
dist/tests

compile shop -g -fsanitize=address,undefined -fno-sanitize-recover=all
dist/shop > dist/shop.txt
diff hosts/c/shop.expected dist/shop.txt

compile large -O2
dist/large 10000 1
dist/large 100000 60000

compile far -O2
dist/far 10000 1000 100000
