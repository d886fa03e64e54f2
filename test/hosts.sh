#!/bin/sh
# Builds the library for C, and runs the C programs. It runs in the package's folder.
set -eu

stet build --lib c batik.stet -o dist/c

compile() {
  source=$1
  shift
  cc -Wall -Wextra -Werror "$@" -iquote dist/c "$source" dist/c/batik_rt.c \
    dist/c/libbatik.a -pthread -o "dist/$(basename "$source" .c)"
}

compile hosts/c/tests.c -g -fsanitize=address,undefined -fno-sanitize-recover=all
dist/tests

compile hosts/c/shop.c -g -fsanitize=address,undefined -fno-sanitize-recover=all
dist/shop > dist/shop.txt
diff hosts/c/shop.expected dist/shop.txt

# Prints the first block in README.md that's in the given language.
readme_block() {
  awk -v fence='```'"$1" 'inside && $0 == "```" { exit } inside { print } $0 == fence { inside = 1 }' README.md
}

readme_block c > dist/first.c
compile dist/first.c -g -fsanitize=address,undefined -fno-sanitize-recover=all
dist/first > dist/first.txt
readme_block text | diff - dist/first.txt

compile hosts/c/large.c -O2
dist/large 10000 1
dist/large 100000 60000

compile hosts/c/far.c -O2
dist/far 10000 1000 100000
