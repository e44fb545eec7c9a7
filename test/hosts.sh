#!/bin/sh
# Builds the library for C, without a heap or a C library, and runs the programs in hosts/c.
set -eu

# Prints the block of README.md that's marked with this language.
readme_block() {
  sed -n "/^\`\`\`$1\$/,/^\`\`\`\$/p" README.md | sed '1d;$d'
}

stet build --lib c --freestanding pump.stet -o dist/c
cc -O2 -ffreestanding -c dist/c/pump_rt.c -o dist/pump_rt.o

# Takes a program's name, and the board that it runs on unless it has its own.
link() {
  program=$1
  shift
  cc -O2 -Wall -Wextra -Werror -iquote dist/c "hosts/c/$program.c" "$@" \
    hosts/c/bootloader.c dist/pump_rt.o dist/c/libpump.a -o "dist/$program"
}

# README.md shows the example as it is, and what it prints.
readme_block c | diff - hosts/c/example.c
cc -O2 -Wall -Wextra -Werror -iquote dist/c hosts/c/example.c dist/pump_rt.o dist/c/libpump.a \
  -o dist/example
dist/example > dist/example.txt
readme_block text | diff - dist/example.txt

link bootloader_test
dist/bootloader_test

link demo hosts/c/simulator.c
dist/demo > dist/demo.txt
diff hosts/c/demo.txt dist/demo.txt

link power_cuts hosts/c/simulator.c
jobs=
for suite in untold updates power_losses crashes cancels; do
  dist/power_cuts 2 "$suite" &
  jobs="$jobs $!"
done

status=0
for job in $jobs; do wait "$job" || status=1; done
exit "$status"
