#!/bin/sh
# Builds the library for C, without a heap or a C library, and runs the programs in hosts/c.
set -eu

stet build --lib c --freestanding pump.stet -o dist/c
cc -O2 -ffreestanding -c dist/c/pump_rt.c -o dist/pump_rt.o

link() {
  cc -O2 -Wall -Wextra -Werror -iquote dist/c "hosts/c/$1.c" \
    hosts/c/bootloader.c hosts/c/simulator.c dist/pump_rt.o dist/c/libpump.a -o "dist/$1"
}

link demo
dist/demo > dist/demo.txt
diff hosts/c/demo.txt dist/demo.txt

link power_cuts
dist/power_cuts 2
