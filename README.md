# Water pump update supervisor

A library for a C bootloader with two firmware slots. SPEC.md says what it's for.
