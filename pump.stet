// Supervises a pump's firmware updates, for a bootloader written in C.
