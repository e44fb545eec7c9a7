// What the bootloader needs from the hardware. simulator.c and bootloader_test.c provide it.
#ifndef BOARD_H
#define BOARD_H

#include "pump.h"

// The flash holds the journal's two sectors, and then slots A and B.
enum {
  SECTOR_SIZE = 256,  // The unit of an erase.
  JOURNAL_SIZE = 2 * SECTOR_SIZE,
  SLOT_SIZE = 4 * SECTOR_SIZE,
  FLASH_SIZE = JOURNAL_SIZE + 2 * SLOT_SIZE,
};

static inline size_t slot_address(pump_Slot slot) { return JOURNAL_SIZE + slot * SLOT_SIZE; }

const uint8_t *board_flash(void);
void board_erase(size_t sector_address);
void board_program(size_t address, const uint8_t *bytes, size_t size);

// Verifies the whole image in a slot.
pump_Check board_check(pump_Slot slot);

// Gets part of an image from the update server.
void board_fetch(uint64_t image, uint32_t offset, uint8_t *into, size_t size);

void board_log(pump_Str line);

#endif
