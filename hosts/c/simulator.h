// A simulated pump: NOR flash whose power can fail in any erase or write, an update server, and
// firmware that works, crashes or reports a fault. It runs the real bootloader.c.
#ifndef SIMULATOR_H
#define SIMULATOR_H

#include "bootloader.h"

// The firmware that exists. Only the first three work.
typedef enum { NO_FIRMWARE, V1, V2, V3, CRASHES, UNHEALTHY, VERSION_COUNT } Version;

// Which bits of an erase or a write had changed when the power failed.
typedef enum { NO_BITS, FIRST_HALF, RANDOM_BITS, ALL_BUT_ONE_BIT, ALL_BITS, TEAR_COUNT } Tear;

// The power fails in the erase or write with this number, counted from 1 in each `sim_run`.
typedef struct {
  int write;
  Tear tear;
} Cut;

#define NO_CUT ((Cut){.write = 0})

// Everything that outlasts a power cut. A copy of it is a snapshot.
typedef struct {
  uint8_t flash[FLASH_SIZE];
  Version published;        // What the server offers.
  bool garbles_next_fetch;  // The next download of an image's second sector goes wrong.
  bool is_journal_dead;     // Erases and writes there do nothing.
  uint64_t random;
} World;

extern World world;
extern bool sim_prints;

// Starts again with V1 in slot A, and the rest of the flash blank.
void sim_new_pump(void);

// Flips a bit of the image in a slot.
void sim_decay(pump_Slot slot);

// Powers the pump, and lets it restart until it has nothing left to do. Returns false if the cut
// came first, and otherwise sets `running`.
bool sim_run(Cut cut, Version *running);

uint32_t sim_random_below(uint32_t limit);

#endif
