// A simulated pump: NOR flash whose power can fail in any erase or write, an update server, and
// firmware that works, crashes or reports a fault. It runs the real bootloader.c, and aborts if the
// pump ever breaks one of its rules.
#ifndef SIMULATOR_H
#define SIMULATOR_H

#include "bootloader.h"

// The firmware that exists. Only the first three work, and from CRASHES on, none passes its trial.
typedef enum {
  NO_FIRMWARE,
  V1,
  V2,
  V3,
  RELAPSES,  // Reports that it's healthy, looks for an update, and then crashes.
  CRASHES,
  UNHEALTHY,
  DRAINS,  // Drags the supply down before it can report.
  VERSION_COUNT,
} Version;

// Which bits of an erase or a write had changed when the power failed.
typedef enum { NO_BITS, FIRST_HALF, RANDOM_BITS, ALL_BUT_ONE_BIT, ALL_BITS, TEAR_COUNT } Tear;

// The power fails in the erase or write with this number, counted from 1 in each `sim_run`.
typedef struct {
  int write;
  Tear tear;
  bool counts_only_records;  // Whether erases and the slots' writes are left out of that count.
} Cut;

#define NO_CUT ((Cut){.write = 0})

// What has really happened. The rules are judged by this, and never by the journal.
typedef struct {
  int starts[VERSION_COUNT];
  int lost_tries;  // Boots that were cut just as their record was complete.
  bool is_proven[VERSION_COUNT];    // A healthy report was accepted.
  bool is_rejected[VERSION_COUNT];  // An unhealthy one was.
  int excused[VERSION_COUNT];       // Starts that a power loss ended before a report, up to 20.
  int crashes[VERSION_COUNT];       // Those that a boot has recorded since the last steady report.
  Version unreported;               // What was last started, until it reports.
  Version last_proven;
  Version fetching;
  uint32_t fetched;    // How much of `fetching` should never be asked for again.
  bool was_garbled;    // Then a download has to go back to its start.
  int fetches;         // How many sectors have been asked for.
  bool has_cancelled;  // A cancel's record was written whole.
} History;

// Everything that outlasts a power cut. A copy of it is a snapshot.
typedef struct {
  uint8_t flash[FLASH_SIZE];
  Version published;        // What the server offers.
  Version pulled;           // What the office tells the pump to cancel, after every boot.
  bool garbles_next_fetch;  // The next download of an image's second sector goes wrong.
  bool is_journal_dead;     // Erases and writes there do nothing.
  bool tells_causes;        // If not, every boot is told "other".
  int brownouts;            // How many more times the published firmware loses power as it starts.
  int glitches;             // How many more times it crashes after it has been steady.
  uint64_t random;
  History history;
} World;

extern World world;
extern bool sim_prints;

// Starts again with V1 in slot A, and the rest of the flash blank.
void sim_new_pump(void);

// Writes an image to a slot without telling the library, as the factory or a technician does.
void sim_write_by_cable(pump_Slot slot, Version version);

// Flips a bit of the image in a slot.
void sim_decay(pump_Slot slot);

// Restores the power, and lets the pump restart until it has nothing left to do. Returns false if
// the cut came first, and otherwise sets `running`.
bool sim_run(Cut cut, Version *running);

// Has the firmware that's running fetch the published release, and cuts the power once this many of
// its sectors are on record.
void sim_fetch_part(int sectors);

uint32_t sim_random_below(uint32_t limit);

#endif
