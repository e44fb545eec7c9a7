#include "simulator.h"

#include <setjmp.h>
#include <stdio.h>
#include <stdlib.h>
#include <string.h>

World world;
bool sim_prints;

static const char *const names[VERSION_COUNT] = {
    "nothing", "v1", "v2", "v3", "firmware that crashes after its report", "firmware that crashes",
    "firmware with a fault", "firmware that drags the supply down"};

static Cut planned_cut;
static int writes;
static jmp_buf power_failure;

#define SAY(...) (sim_prints ? (void)printf(__VA_ARGS__) : (void)0)

static void expect(bool holds, const char *rule) {
  if (holds) return;
  fprintf(stderr, "broken at write %d: %s\n", writes, rule);
  abort();
}

static uint64_t next_random(uint64_t *state) {
  *state = *state * 6364136223846793005u + 1442695040888963407u;
  return *state >> 32;
}

uint32_t sim_random_below(uint32_t limit) { return next_random(&world.random) % limit; }

// ---- Images ----

// An image ends with a hash of the rest, which is also its id. A real one would be signed.
enum { IMAGE_SIZE = SLOT_SIZE - 96, HASH_AT = IMAGE_SIZE - 8 };

static uint8_t images[VERSION_COUNT][IMAGE_SIZE];

static uint64_t word_at(const uint8_t *bytes) {
  uint64_t word;
  memcpy(&word, bytes, sizeof word);
  return word;
}

static uint64_t hash(const uint8_t *image) {
  uint64_t sum = 1;
  for (size_t at = 0; at < HASH_AT; at += 8) {
    sum = (sum ^ word_at(image + at)) * 0x9e3779b97f4a7c15u;
    sum ^= sum >> 29;
  }

  return sum;
}

static uint64_t id_of(Version version) { return word_at(images[version] + HASH_AT); }

static void build_images(void) {
  for (Version version = V1; version < VERSION_COUNT; version++) {
    uint64_t seed = version;
    for (size_t at = 0; at < HASH_AT; at++) images[version][at] = next_random(&seed);
    uint64_t sum = hash(images[version]);
    memcpy(images[version] + HASH_AT, &sum, sizeof sum);
  }
}

// What a slot really holds, which doesn't rely on the hash.
static Version version_in(pump_Slot slot) {
  for (Version version = V1; version < VERSION_COUNT; version++) {
    if (memcmp(world.flash + slot_address(slot), images[version], IMAGE_SIZE) == 0) return version;
  }

  return NO_FIRMWARE;
}

// ---- The rules ----

static pump_SlotOrNone running_slot;
static pump_Cause cause;  // What the next boot is told.

// The bootloader's call that's under way, for those whose writes the rules have to know about.
static enum { OTHER_WORK, CHOOSING, REPORTING_STEADY, CANCELLING } call;

static bool is_in_a_slot(Version version) {
  return version_in(pump_Slot_a) == version || version_in(pump_Slot_b) == version;
}

static bool has_just_crashed(Version version) {
  return cause.kind == pump_Cause_crash && version_in(cause.crash) == version &&
         world.history.is_proven[version];
}

static bool is_unstable(Version version) {
  return world.history.crashes[version] + has_just_crashed(version) >= 3;
}

static bool is_stable(Version version) {
  return world.history.is_proven[version] && !is_unstable(version);
}

static void judge_boot(pump_SlotOrNone slot) {
  History *history = &world.history;
  Version started = slot.is_some ? version_in(slot.value) : NO_FIRMWARE;
  int starts = ++history->starts[started];
  if (cause.kind == pump_Cause_power_loss && history->excused[history->unreported] < 20) {
    history->excused[history->unreported]++;
  }

  history->unreported = started;

  expect(!slot.is_some || started != NO_FIRMWARE, "a damaged image is never started");
  expect(started < CRASHES || starts <= 5 + history->excused[started],
         "bad firmware is started five times at most, apart from twenty power losses");
  expect(!is_unstable(started) || !is_stable(version_in(!slot.value)),
         "unstable firmware doesn't start while there's better");
  expect(!history->is_rejected[started], "firmware that reported a fault isn't started again");
  expect(slot.is_some || !(history->is_proven[version_in(pump_Slot_a)] ||
                           history->is_proven[version_in(pump_Slot_b)]),
         "a pump with proven firmware starts something");
  if (is_stable(history->last_proven) && is_in_a_slot(history->last_proven)) {
    expect(started == history->last_proven || started == world.published,
           "a finished update isn't forgotten");
  }
}

static void judge_overwrite(pump_Slot slot) {
  const bool *is_proven = world.history.is_proven;
  expect(!running_slot.is_some || running_slot.value != slot, "running firmware is left alone");
  expect(!is_proven[version_in(slot)] || is_proven[version_in(!slot)],
         "the only proven firmware is never overwritten");
  expect(!is_stable(version_in(slot)) || is_stable(version_in(!slot)),
         "nor is the only one that doesn't keep crashing");
  if (call == CANCELLING) {
    expect(world.history.has_cancelled, "a cancel erases nothing until it's on record");
    expect(version_in(slot) == NO_FIRMWARE || version_in(slot) == world.pulled,
           "a cancel erases no other image");
  }
}

// The bootloader asks for a sector only once those before it are on record.
static void judge_fetch(uint32_t offset) {
  History *history = &world.history;
  if (history->was_garbled && offset == 0) {
    history->was_garbled = false;
  } else if (history->fetching == world.published) {
    expect(offset >= history->fetched, "a download's progress isn't forgotten");
  }

  history->fetching = world.published;
  history->fetched = offset;
  history->fetches++;
}

// Call this once a boot has made its record, or has done without one.
static void note_boot(void) {
  for (Version version = V1; version < VERSION_COUNT; version++) {
    if (!world.is_journal_dead && has_just_crashed(version)) world.history.crashes[version]++;
  }

  cause.kind = pump_Cause_other;
}

static void note_steady(void) { world.history.crashes[version_in(running_slot.value)] = 0; }

static void note_cancel(void) {
  world.history.has_cancelled = true;
  world.history.fetching = NO_FIRMWARE;
}

static void note_report(Version version, pump_Health health) {
  world.history.unreported = NO_FIRMWARE;
  if (health == pump_Health_healthy) {
    world.history.is_proven[version] = true;
    world.history.last_proven = version;
  } else {
    world.history.is_rejected[version] = true;
  }
}

// The power has failed just as a record was whole, so the call took effect but will never return.
static void note_cut_call(void) {
  switch (call) {
    case CHOOSING:
      world.history.lost_tries++;
      note_boot();
      break;
    case REPORTING_STEADY: note_steady(); break;
    case CANCELLING: note_cancel(); break;
    case OTHER_WORK: break;
  }
}

// ---- The board ----

// Every run of the pump begins with this, and then sets `power_failure`.
static void plan(Cut cut) {
  planned_cut = cut;
  writes = 0;
  call = OTHER_WORK;
}

static void tear(uint8_t *flash, const uint8_t *wanted, size_t size) {
  size_t last_change = size - 1;
  while (last_change > 0 && flash[last_change] == wanted[last_change]) last_change--;

  for (size_t at = 0; at < size; at++) {
    uint8_t changes = flash[at] ^ wanted[at];
    switch (planned_cut.tear) {
      case NO_BITS: changes = 0; break;
      case FIRST_HALF: changes = at < size / 2 ? changes : 0; break;
      case RANDOM_BITS: changes &= sim_random_below(256); break;
      case ALL_BUT_ONE_BIT: changes &= at == last_change ? changes - 1 : 0xff; break;
      default: break;
    }

    flash[at] ^= changes;
  }
}

static bool is_dead(size_t address) { return world.is_journal_dead && address < JOURNAL_SIZE; }

static void change_flash(size_t address, const uint8_t *wanted, size_t size) {
  if (address >= JOURNAL_SIZE) judge_overwrite((address - JOURNAL_SIZE) / SLOT_SIZE);
  bool is_record = size == pump_record_size;
  bool is_counted = is_record || !planned_cut.counts_only_records;
  if (is_counted && ++writes == planned_cut.write) {
    if (!is_dead(address)) tear(world.flash + address, wanted, size);
    if (is_record && planned_cut.tear == ALL_BITS) note_cut_call();
    SAY("* The power fails while %s is written.\n",
        address < JOURNAL_SIZE ? "the journal" : "a slot");
    longjmp(power_failure, 1);
  }

  if (!is_dead(address)) memcpy(world.flash + address, wanted, size);
}

const uint8_t *board_flash(void) { return world.flash; }

void board_erase(size_t address) {
  expect(address % SECTOR_SIZE == 0 && address < FLASH_SIZE, "an erase is of one whole sector");
  uint8_t blank[SECTOR_SIZE];
  memset(blank, 0xff, sizeof blank);
  change_flash(address, blank, sizeof blank);
}

void board_program(size_t address, const uint8_t *bytes, size_t size) {
  expect(address < FLASH_SIZE && address % SECTOR_SIZE + size <= SECTOR_SIZE,
         "a write is within one sector");
  for (size_t at = address; at < address + size; at++) {
    expect(world.flash[at] == 0xff || is_dead(at), "a write goes to blank flash");
  }

  change_flash(address, bytes, size);
  if (call == CANCELLING && address < JOURNAL_SIZE && !is_dead(address)) note_cancel();
}

pump_Check board_check(pump_Slot slot) {
  const uint8_t *image = world.flash + slot_address(slot);
  uint64_t id = word_at(image + HASH_AT);
  if (hash(image) != id) return (pump_Check){.kind = pump_Check_damaged};
  return (pump_Check){.kind = pump_Check_intact, .intact = id};
}

void board_fetch(uint64_t image, uint32_t offset, uint8_t *into, size_t size) {
  expect(image == id_of(world.published) && offset + size <= IMAGE_SIZE, "the server has that");
  judge_fetch(offset);
  memcpy(into, images[world.published] + offset, size);
  if (world.garbles_next_fetch && offset == SECTOR_SIZE) {
    world.garbles_next_fetch = false;
    world.history.was_garbled = true;
    into[7] ^= 0x10;
  }
}

void board_log(pump_Str line) { SAY("    %.*s\n", (int)line.size, line.data); }

// ---- The pump ----

void sim_new_pump(void) {
  build_images();
  world = (World){.published = V1, .random = 1};
  memset(world.flash, 0xff, FLASH_SIZE);
  sim_write_by_cable(pump_Slot_a, V1);
}

void sim_write_by_cable(pump_Slot slot, Version version) {
  memcpy(world.flash + slot_address(slot), images[version], IMAGE_SIZE);
}

void sim_decay(pump_Slot slot) {
  // A new copy of that version has to be fetched, and to prove itself, all over again.
  Version version = version_in(slot);
  world.history.is_proven[version] = false;
  world.history.starts[version] = world.history.excused[version] = 0;
  if (world.history.last_proven == version) world.history.last_proven = NO_FIRMWARE;
  world.history.fetching = NO_FIRMWARE;
  world.flash[slot_address(slot) + 40] ^= 1;
}

// Sets why the pump restarts, which is otherwise that it was asked to.
static void restart_by(uint8_t kind) {
  cause.kind = world.tells_causes ? kind : pump_Cause_other;
  cause.crash = running_slot.value;
}

// Returns whether the published firmware is running, and has one of these mishaps left to come.
static bool suffers(Version version, int *mishaps) {
  if (version != world.published || *mishaps == 0) return false;
  --*mishaps;
  return true;
}

// Runs firmware as far as its health report. Returns whether it's still running.
static bool start_up(Version version) {
  if (version == CRASHES || version == DRAINS || suffers(version, &world.brownouts)) {
    restart_by(version == CRASHES ? pump_Cause_crash : pump_Cause_power_loss);
    return false;
  }

  pump_Health health = version == UNHEALTHY ? pump_Health_unhealthy : pump_Health_healthy;
  if (bootloader_report(running_slot.value, id_of(version), health)) note_report(version, health);
  return version != UNHEALTHY;
}

// Runs firmware for a while. Returns whether it's still running.
static bool keep_pumping(Version version) {
  if (version != RELAPSES) {
    call = REPORTING_STEADY;
    if (bootloader_report_steady(running_slot.value, id_of(version))) note_steady();
    call = OTHER_WORK;
    if (!suffers(version, &world.glitches)) return true;
  }

  restart_by(pump_Cause_crash);
  return false;
}

// Returns whether the published firmware was downloaded, and is ready.
static bool update(void) {
  pump_Firmware firmware = {.image = id_of(world.published), .size = IMAGE_SIZE};
  UpdateResult result = bootloader_update(running_slot, firmware);
  if (result == UPDATE_FAILED) result = bootloader_update(running_slot, firmware);
  return result == UPDATE_READY;
}

void sim_fetch_part(int sectors) {
  // The first record is the offer's.
  plan((Cut){.write = 1 + sectors, .tear = ALL_BITS, .counts_only_records = true});
  if (setjmp(power_failure)) return;
  update();
  expect(false, "the download gets that far");
}

static void cancel(void) {
  call = CANCELLING;
  bootloader_cancel(running_slot, id_of(world.pulled));
  call = OTHER_WORK;
}

// Boots once, and runs whatever was chosen. Returns whether the pump then restarts.
static bool boot_and_run(Version *running) {
  SAY("  The pump boots.\n");
  call = CHOOSING;
  pump_SlotOrNone slot = running_slot = bootloader_choose(cause);
  call = OTHER_WORK;
  judge_boot(slot);
  note_boot();
  *running = slot.is_some ? version_in(slot.value) : NO_FIRMWARE;
  if (slot.is_some) {
    SAY("  Slot %c starts, with %s.\n", "AB"[slot.value], names[*running]);
    if (!start_up(*running)) return true;
  }

  if (world.pulled != NO_FIRMWARE) cancel();
  if (*running != world.published && update()) return true;
  return slot.is_some && !keep_pumping(*running);
}

bool sim_run(Cut cut, Version *running) {
  plan(cut);
  restart_by(pump_Cause_power_loss);
  if (setjmp(power_failure)) return false;
  for (int boots = 1; boot_and_run(running); boots++) {
    // Crashes that can't be recorded don't add up, so these restarts would go on for ever.
    if (boots == 10 && *running == RELAPSES && world.is_journal_dead) break;
    expect(boots < 50, "the restarts end");
  }

  return true;
}
