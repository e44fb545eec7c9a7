// Tests what bootloader.c has to get right by itself: firmware that doesn't fit, and flash that
// fails without saying so. The power never fails here, so this has a plainer board of its own.
#include <stdio.h>
#include <stdlib.h>
#include <string.h>

#include "bootloader.h"

#define EXPECT(holds) expect(holds, #holds, __LINE__)

static void expect(bool holds, const char *what, int line) {
  if (holds) return;
  fprintf(stderr, "%s:%d: expected %s\n", __FILE__, line, what);
  exit(1);
}

// ---- The board ----

// An image fills its slot with one byte, which is also its id.
enum { OLD = 1, NEW = 2 };

static struct {
  uint8_t flash[FLASH_SIZE];
  int changes;       // How many erases and writes there have been.
  int slot_changes;  // How many of those were in a slot.
  int records;       // How many were records.
  int bad_record;    // The record with this number gets a wrong bit, in its byte `bad_byte`.
  int bad_byte;
  bool garbles;      // Whether the server sends wrong bytes.
  int lines;         // How many lines have been logged.
  char last_line[128];
} board;

static void count_change(size_t address, size_t size) {
  EXPECT(address + size <= FLASH_SIZE);
  board.changes++;
  if (address >= JOURNAL_SIZE) board.slot_changes++;
}

const uint8_t *board_flash(void) { return board.flash; }

void board_erase(size_t address) {
  count_change(address, SECTOR_SIZE);
  memset(board.flash + address, 0xff, SECTOR_SIZE);
}

void board_program(size_t address, const uint8_t *bytes, size_t size) {
  count_change(address, size);
  for (size_t at = 0; at < size; at++) board.flash[address + at] &= bytes[at];
  if (address < JOURNAL_SIZE && ++board.records == board.bad_record) {
    board.flash[address + board.bad_byte] ^= 1;
  }
}

pump_Check board_check(pump_Slot slot) {
  const uint8_t *image = board.flash + slot_address(slot);
  bool is_intact = image[0] != 0xff && memcmp(image, image + 1, SLOT_SIZE - 1) == 0;
  if (!is_intact) return (pump_Check){.kind = pump_Check_damaged};
  return (pump_Check){.kind = pump_Check_intact, .intact = image[0]};
}

void board_fetch(uint64_t image, uint32_t offset, uint8_t *into, size_t size) {
  memset(into, image, size);
  if (board.garbles && offset == 0) into[0] ^= 0x10;
}

void board_log(pump_Str line) {
  EXPECT(line.size > 0 && line.size < sizeof board.last_line);
  memcpy(board.last_line, line.data, line.size);
  board.last_line[line.size] = 0;
  board.lines++;
}

// ---- Helpers ----

enum { SLOT_SECTORS = SLOT_SIZE / SECTOR_SIZE };

static const pump_SlotOrNone in_a = {.is_some = true, .value = pump_Slot_a};
static const pump_SlotOrNone in_b = {.is_some = true, .value = pump_Slot_b};
static const pump_SlotOrNone in_bootloader = {.is_some = false};
static const pump_Firmware new_firmware = {.image = NEW, .size = SLOT_SIZE};

static const pump_Cause requested = {.kind = pump_Cause_other};
static const pump_Cause power_loss = {.kind = pump_Cause_power_loss};
static const pump_Cause crash_in_b = {.kind = pump_Cause_crash, .crash = pump_Slot_b};

static bool starts_after(pump_Cause cause, pump_Slot slot) {
  pump_SlotOrNone chosen = bootloader_choose(cause);
  return chosen.is_some && chosen.value == slot;
}

static bool starts(pump_Slot slot) { return starts_after(requested, slot); }

static bool last_logged(pump_Reason reason) {
  pump_Str text = pump_Reason_explain(reason);
  return strlen(board.last_line) == text.size && memcmp(board.last_line, text.data, text.size) == 0;
}

static bool is_filled_with(pump_Slot slot, uint8_t byte) {
  const uint8_t *bytes = board.flash + slot_address(slot);
  return bytes[0] == byte && memcmp(bytes, bytes + 1, SLOT_SIZE - 1) == 0;
}

static void damage(pump_Slot slot) { board.flash[slot_address(slot) + 40] ^= 1; }

static void spoil_next_record(void) { board.bad_record = board.records + 1; }

// OLD is proven in A, and B is blank.
static void new_pump(void) {
  memset(&board, 0, sizeof board);
  memset(board.flash, 0xff, FLASH_SIZE);
  memset(board.flash + slot_address(pump_Slot_a), OLD, SLOT_SIZE);
  EXPECT(starts(pump_Slot_a) && bootloader_report(pump_Slot_a, OLD, pump_Health_healthy));
  board.changes = board.records = 0;
}

// NEW has had its first start in B, and hasn't reported.
static void begin_a_trial(void) {
  new_pump();
  EXPECT(bootloader_update(in_a, new_firmware) == UPDATE_READY && starts(pump_Slot_b));
}

// NEW is proven in B, and has crashed twice.
static void crash_twice(void) {
  begin_a_trial();
  EXPECT(!bootloader_report_steady(pump_Slot_b, NEW));
  EXPECT(bootloader_report(pump_Slot_b, NEW, pump_Health_healthy));
  EXPECT(starts_after(crash_in_b, pump_Slot_b) && starts_after(crash_in_b, pump_Slot_b));
}

// Leaves a download of NEW with this many sectors on record, by spoiling the record after them.
static void interrupt_an_update(int sectors) {
  new_pump();
  board.bad_record = sectors + 2;
  EXPECT(bootloader_update(in_a, new_firmware) == UPDATE_FAILED);
  board.changes = board.slot_changes = board.lines = 0;
}

// ---- The tests ----

static void firmware_that_fills_its_slot_is_installed(void) {
  new_pump();
  EXPECT(bootloader_update(in_a, new_firmware) == UPDATE_READY);
  EXPECT(starts(pump_Slot_b));
}

// From A, it would run on into the proven firmware in B.
static void firmware_that_is_too_large_changes_nothing(uint32_t size) {
  begin_a_trial();
  EXPECT(bootloader_report(pump_Slot_b, NEW, pump_Health_healthy));
  board.changes = board.lines = 0;
  EXPECT(bootloader_update(in_b, (pump_Firmware){.image = 3, .size = size}) == UPDATE_REFUSED);
  EXPECT(board.changes == 0);
  EXPECT(board.lines == 1 && strstr(board.last_line, "too large"));
}

static void a_refusal_changes_nothing(void) {
  begin_a_trial();
  board.changes = 0;
  EXPECT(bootloader_update(in_b, (pump_Firmware){.image = 3, .size = 1}) == UPDATE_REFUSED);
  EXPECT(!bootloader_report(pump_Slot_b, 3, pump_Health_healthy));
  EXPECT(board.changes == 0);
}

static void a_damaged_download_is_not_ready(void) {
  new_pump();
  board.garbles = true;
  EXPECT(bootloader_update(in_a, new_firmware) == UPDATE_FAILED);
  EXPECT(starts(pump_Slot_a));
}

// An update's records are its offer, one after each sector, and its end.
static void an_update_stops_at_a_bad_record(int record) {
  new_pump();
  board.bad_record = record;
  EXPECT(bootloader_update(in_a, new_firmware) == UPDATE_FAILED);
  int sectors = record - 1 < SLOT_SECTORS ? record - 1 : SLOT_SECTORS;
  EXPECT(board.records == record && board.slot_changes == 2 * sectors);
  EXPECT(starts(pump_Slot_a));
  EXPECT(bootloader_update(in_a, new_firmware) == UPDATE_READY);
}

// However an update ends, the last line that it logs says how.
static void an_update_never_ends_in_silence(uint32_t size, pump_SlotOrNone running, int record) {
  new_pump();
  board.lines = 0;
  board.bad_record = record;
  UpdateResult result = bootloader_update(running, (pump_Firmware){.image = NEW, .size = size});
  EXPECT(board.lines > 0);
  EXPECT((result == UPDATE_READY) == last_logged(pump_Reason_download_ready));
  EXPECT((result == UPDATE_FAILED) ==
         (last_logged(pump_Reason_download_damaged) || last_logged(pump_Reason_journal_failed)));
  EXPECT(result != UPDATE_REFUSED || (board.lines == 1 && board.changes == 0));
}

static void a_try_that_does_not_read_back_is_not_made(int byte) {
  new_pump();
  EXPECT(bootloader_update(in_a, new_firmware) == UPDATE_READY);
  spoil_next_record();
  board.bad_byte = byte;
  EXPECT(starts(pump_Slot_a));
  EXPECT(starts(pump_Slot_b));
}

static void a_report_that_does_not_read_back_is_not_on_record(void) {
  begin_a_trial();
  spoil_next_record();
  EXPECT(!bootloader_report(pump_Slot_b, NEW, pump_Health_healthy));
  EXPECT(bootloader_report(pump_Slot_b, NEW, pump_Health_healthy));
}

static void the_bootloader_repairs_proven_firmware_whose_copy_failed(void) {
  pump_Firmware old_firmware = {.image = OLD, .size = SLOT_SIZE};
  new_pump();
  EXPECT(bootloader_update(in_a, old_firmware) == UPDATE_READY);
  EXPECT(starts(pump_Slot_b) && bootloader_report(pump_Slot_b, OLD, pump_Health_unhealthy));
  EXPECT(bootloader_update(in_bootloader, old_firmware) == UPDATE_REFUSED);

  damage(pump_Slot_a);
  EXPECT(!bootloader_choose(requested).is_some);
  EXPECT(bootloader_update(in_bootloader, old_firmware) == UPDATE_READY);
  board.changes = 0;
  EXPECT(starts(pump_Slot_a) && board.changes == 0);
}

static void power_losses_give_twenty_tries_back(void) {
  begin_a_trial();
  for (int start = 2; start <= 25; start++) EXPECT(starts_after(power_loss, pump_Slot_b));
  EXPECT(starts_after(power_loss, pump_Slot_a));
}

static void a_third_crash_counts_even_if_it_does_not_read_back(void) {
  crash_twice();
  spoil_next_record();
  EXPECT(starts_after(crash_in_b, pump_Slot_a) && last_logged(pump_Reason_journal_failed));
}

static void a_steady_report_only_counts_if_it_reads_back(bool reads_back) {
  crash_twice();
  if (!reads_back) spoil_next_record();
  EXPECT(bootloader_report_steady(pump_Slot_b, NEW) == reads_back);
  EXPECT(last_logged(reads_back ? pump_Reason_steady : pump_Reason_journal_failed));
  EXPECT(starts_after(crash_in_b, reads_back ? pump_Slot_b : pump_Slot_a));
}

static void a_download_of_a_last_resort_has_not_failed(void) {
  crash_twice();
  EXPECT(starts_after(crash_in_b, pump_Slot_a));
  damage(pump_Slot_b);
  EXPECT(bootloader_update(in_a, new_firmware) == UPDATE_READY);
  EXPECT(last_logged(pump_Reason_download_unstable));
  EXPECT(starts(pump_Slot_a) && last_logged(pump_Reason_newer_unstable));
}

static void a_cancel_erases_the_whole_slot(int sectors, pump_SlotOrNone running) {
  interrupt_an_update(sectors);
  board.flash[slot_address(pump_Slot_b) + SLOT_SIZE - 1] = NEW;
  EXPECT(bootloader_cancel(running, NEW));
  EXPECT(board.lines == 1 && last_logged(pump_Reason_download_cancelled));
  EXPECT(is_filled_with(pump_Slot_a, OLD) && is_filled_with(pump_Slot_b, 0xff));
  EXPECT(starts(pump_Slot_a) && last_logged(pump_Reason_proven));
  EXPECT(bootloader_update(in_a, new_firmware) == UPDATE_READY);
}

static void a_refused_cancel_changes_nothing(void) {
  interrupt_an_update(1);
  EXPECT(!bootloader_cancel(in_a, 3) && board.changes == 0);
  EXPECT(board.lines == 1 && strstr(board.last_line, "isn't being downloaded"));
}

static void a_cancel_that_names_no_slot_erases_none(void) {
  interrupt_an_update(SLOT_SECTORS);
  damage(pump_Slot_a);
  EXPECT(starts(pump_Slot_b));
  EXPECT(bootloader_cancel(in_b, NEW) && last_logged(pump_Reason_download_cancelled));
  EXPECT(board.slot_changes == 0);
  EXPECT(bootloader_report(pump_Slot_b, NEW, pump_Health_healthy));
}

static void a_cancel_keeps_all_that_the_pump_could_start(void) {
  interrupt_an_update(SLOT_SECTORS);
  damage(pump_Slot_a);
  EXPECT(bootloader_cancel(in_bootloader, NEW) && last_logged(pump_Reason_download_cancelled));
  EXPECT(board.slot_changes == 0);
  EXPECT(starts(pump_Slot_b) && last_logged(pump_Reason_unknown_image));
}

static void the_chosen_slot_is_intact_at_the_jump(void) {
  new_pump();
  EXPECT(bootloader_update(in_a, new_firmware) == UPDATE_READY);

  // Its download begins again, and stops after rewriting one sector.
  board.bad_record = board.records + 2;
  EXPECT(bootloader_update(in_a, new_firmware) == UPDATE_FAILED);

  pump_SlotOrNone chosen = bootloader_choose(requested);
  EXPECT(chosen.is_some && chosen.value == pump_Slot_b);
  EXPECT(bootloader_update(chosen, (pump_Firmware){.image = 3, .size = 1}) == UPDATE_REFUSED);
  EXPECT(bootloader_cancel(chosen, NEW));
  EXPECT(is_filled_with(pump_Slot_a, OLD) && is_filled_with(pump_Slot_b, NEW));
  EXPECT(bootloader_report(pump_Slot_b, NEW, pump_Health_healthy));
}

static void a_cancel_that_does_not_read_back_erases_nothing(int byte) {
  interrupt_an_update(1);
  spoil_next_record();
  board.bad_byte = byte;
  EXPECT(!bootloader_cancel(in_a, NEW) && board.slot_changes == 0);
  EXPECT(board.lines == 1 && last_logged(pump_Reason_journal_failed));
  EXPECT(starts(pump_Slot_a) && last_logged(pump_Reason_download_paused));
  EXPECT(bootloader_update(in_a, new_firmware) == UPDATE_READY);
  EXPECT(board.slot_changes == 2 * (SLOT_SECTORS - 1));
}

int main(void) {
  firmware_that_fills_its_slot_is_installed();
  firmware_that_is_too_large_changes_nothing(SLOT_SIZE + 1);
  firmware_that_is_too_large_changes_nothing(UINT32_MAX);
  a_refusal_changes_nothing();
  a_damaged_download_is_not_ready();
  for (int record = 1; record <= SLOT_SECTORS + 2; record++) {
    an_update_stops_at_a_bad_record(record);
  }

  for (uint32_t size = 0; size <= 2 * SLOT_SIZE; size++) {
    for (int record = 0; record <= SLOT_SECTORS + 2; record++) {
      an_update_never_ends_in_silence(size, in_a, record);
      an_update_never_ends_in_silence(size, in_b, record);
      an_update_never_ends_in_silence(size, in_bootloader, record);
    }
  }

  for (int byte = 0; byte < pump_record_size; byte++) {
    a_try_that_does_not_read_back_is_not_made(byte);
    a_cancel_that_does_not_read_back_erases_nothing(byte);
  }

  a_report_that_does_not_read_back_is_not_on_record();
  the_bootloader_repairs_proven_firmware_whose_copy_failed();
  power_losses_give_twenty_tries_back();
  a_third_crash_counts_even_if_it_does_not_read_back();
  a_steady_report_only_counts_if_it_reads_back(true);
  a_steady_report_only_counts_if_it_reads_back(false);
  a_download_of_a_last_resort_has_not_failed();
  for (int sectors = 0; sectors <= SLOT_SECTORS; sectors++) {
    a_cancel_erases_the_whole_slot(sectors, in_a);
    a_cancel_erases_the_whole_slot(sectors, in_bootloader);
  }

  a_refused_cancel_changes_nothing();
  a_cancel_that_names_no_slot_erases_none();
  a_cancel_keeps_all_that_the_pump_could_start();
  the_chosen_slot_is_intact_at_the_jump();
  puts("The bootloader's tests passed.");
}
