#include "bootloader.h"

#include <string.h>

static pump_Bytes journal(void) { return (pump_Bytes){board_flash(), JOURNAL_SIZE}; }

static pump_Checks check_slots(void) {
  return (pump_Checks){.a = board_check(pump_Slot_a), .b = board_check(pump_Slot_b)};
}

// Worn flash can fail without saying so, so a record only counts once it reads back.
static bool save(const pump_Write *write) {
  if (write->erase_first) board_erase(write->offset);
  board_program(write->offset, write->bytes.data, pump_record_size);
  return memcmp(board_flash() + write->offset, write->bytes.data, pump_record_size) == 0;
}

// Returns whether the record is saved, and logs it if it isn't.
static bool save_or_log(const pump_Write *write) {
  if (save(write)) return true;
  board_log(pump_Reason_explain(pump_Reason_journal_failed));
  return false;
}

// Returns whether the call was refused, and logs why if it was.
static bool is_refused(bool has_failed, const pump_Refusal *refusal) {
  if (has_failed) board_log(pump_Refusal_explain(*refusal));
  return has_failed;
}

// Returns whether a report was accepted and has taken effect.
static bool carry_out(pump_OutcomeOrRefusal answer) {
  if (is_refused(answer.kind == pump_OutcomeOrRefusal_failed, &answer.failed)) return false;
  if (answer.ok.write.is_some && !save_or_log(&answer.ok.write.value)) return false;
  board_log(pump_Reason_explain(answer.ok.reason));
  return true;
}

pump_SlotOrNone bootloader_choose(pump_Cause cause) {
  pump_Checks checks = check_slots();
  pump_BootOrRefusal answer = pump_choose_boot(journal(), &checks, &cause);
  if (is_refused(answer.kind == pump_BootOrRefusal_failed, &answer.failed)) {
    return (pump_SlotOrNone){.is_some = false};
  }

  // If the record isn't saved, the reason in `if_write_fails` says so.
  bool is_saved = !answer.ok.write.is_some || save(&answer.ok.write.value);
  pump_Choice choice = is_saved ? answer.ok.choice : answer.ok.if_write_fails;
  board_log(pump_Reason_explain(choice.reason));
  return choice.slot;
}

bool bootloader_report(pump_Slot running, uint64_t image, pump_Health health) {
  return carry_out(pump_report_health(journal(), running, image, health));
}

bool bootloader_report_steady(pump_Slot running, uint64_t image) {
  return carry_out(pump_report_steady(journal(), running, image));
}

// Each sector is erased just before it's written, since a power cut may have left part of it done.
static bool fetch_rest(const pump_Offer *offer, pump_Firmware firmware) {
  for (uint32_t done = offer->resume_at; done < firmware.size;) {
    uint8_t chunk[SECTOR_SIZE];
    uint32_t size = firmware.size - done < SECTOR_SIZE ? firmware.size - done : SECTOR_SIZE;
    board_fetch(firmware.image, done, chunk, size);
    board_erase(slot_address(offer->slot) + done);
    board_program(slot_address(offer->slot) + done, chunk, size);
    done += size;
    if (!carry_out(pump_report_progress(journal(), firmware.image, done))) return false;
  }

  return true;
}

UpdateResult bootloader_update(pump_SlotOrNone running, pump_Firmware firmware) {
  // The library doesn't know how large a slot is.
  if (firmware.size > SLOT_SIZE) {
    static const char too_large[] = "The firmware is too large for a slot.";
    board_log((pump_Str){too_large, sizeof too_large - 1});
    return UPDATE_REFUSED;
  }

  pump_Checks checks = check_slots();
  pump_OfferOrRefusal offer = pump_begin_download(journal(), &checks, running, &firmware);
  if (is_refused(offer.kind == pump_OfferOrRefusal_failed, &offer.failed)) return UPDATE_REFUSED;
  if (!save_or_log(&offer.ok.write)) return UPDATE_FAILED;

  board_log(pump_Reason_explain(offer.ok.reason));
  if (!fetch_rest(&offer.ok, firmware)) return UPDATE_FAILED;

  checks = check_slots();
  pump_OutcomeOrRefusal end = pump_finish_download(journal(), &checks, firmware.image);
  if (!carry_out(end)) return UPDATE_FAILED;

  bool is_intact = end.ok.reason == pump_Reason_download_ready ||
                   end.ok.reason == pump_Reason_download_unstable;
  return is_intact ? UPDATE_READY : UPDATE_FAILED;
}

static void erase_slot(pump_Slot slot) {
  for (size_t at = 0; at < SLOT_SIZE; at += SECTOR_SIZE) board_erase(slot_address(slot) + at);
}

bool bootloader_cancel(pump_SlotOrNone running, uint64_t image) {
  pump_Checks checks = check_slots();
  pump_CancellationOrRefusal answer = pump_cancel_download(journal(), &checks, running, image);
  if (is_refused(answer.kind == pump_CancellationOrRefusal_failed, &answer.failed)) return false;

  // The record comes first, or a cut could leave a download that resumes after erased bytes.
  if (!save_or_log(&answer.ok.write)) return false;
  if (answer.ok.erase.is_some) erase_slot(answer.ok.erase.value);
  board_log(pump_Reason_explain(answer.ok.reason));
  return true;
}
