// Updates a pump from v1 to v2. The journal is an array, and the slots are only their checks.
#include <stdio.h>
#include <stdlib.h>
#include <string.h>

#include "pump.h"

enum { SECTOR_SIZE = 256, V1 = 1, V2 = 2 };

static uint8_t flash[2 * SECTOR_SIZE];
static const pump_Bytes journal = {flash, sizeof flash};
static pump_Checks checks = {.a = {.kind = pump_Check_intact, .intact = V1},
                             .b = {.kind = pump_Check_damaged}};

static void say(pump_Str line) { printf("%.*s\n", (int)line.size, line.data); }

static _Noreturn void give_up(pump_Str why) {
  say(why);
  exit(1);
}

// A record only counts once it reads back.
static bool save(const pump_Write *write) {
  if (write->erase_first) memset(flash + write->offset, 0xff, SECTOR_SIZE);
  memcpy(flash + write->offset, write->bytes.data, pump_record_size);
  return memcmp(flash + write->offset, write->bytes.data, pump_record_size) == 0;
}

static void carry_out(pump_OutcomeOrRefusal answer) {
  if (answer.kind == pump_OutcomeOrRefusal_failed) give_up(pump_Refusal_explain(answer.failed));
  if (answer.ok.write.is_some && !save(&answer.ok.write.value)) exit(1);
  say(pump_Reason_explain(answer.ok.reason));
}

static pump_SlotOrNone boot(pump_Cause cause) {
  pump_BootOrRefusal answer = pump_choose_boot(journal, &checks, &cause);
  if (answer.kind == pump_BootOrRefusal_failed) give_up(pump_Refusal_explain(answer.failed));
  bool is_saved = !answer.ok.write.is_some || save(&answer.ok.write.value);
  pump_Choice choice = is_saved ? answer.ok.choice : answer.ok.if_write_fails;
  if (!choice.slot.is_some) give_up(pump_Reason_explain(choice.reason));
  printf("Slot %c starts. ", "AB"[choice.slot.value]);
  say(pump_Reason_explain(choice.reason));
  return choice.slot;
}

static void update(pump_SlotOrNone running, pump_Firmware firmware) {
  pump_OfferOrRefusal offer = pump_begin_download(journal, &checks, running, &firmware);
  if (offer.kind == pump_OfferOrRefusal_failed) give_up(pump_Refusal_explain(offer.failed));
  if (!save(&offer.ok.write)) exit(1);
  say(pump_Reason_explain(offer.ok.reason));

  // A real pump writes the image to the slot from byte offer.ok.resume_at, and checks it afresh.
  carry_out(pump_report_progress(journal, firmware.image, firmware.size));
  pump_Check *check = offer.ok.slot == pump_Slot_a ? &checks.a : &checks.b;
  *check = (pump_Check){.kind = pump_Check_intact, .intact = firmware.image};
  carry_out(pump_finish_download(journal, &checks, firmware.image));
}

int main(void) {
  memset(flash, 0xff, sizeof flash);
  pump_SlotOrNone running = boot((pump_Cause){.kind = pump_Cause_power_loss});
  carry_out(pump_report_health(journal, running.value, V1, pump_Health_healthy));

  update(running, (pump_Firmware){.image = V2, .size = 1000});
  running = boot((pump_Cause){.kind = pump_Cause_other});
  carry_out(pump_report_health(journal, running.value, V2, pump_Health_healthy));
}
