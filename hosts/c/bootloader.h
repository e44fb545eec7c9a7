// A small caller of the library. Each function logs its reason.
#ifndef BOOTLOADER_H
#define BOOTLOADER_H

#include "board.h"

// Takes why the pump restarted. Returns the slot to jump to, or none if it needs new firmware.
//
// Call it before any update or cancel. From then on, give the chosen slot as `running`, even before
// the jump. Give none only if it named none, or the pump will restart without jumping.
pump_SlotOrNone bootloader_choose(pump_Cause cause);

// Each returns whether the report is on record.
bool bootloader_report(pump_Slot running, uint64_t image, pump_Health health);
bool bootloader_report_steady(pump_Slot running, uint64_t image);

typedef enum { UPDATE_READY, UPDATE_REFUSED, UPDATE_FAILED } UpdateResult;

// Downloads firmware, or the rest of it. Restart the pump if it's ready, and try again later if it
// failed. Firmware that keeps crashing is ready too, though it only starts as a last resort.
UpdateResult bootloader_update(pump_SlotOrNone running, pump_Firmware firmware);

// Drops an unfinished download, and erases its slot if the library names it. Returns whether the
// cancel is on record.
bool bootloader_cancel(pump_SlotOrNone running, uint64_t image);

#endif
