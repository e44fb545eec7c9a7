# Water pump update supervisor

A solar water pump far from any technician can lose power at any moment of a firmware update. This
library keeps such a pump working. It tells a bootloader written in C which of two firmware slots to
start and which to download into, and it goes back to the old firmware if the new one doesn't work.

The library never touches the hardware. C gives it the bytes of a small journal in flash, the result of
checking each slot's image, and why the pump restarted. It returns a record to add to the journal, a
slot, and a reason that a technician can read.

## How it works
**Images.** Each slot, A or B, holds one image of the firmware. C checks it, and calls it either
*intact*, with an id, or *damaged*. An empty slot counts as damaged. The *newer* slot is the one that
last got an image. An intact image is *unknown* if the journal has no history for it, apart from having
worked in the other slot. That's how one arrives from the factory or by a technician's cable.

**Trials.** New or unknown firmware starts *on trial*, and has five *tries* in which to report that
it's healthy. That report makes it *proven* in its slot. An unhealthy report *abandons* it at once, and
so does the next boot once it has no try left. Firmware has *failed* if it's abandoned or out of tries,
and a slot is *usable* if its image is intact, and either is proven there or hasn't failed. Copies of
one image share their tries and their failure, but each has to be proven in its own slot.

**Power losses.** A power loss gives back the last recorded boot's try, if that firmware hasn't
reported. An image gets twenty back at most, so one that stays in a slot and never reports healthy is
abandoned after 25 starts at most.

**Crashes.** Proven firmware reports that it's *steady* once it has run well for a while. Three crashes
with no steady report between them make it *unstable* in its slot. It's still proven, but it only
starts if there's nothing better, and isn't downloaded again while it's intact.

**Downloads.** A download goes into a slot that's *spare* and isn't running, and can resume after a
restart. A slot is spare if it isn't usable, or if the other one has intact, proven firmware. But
unstable firmware can't stand in for proven firmware that isn't unstable. Firmware that's downloaded
again keeps its tries, and in its own slot its proof and its crashes too.

**Cancels.** A cancel drops an unfinished download, and isn't a failure. The release can be downloaded
again from its first byte. The download's slot is named to be erased if it's damaged or has the
cancelled image, unless it's running or isn't spare.

**The journal.** It knows one image for each slot, and *remembers* two more that have failed, which
count as abandoned. Each 64-byte record holds the whole state ([layout](src/record.stet)). Records fill
one sector, and then the other is erased and takes over, so nothing ever touches the newest. Booting
proven firmware writes nothing, except to count a crash, or once after a try that never reported.

## An example
This program is [hosts/c/example.c](hosts/c/example.c). It boots a new pump, proves its first firmware
and updates it.

```c
// Updates a pump from v1 to v2. The journal is an array, and the slots are only their checks.
#include <stdio.h>
#include <stdlib.h>
#include <string.h>

#include "pump.h"

enum { SECTOR_SIZE = 256, V1 = 1, V2 = 2 };

static uint8_t flash[2 * SECTOR_SIZE];
static const pump_Bytes journal = {flash, sizeof flash};
static pump_Checks checks = {.a = {.kind = pump_Check_intact, .intact = V1},
                             .b = {.kind = pump_Check_damaged}};

static void say(pump_Str line) { printf("%.*s\n", (int)line.size, line.data); }

static _Noreturn void give_up(pump_Str why) {
  say(why);
  exit(1);
}

// A record only counts once it reads back.
static bool save(const pump_Write *write) {
  if (write->erase_first) memset(flash + write->offset, 0xff, SECTOR_SIZE);
  memcpy(flash + write->offset, write->bytes.data, pump_record_size);
  return memcmp(flash + write->offset, write->bytes.data, pump_record_size) == 0;
}

static void carry_out(pump_OutcomeOrRefusal answer) {
  if (answer.kind == pump_OutcomeOrRefusal_failed) give_up(pump_Refusal_explain(answer.failed));
  if (answer.ok.write.is_some && !save(&answer.ok.write.value)) exit(1);
  say(pump_Reason_explain(answer.ok.reason));
}

static pump_SlotOrNone boot(pump_Cause cause) {
  pump_BootOrRefusal answer = pump_choose_boot(journal, &checks, &cause);
  if (answer.kind == pump_BootOrRefusal_failed) give_up(pump_Refusal_explain(answer.failed));
  bool is_saved = !answer.ok.write.is_some || save(&answer.ok.write.value);
  pump_Choice choice = is_saved ? answer.ok.choice : answer.ok.if_write_fails;
  if (!choice.slot.is_some) give_up(pump_Reason_explain(choice.reason));
  printf("Slot %c starts. ", "AB"[choice.slot.value]);
  say(pump_Reason_explain(choice.reason));
  return choice.slot;
}

static void update(pump_SlotOrNone running, pump_Firmware firmware) {
  pump_OfferOrRefusal offer = pump_begin_download(journal, &checks, running, &firmware);
  if (offer.kind == pump_OfferOrRefusal_failed) give_up(pump_Refusal_explain(offer.failed));
  if (!save(&offer.ok.write)) exit(1);
  say(pump_Reason_explain(offer.ok.reason));

  // A real pump writes the image to the slot from byte offer.ok.resume_at, and checks it afresh.
  carry_out(pump_report_progress(journal, firmware.image, firmware.size));
  pump_Check *check = offer.ok.slot == pump_Slot_a ? &checks.a : &checks.b;
  *check = (pump_Check){.kind = pump_Check_intact, .intact = firmware.image};
  carry_out(pump_finish_download(journal, &checks, firmware.image));
}

int main(void) {
  memset(flash, 0xff, sizeof flash);
  pump_SlotOrNone running = boot((pump_Cause){.kind = pump_Cause_power_loss});
  carry_out(pump_report_health(journal, running.value, V1, pump_Health_healthy));

  update(running, (pump_Firmware){.image = V2, .size = 1000});
  running = boot((pump_Cause){.kind = pump_Cause_other});
  carry_out(pump_report_health(journal, running.value, V2, pump_Health_healthy));
}
```

Build the library and run the program with these commands, from the top of this folder.

```sh
stet build --lib c --freestanding pump.stet -o dist/c
cc -O2 -iquote dist/c hosts/c/example.c dist/c/pump_rt.c dist/c/libpump.a -o dist/example
dist/example
```

It prints this.

```text
Slot A starts. No known firmware is usable, so an image with no history is on trial.
The new firmware reported that it's healthy, and is now proven.
The download starts from its beginning.
The download's progress is noted.
The download is intact. Restart the pump to start it.
Slot B starts. New firmware is on trial.
The new firmware reported that it's healthy, and is now proven.
```

To build the library for a real pump, write `stet release` in place of `stet build`, which also proves
and tests it. [demo.txt](hosts/c/demo.txt) is the log of a simulated pump with power cuts and bad
releases. `test/hosts.sh` builds and runs that demo, and the other C programs.

The library is about 30 KB, needs no heap, and its own frames take under 1 KB of stack, though the
header advises leaving 72 KB if you can. Stet only builds for 64-bit processors, so it can't run on a
32-bit microcontroller yet.

## Calling it
For a real pump, start from [hosts/c/bootloader.c](hosts/c/bootloader.c), and implement
[board.h](hosts/c/board.h). The build's dist/c/pump.h documents each type.

| Call | When | It returns |
|-|-|-|
| `pump_choose_boot` | Once at each boot, with its cause, before any download or cancel | The slot to start, if any, and what to start if the record can't be written |
| `pump_report_health` | When the firmware has tested itself | A record that proves it or abandons it |
| `pump_report_steady` | When proven firmware has run well for a while | A record that clears its crashes, if it has any |
| `pump_begin_download` | Before a slot is touched, and again after a restart | The slot to overwrite, and the byte to resume at |
| `pump_report_progress` | After each erase page of the image | A record of how far it got |
| `pump_finish_download` | After the last byte and a fresh check | Whether the image is ready, is only a last resort because it's unstable, or has to be fetched again from its first byte |
| `pump_cancel_download` | When a release is pulled before its download is finished | A record that drops the download, and the slot to erase, if any |
| `pump_Reason_explain`, `pump_Refusal_explain` | For the log | A sentence |

### What the caller has to do
The rules only hold if C does its part.

- **Use the same version of the supervisor in the bootloader and in every firmware on a pump.** They
  share the journal, and an older copy misreads a newer one's records without saying so. Firmware with
  a copy from before boots were told a cause has its healthy reports refused, and is abandoned though
  it works. An older copy can also forget crashes and failures, so that bad firmware is fetched and
  started again. Nothing detects a mismatch, so build each release with the bootloader's version.
- **Write the record and read it back before acting on an answer.** If that fails, don't download or
  erase, and boot by `if_write_fails`. Let one call's write finish before making the next call.
- **Choose the boot before any download or cancel. From then on, give the chosen slot as the running
  one, even before the jump.** Give none only if the boot named none, or the pump will restart without
  jumping. If the boot's record can't be written, the chosen slot is the one in `if_write_fails`. With
  no running slot, a download or a cancel can destroy the image that's about to start. And one that's
  made before the boot is told of a third crash can take the only firmware that doesn't keep crashing.
- **Report progress at the edges of the slot's erase pages,** since a download resumes at exactly the
  byte that was last reported.
- **Stop fetching before a cancel,** and then check the slots afresh. Erase all of the slot that it
  names before making the next call.
- **Give the journal two erase sectors of NOR flash,** side by side, each a multiple of 64 bytes. They
  can start blank. The larger they are, the safer (see [the limits](#flash-and-the-journal)).
  Reading two full sectors of 128 KB took 0.6 ms on a desktop processor.
- **Refuse firmware that's larger than a slot,** or it could run on into the other one.
- **Check each whole image,** and give an intact one an id that changes with its contents, such as 8
  bytes of its hash. Pass the same id when downloading it and when reporting on it.
- **Have that check reject firmware that's meant for another model.** An intact download with the
  wrong id isn't made ready, but it stays in its slot, and may get a trial when nothing known is usable.
- **Reset the pump if firmware hangs,** with a watchdog, since only a restart uses up a try.
- **Tell each boot its cause,** and clear the hardware's reset flags so that none is told twice. A
  brownout or a cold start is `power_loss`. A fault or the watchdog is `crash`, with the slot that was
  running, so keep that in memory that survives a reset. Anything requested or unexplained is `other`.
- **Report steady only after a good run,** and never with the health report. Wait until the firmware
  has done all of its jobs, and has run for longer than a crash would take to show, such as an hour of
  pumping. But make that short enough to reach on a cloudy day, or three crashes that are months apart
  add up. Reporting once in every run is fine, since it only writes if there's a crash to clear.
- **Boot a new pump once at the factory,** since its first firmware has a trial too.

## What's proved
`stet prove` shows that these hold of the library's answers for every journal, cause and result of the
checks, up to [where the proofs stop](#where-the-proofs-stop). The claims are in [pump.stet](pump.stet)
and [src/proofs](src/proofs), and their terms are in [src/rules.stet](src/rules.stet).

**Booting**
- An image that was checked as damaged is never chosen.
- A pump with intact, proven firmware is always given a slot, however often it has crashed, and even
  if the journal can't be written.
- Of two usable slots, known firmware starts before an unknown image, and unstable firmware last. Of
  two equals, the newer starts. `if_write_fails` has the same order among proven firmware.
- The reason that comes with the choice agrees with the journal and the checks. It never blames an
  image for the failure of one that it replaced.
- The first start of an unknown image says that the proven firmware keeps crashing if the other slot is
  intact and unstable. It only says that no known firmware is usable if none is.
- When proven firmware starts, and it or the newer firmware is unstable, the reason says which keeps
  crashing. If neither is, it says that a download is unfinished just when there's one into the other
  slot whose firmware is usable there, and isn't intact and unstable.
- Once a boot that calls a download unfinished is on record, that download resumes where it was, if the
  checks are the same and the chosen slot is given as running.

**Trials**
- Firmware that isn't proven is only chosen along with a record that uses up one of its five tries,
  which both slots share. A try is only used up by choosing that image, or by an unhealthy report.
- A power loss first gives back the try of the last recorded boot, unless that image has reported, is
  abandoned, or has had twenty back. Once a boot is recorded, no earlier try can come back.
- Whatever the cause, each start on trial uses up one of the 25 that an image can have.
- Firmware that's abandoned, or is out of tries and gets none back, is only chosen from a slot where
  it's proven.
- While an unproven image is in a slot, no boot or download gives it any other try back, adds to its 25
  starts or undoes its abandonment. A damaged slot counts as holding the image that's recorded for it.
- A failed image that's no longer recorded for either slot is remembered, unless it was proven in the
  other one. No other image is, and only the oldest is pushed out to make room. In all of these rules,
  a remembered image counts as abandoned.
- Once a trial has started, its health report is accepted unless the image is abandoned, even if that
  firmware has downloaded an update since. Only a healthy report, about an image that has been tried,
  makes it proven, and only in the slot that it names.

**Crashes**
- A crash is counted, up to three, just when the named slot's firmware is intact and proven there.
  Firmware has none when it's first proven in a slot.
- A steady report is accepted just when its image is proven in its slot. It clears those crashes,
  changes nothing else, and only writes if there were some. No other call clears them, unless another
  image has taken the slot.

**Downloads**
- The running slot is never offered. Nor is the only intact, proven firmware, or the only such firmware
  that isn't unstable. Until some intact firmware is proven, no usable slot is offered.
- A download is accepted just when there's a spare slot that isn't running, its firmware isn't intact
  and unstable in either slot, and it either hasn't failed or is proven in the spare one. So a
  bootloader with nothing to start can always fetch firmware that's recorded as proven.
- A refusal to begin says "already failed" just when the firmware has, and otherwise "unstable" just
  when it is.
- If those rules allow either slot, it goes to that of an unfinished download, or else to the older.
  Between two such slots with intact, proven firmware, it takes the older, unless it's that unfinished
  download itself, with the same id and size.
- With the same slot, id and size, it resumes at the byte last reported. Boots and reports of health
  don't change that byte.
- It's installed just when its slot is intact with the right id. It's then called a last resort if it's
  unstable there, and otherwise ready. Firmware that has failed in the meantime is refused, unless it's
  proven in that slot, where it keeps its proof.
- If it's called ready and the checks stay the same, the next boot starts it, unless that boot counts
  its third crash.

**Cancels**
- A cancel is accepted just when an unfinished download has that id, and says that it's cancelled.
  Otherwise it's refused as not being downloaded.
- It drops the download, and changes nothing else that the journal knows. However its write is cut, the
  download is either gone or on record just as it was.
- It never names the running slot to be erased. Nor does it name the last usable slot, the only intact,
  proven firmware, or the only such firmware that isn't unstable.
- It names the download's slot just when that's spare, isn't running, and is damaged or is intact with
  the cancelled id. It never names the other slot.

**The journal**
- However a write or an erase is cut, and however often, the next call reads the new state if the
  record is whole, and otherwise the old one, with its remembered images and all of its counts. It
  doesn't rely on a checksum's luck.
- No call panics, allocates or loops forever. A call does stop if C passes a value that's not of its
  type, such as a third slot.

### Where the proofs stop
- They take C's word for the checks, the ids, the causes, the running slot and the reports, and assume
  that it writes what it's told to.
- They're about which reason or refusal is given, and not the sentence that explains it.
- They assume that the journal began blank, that a cut only leaves some of the bits unchanged, and
  that bits then stay as they are.
- Trials, crashes, downloads, cancels and the order of the slots are only promised while the journal
  has a sector's worth of sequence numbers left. There are four billion, and a record uses a sector's
  worth at most.
- Most claims are about one call. That an image which never reports healthy gets at most 25 starts
  while it stays intact in a slot follows from them, but isn't a claim itself.

## What's only tested
`stet test --scripts` runs all of the tests. Those in [tests/](tests) go through the calls a subject at
a time.

- Most refusals are only tested to be the right one. The exceptions are "already failed" and "unstable"
  as a download begins, "not proven", and a cancel's "not being downloaded".
- So are the reasons that come with `if_write_fails`, a health report or a download, apart from whether
  a download is ready, a last resort or cancelled.
- Tests show that the CRC catches decayed bits and rubbish in the journal, that a weakly written record
  doesn't replace a later one, and that a sector is filled before the other is erased.
- Older journals still open. That's tested on three that the library wrote before images were
  remembered, before boots were told a cause, and before downloads could be cancelled.
- Whole lives are generated. [lives.tests](src/lives.tests) moves three images between the slots by
  download, cable and decay, cancels their downloads, and counts the real starts. It also offers six
  releases in any order, and checks just which are refused. [causes.tests](src/causes.tests) compares
  lives of power losses, crashes and steady reports with a plain model.
- The C caller is only tested. [bootloader_test.c](hosts/c/bootloader_test.c) gives it firmware that
  doesn't fit its slot, and records that don't read back, and checks that each update and cancel logs
  how it ended. The library doesn't know a slot's size, so only C checks that. It's also up to C to
  erase the whole slot after a cancel, and only once the record reads back.
- Whole updates are simulated. [power_cuts.c](hosts/c/power_cuts.c) takes seventeen stories with and
  without causes, two of power losses, five of crashes and five of cancels. It cuts every erase and
  write in five ways, and then every one of each recovery. It adds storms of 60 cuts, and a journal
  that stops taking writes. It judges by what really happened, and not by the journal.

Nothing has run on real flash.

## Limits
### Trials and bad releases
- Good firmware can be abandoned if the weather is bad enough to cut all 25 of its starts.
- Abandoned firmware isn't started, even when nothing else is left. The boot then names no slot, and
  the bootloader has to fetch other firmware or wait for a technician.
- Firmware on its last try counts as failed, for a cancel as for a download, so only being given as
  running protects it. If no running slot is given, it can be erased or overwritten, though a power
  loss before the restart would have given that try back.
- Once an image has gone from both slots, the journal can forget its proof or an unfinished trial. It
  forgets a failure too if that's pushed out, or if the image was proven in the other slot. The image
  then gets a new trial if it comes back, so it can have more than 25 starts in a pump's life. Two bad
  releases that keep replacing each other during their trials are never abandoned.
- A third remembered failure pushes out the oldest, which can then be downloaded and tried again,
  unless a slot still held it. So with one slot proven, three bad releases in turn are all refused, but
  four can go round for ever. Take a bad release off the server.
- An image that arrives by cable waits while known firmware that isn't unstable can start, and the log
  doesn't mention it.

### Crashes
- Unstable firmware isn't remembered once it's replaced, so two such releases can go round for ever.
  Take them off the server.
- A crash only adds up once it's recorded. If a cut tears that record, the crash is lost, and if the
  journal takes no more writes, firmware with fewer than two crashes on record never gives way.
- Proven firmware that drags the supply down never gives way, since a power loss isn't a crash.
- Until its third crash, firmware can still download over firmware that has never crashed.

### Cancels
- A pulled release stays in its slot, and can still start, if that slot is running or isn't spare. The
  same goes once its download is finished or another has begun, since it's then out of a cancel's reach.
- Proven firmware in a spare slot is erased if its download is cancelled, even if no byte was written.
- If the power fails between a cancel's record and its erase, the slot keeps what it held. The journal
  doesn't record that an erase is owed, and a second cancel is refused. So a release that had all
  arrived stays whole until a download overwrites it. If it's new to the pump, it can still get a trial
  as an unknown image. If it was already ready, on trial or proven in that slot, and was being fetched
  again, it can start at the very next boot, ahead of the older proven firmware.

### Flash and the journal
- If the newest record decays, the one before it counts. What it added is lost, even a try, an
  abandonment or a proof. The pump doesn't work around records that fade after they read back, so
  firmware whose proof was earned on its last try, and then fades, is abandoned.
- Everything is lost if the only readable record decays. The first record is alone, and so is one
  whose sector's other writes were all cut, along with the write that erased the other sector. That
  takes two cuts in a row with sectors of 64 bytes, and 65 with 4 KB.
- If the journal is lost, both images are unknown, and A is tried first, even if B had the later
  release. So a pump can go back a release, and its log won't say so.
- The pump doesn't work around worn flash. One stuck bit in the journal can stop every update and
  cancel, and a slot whose downloads always fail is still offered. A cancel's erase isn't read back.
- After about four billion records the journal takes no more, and only proven firmware starts.
