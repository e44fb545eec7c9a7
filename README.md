# Water pump update supervisor

A library for a C bootloader with two firmware slots. It follows an update through its download and
its trial, and picks a slot that works after power cuts, damaged downloads and failed trial boots.
C keeps the flash and the jump to the firmware. The library gets the journal's bytes and the result
of checking each image, and returns a record to write, a slot, and a reason that a technician can read.

## Try it

    stet release pump.stet --lib c --freestanding -o dist/c
    cc -O2 -iquote dist/c hosts/c/demo.c hosts/c/bootloader.c hosts/c/simulator.c \
      dist/c/pump_rt.c dist/c/libpump.a -o dist/demo
    dist/demo

That prints [the log of a simulated pump](hosts/c/demo.txt). `test/hosts.sh` also runs the power-cut
simulator. The library is about 25 KB, needs no heap, and its own frames take under 1 KB of stack,
though the header advises leaving 72 KB if you can. Stet only builds for 64-bit processors, so it
can't run on a 32-bit microcontroller yet.

## Calling it
Start from [hosts/c/bootloader.c](hosts/c/bootloader.c), and implement [board.h](hosts/c/board.h).
The build's dist/c/pump.h documents each type.

| Call | When | It returns |
|-|-|-|
| `pump_choose_boot` | Once at each boot | The slot to start, if any, and what to start if the record can't be written |
| `pump_report_health` | When the firmware has tested itself | A record that proves it or abandons it |
| `pump_begin_download` | Before a slot is touched, and again after a restart | The slot to overwrite, and the byte to resume at |
| `pump_report_progress` | After each erase page of the image | A record of how far it got |
| `pump_finish_download` | After the last byte and a fresh check | Whether the image is ready, or has to be fetched again |
| `pump_Reason_explain`, `pump_Refusal_explain` | For the log | A sentence |

The rules only hold if C does its part:
- **Write the record and read it back before acting on an answer.** If that fails, don't download,
  and boot by `if_write_fails`. Let one call's write finish before making the next call.
- **Give the journal two erase sectors of NOR flash,** side by side, each a multiple of 64 bytes. They
  can start blank. The larger they are, the safer (see [where the proofs stop](#where-the-proofs-stop)).
  Reading two full sectors of 128 KB took 0.6 ms on a desktop processor.
- **Refuse firmware that's larger than a slot,** or it could run on into the other one.
- **Check each whole image,** and give an intact one an id that changes with its contents, such as 8
  bytes of its hash. Pass the same id when downloading it and when reporting on it.
- **Have that check reject firmware that's meant for another model.** An intact download with the
  wrong id isn't made ready, but it stays in its slot, and may get a trial when nothing known is usable.
- **Reset the pump if firmware hangs,** with a watchdog. New firmware gets five starts in which to
  report that it's healthy, and is then abandoned.
- **Boot a new pump once at the factory,** since its first firmware has a trial too.

Each 64-byte record holds the whole state ([layout](src/record.stet)). Records fill one sector, and
then the other is erased and takes over, so nothing ever touches the newest. Booting proven firmware
writes nothing, except once to record that a trial has run out.

**The pump remembers one image for each slot, and two more that have failed.** A third pushes out the
oldest, which can then be downloaded and tried again, unless a slot still held it. So with one slot
proven, three bad releases in turn are all refused, but four can go round for ever. Take a bad release
off the server.

## What's proved
These hold for every journal and every result of the checks. The claims are in [pump.stet](pump.stet)
and [src/proofs](src/proofs), and their terms in [src/rules.stet](src/rules.stet).

**Booting**
- An image that was checked as damaged is never chosen.
- A pump with intact, proven firmware is always given a slot, even if the journal can't be written.
- Of two usable slots, known firmware starts before an unknown image, and then newer before older.
- The reason that comes with the choice agrees with the journal and the checks. It never blames an
  image for the failure of one that it replaced. A boot of proven firmware says that a download is
  unfinished just when there's one into the other slot that can still be finished.

**Trials**
- Firmware that isn't proven is only chosen along with a record that uses up one of its five tries,
  which both slots share. A try is only used up by choosing that image, or by an unhealthy report.
- Firmware that's abandoned or out of tries isn't chosen from either slot, except one where it's proven.
- No boot or download gives a try back or undoes an abandonment, while the image is intact and unproven
  in either slot, or is recorded as unproven for a slot that's damaged.
- A failed image that loses its place in the slots' records is remembered, unless it was proven in the
  other slot. Nothing else is added, and one only leaves when it's the oldest and another is added.
  In all of these claims, a remembered image counts as abandoned.
- A report on a trial that has started is accepted unless the image is abandoned, even if it has made a
  download since. Only a healthy report, about an image that has been tried, makes it proven, and only
  in the slot that it names.

**Downloads**
- If a slot has an intact, proven image, then a slot that isn't offered has one. The running slot is
  never offered.
- A download is accepted just when there's a slot to spare, and its firmware either hasn't failed or
  is proven in that slot. So a bootloader with nothing to start can always fetch firmware that's
  recorded as proven. A refusal to begin says "already failed" just when the firmware has.
- It goes back to the slot of an unfinished download if that's such a slot, and the same firmware then
  resumes at the byte last reported. Boots and health reports in between don't change that byte.
- It's made ready just when its slot is intact with the right id, and the next boot then starts it
  if the checks are the same. Firmware that has failed in the meantime is refused, unless it's proven
  in that slot, where it keeps its proof.

**The journal**
- However a write or an erase is cut, and however often, the next call reads the new state if the
  record is whole, and otherwise the old one, remembered images included. It doesn't rely on a
  checksum's luck.
- No call panics, allocates or loops forever. A call does stop if C passes a value that's not of its
  type, such as a third slot.

### Where the proofs stop
- They take C's word for the checks, the ids, the running slot and the reports, and assume that it
  writes what it's told to.
- They assume that the journal began blank, that a cut only leaves some of the bits unchanged, and
  that bits then stay as they are. If the newest record decays, what it added is lost, even a try, an
  abandonment or a proof. The pump doesn't work around records that fade after they read back, so
  firmware whose proof was earned on its last try, and then fades, is abandoned.
- Everything is lost if the only readable record decays. The first record is alone, and so is one
  whose sector's other writes were all cut, along with the write that erased the other sector. That
  takes two cuts in a row with sectors of 64 bytes, and 65 with 4 KB.
- The pump doesn't work around worn flash. One stuck bit in the journal can stop every update, and a
  slot whose downloads always fail is still offered.
- Once an image has gone from both slots, the journal can forget its proof or an unfinished trial, and
  its failure too if that's pushed out. It then gets a new trial if it comes back.
- Trials, downloads and the order of the slots are only promised while the journal has a sector's
  worth of sequence numbers left. There are four billion, and a record uses a sector's worth at most.
- Most claims are about one call. That five tries mean at most five starts over a pump's life follows
  from them, but isn't a claim itself.

## What's only tested
- Which refusal is given, apart from "already failed" as a download begins. So are the reasons that
  come with `if_write_fails`, a report or a download, apart from whether a download is ready.
- That the CRC catches decayed bits and rubbish in the journal, that a weakly written record doesn't
  replace a later one, and that a sector is filled before the other is erased.
- That journals from before images were remembered still open, on one that the library wrote then.
- Whole lives. [lives.tests](src/lives.tests) moves three images between the slots by download, cable
  and decay, and counts the real starts. It also offers six releases in any order, and checks
  just which are refused.
- The C caller. [bootloader_test.c](hosts/c/bootloader_test.c) gives it firmware that doesn't fit its
  slot, and records that don't read back, and checks that each update logs how it ended. The library
  doesn't know a slot's size, so only C checks that.
- Whole updates. [power_cuts.c](hosts/c/power_cuts.c) takes seventeen stories, and cuts every erase and
  write in five ways, and then every one of each recovery. It adds storms of 60 cuts, and a journal
  that stops taking writes. It judges by what really happened, and not by the journal.

Nothing has run on real flash.
