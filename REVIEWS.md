# Reviews

## 2027-01-06, at 2d5bc6a
**No bug was found.**

### What was tried
All of it ran from C, against the built library and the sample bootloader, on a board of my own.
- 20,000 random lives of 300 steps: boots with every cause, reports, downloads, cancels, decay and
  cables, with torn writes and erases, garbled fetches and a journal that takes no writes. The ids
  included 0 and 2^64 - 1. No damaged image started, no proof was lost or made up, and no image that
  stayed in a slot had over 25 starts on trial, or one after an unhealthy report. No call took the
  running slot or the only proven firmware, and no cancel erased another release.
- Journals of every size under 1,000 bytes at an odd address, 200,000 journals of rubbish, and every
  flip of one or two bits in one record.
- Sectors of 64 bytes, 192 bytes, 4 KB and 128 KB, filled until they wrapped, with a download of
  2^32 - 1 bytes. It always resumed at the right byte, and a call on the largest took 0.7 ms.
- Firmware of 0 bytes and of more than a slot, and the commands under "Try it" in README.md.
- The cases below, by hand.

### For the owner to decide
Each follows a ticket or a stated limit, but could hurt a pump. The worst is first. Each begins with v1
proven and running in A.

1. **A cancelled release can start at the very next boot, ahead of proven firmware.** v2 starts twice
   in B with no report, B is damaged, and A starts. All of v2 arrives again. It's cancelled, and the
   power fails between the record and the erase. The next boot starts v2 on trial, a second cancel is
   refused, and v2 can become proven. If it was proven in B before, it starts as proven. README.md
   only warned of a trial as an unknown image. Should the journal record that an erase is owed?
2. **A cancel can leave nothing to start, or no fallback.** v2 is ready, and its download is begun
   again. A is damaged, and the bootloader cancels v2. B is erased, and the next boot names no slot.
   Or v2 is proven and running in B, and a download of v1 is begun and cancelled with no byte written.
   That erases the intact, proven v1, so after three crashes v2 still starts. NOTES.md's second
   question asks about the first case. Should a cancel erase an image that was whole before it began?
3. **A pulled release can be out of a cancel's reach.** Once v2 is ready, its cancel is refused and it
   starts. Or all of v2 arrives, and a download of v3 begins with no byte written. Cancelling v2 is
   refused, and cancelling v3 erases nothing. v2 then starts at v1's third crash. A cancelled release
   that's the only proven firmware also starts, as NOTES.md's first question says.
4. **Bad firmware that was once proven can start for ever beside good firmware.** v2 is proven in B,
   and the journal stops taking writes. Each of five crashes starts B again. So does each of five power
   losses with a sound journal, which is how firmware that drags the supply down would look.
5. **One stuck bit stops every update and cancel.** Bit 1 of the second journal sector's first byte
   stays at 1. Once the first sector is full, each of them logs that the journal can't be written, and
   every boot says that a download is unfinished.
6. **Bad releases can go round for ever.** The bootloader fetches v2 and v3 in turn, each after the
   other's fourth start. In eight rounds v2 starts 32 times with no report, and isn't abandoned.
   README.md gives that limit, but rule 3 of NOTES.md promises 25 without it. Two unstable releases
   also go round, and so do four that report unhealthy.
7. **Abandoned firmware isn't a last resort.** A is damaged during v2's trial, and v2 never reports.
   The sixth boot names no slot, and v2 can't be fetched again. The owner has already chosen this.
