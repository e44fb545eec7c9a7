# Reviews
The owner has decided the gaps below. Gaps 8 and 9 are now rules for the caller. These are mended: a
cancel that leaves nothing to start, or only unstable firmware (2), a download over the newer proven
firmware (12), and the last two sentences in 13. The rest stay as limits, and README.md and NOTES.md say
what holds today.

## 2027-01-06, at 2d5bc6a
**No bug was found.**

### What was tried
All of it ran from C, against the built library and the sample bootloader, on a board of my own.
- 20,000 random lives of 300 steps: boots with every cause, reports, downloads, cancels, decay and
  cables, with torn writes and erases, garbled fetches and a journal that takes no writes. The ids
  included 0 and 2^64 - 1. No damaged image started, no proof was lost or made up, and no image that
  stayed in a slot had over 25 starts on trial, or one after an unhealthy report. No call took the
  running slot or the only proven firmware, and no cancel erased another release.
- Journals of every size under 1,000 bytes at an odd address, 200,000 journals of rubbish, and every
  flip of one or two bits in one record.
- Sectors of 64 bytes, 192 bytes, 4 KB and 128 KB, filled until they wrapped, with a download of
  2^32 - 1 bytes. It always resumed at the right byte, and a call on the largest took 0.7 ms.
- Firmware of 0 bytes and of more than a slot, and the commands under "Try it" in README.md.
- The cases below, by hand.

### For the owner to decide
Each follows a ticket or a stated limit, but could hurt a pump. The worst is first. Each begins with v1
proven and running in A.

1. **A cancelled release can start at the very next boot, ahead of proven firmware.** v2 starts twice
   in B with no report, B is damaged, and A starts. All of v2 arrives again. It's cancelled, and the
   power fails between the record and the erase. The next boot starts v2 on trial, a second cancel is
   refused, and v2 can become proven. If it was proven in B before, it starts as proven. README.md
   only warned of a trial as an unknown image. Should the journal record that an erase is owed?
2. **A cancel can leave nothing to start, or no fallback.** v2 is ready, and its download is begun
   again. A is damaged, and the bootloader cancels v2. B is erased, and the next boot names no slot.
   Or v2 is proven and running in B, and a download of v1 is begun and cancelled with no byte written.
   That erases the intact, proven v1, so after three crashes v2 still starts. NOTES.md's second
   question asks about the first case. Should a cancel erase an image that was whole before it began?
3. **A pulled release can be out of a cancel's reach.** Once v2 is ready, its cancel is refused and it
   starts. Or all of v2 arrives, and a download of v3 begins with no byte written. Cancelling v2 is
   refused, and cancelling v3 erases nothing. v2 then starts at v1's third crash. A cancelled release
   that's the only proven firmware also starts, as NOTES.md's first question says.
4. **Bad firmware that was once proven can start for ever beside good firmware.** v2 is proven in B,
   and the journal stops taking writes. Each of five crashes starts B again. So does each of five power
   losses with a sound journal, which is how firmware that drags the supply down would look.
5. **One stuck bit stops every update and cancel.** Bit 1 of the second journal sector's first byte
   stays at 1. Once the first sector is full, each of them logs that the journal can't be written, and
   every boot says that a download is unfinished.
6. **Bad releases can go round for ever.** The bootloader fetches v2 and v3 in turn, each after the
   other's fourth start. In eight rounds v2 starts 32 times with no report, and isn't abandoned.
   README.md gives that limit, but rule 3 of NOTES.md promises 25 without it. Two unstable releases
   also go round, and so do four that report unhealthy.
7. **Abandoned firmware isn't a last resort.** A is damaged during v2's trial, and v2 never reports.
   The sixth boot names no slot, and v2 can't be fetched again. The owner has already chosen this.

## 2027-01-07, at b3988ab
**No bug was found.** This review looked where the one above didn't, and its seven gaps still stand.

### What was tried
All of it ran from C, against the built library. The cases below also used the sample bootloader.
- Every state that boots, reports, downloads, cancels, cables and decay can reach, with one try given
  back at most, and leaving aside a download's progress and why a remembered image failed. That's
  778,421 states, apart from renamed images and swapped slots. From each stopped pump, a good release
  was proven within 12 boots, and repeated crashes stopped writing to the journal. Running firmware
  could always end its trial, a second healthy report or a second begin changed nothing, and swapping
  A and B swapped each boot's answer.
- 12,000 journals that four earlier versions of the library wrote in random lives with power cuts.
  Today's library started the same slot as the version that wrote each, and kept the same standings.
- The last 14 sequence numbers, running out at each step of a download and its trial.
- A read-only journal between unmapped pages, rubbish in the unused parts of the arguments, and four
  threads at once, which all gave the same answers. A null journal of no bytes is refused.
- Linking with no C library, and the header as C99 and as C++. A caller and the library took 1,280
  bytes of stack together, and the library's code is 30 KB, which both fit README.md.
- Resuming from the middle of an erase page. The download was called damaged, and the next one worked.

### For the owner to decide
None breaks a ticket or a stated rule, but each could hurt a pump or mislead a technician. The worst is
first. Each begins with v1 proven and running in A.

8. **An older library silently misreads today's journal.** That matters if the bootloader and each
   firmware link their own copies, which README.md doesn't rule out. v2 has the library from before
   boots were told a cause (90f6660), and the bootloader has today's. All five of v2's healthy reports
   are refused as not on trial, and it's abandoned. If v1 has that library instead, it fetches an
   unstable v2 again, and the next boot starts v2 as proven. Under a bootloader from before images were
   remembered (af6a3d7), v2 and v3 fail in turn, and v2 is accepted again. Must a pump have one version?
9. **Nothing says when the bootloader may download or cancel.** A boot chooses v2 in B. Before the
   jump, the bootloader begins v3, or cancels a repeated download of v2, with no running slot as the
   header says. B is overwritten or erased, so the jump would be to a damaged image. The other order
   can hurt too. v2 is proven in B and crashes a third time, and the bootloader fetches v3 before it
   tells the boot of that crash. v3 overwrites v1, and if it fails, only the unstable v2 is left.
   Should README.md say to choose first, and to restart after any download or cancel?
10. **Firmware that has crashed twice can overwrite firmware that never has.** v2 is proven in B, and
    crashes twice. It begins to fetch v3 over v1, and crashes again partway. The boot starts v2, and
    says that there's nothing better. Should a download wait for a steady report after a crash?
11. **One decayed bit can stop a working pump.** A proof stays the newest record for as long as nothing
    else happens. v2 is proven on its last try, runs steadily, and A is damaged. One bit of that record
    flips, and the next boot is told "other". It names no slot, and v2 is refused as already failed.
    Likewise, one bit in the record of an unhealthy report lets that firmware start again. README.md
    gives both limits. Should a proof or an abandonment be written twice?
12. **A pump can go back a release.** v2 is ready, its download is begun again and left, and v2 becomes
    proven. The bootloader's download of v3 then overwrites v2 and not v1, so v1 starts if v3 fails. Or
    v2 is proven and the journal is lost. v1 is tried and proven, and later boots only say that it's
    proven.
13. **Three sentences can mislead.** A technician puts v2 into B by cable. It doesn't start, and each
    boot only says "The firmware is proven". At v1's third crash v2 does start, with "No known firmware
    is usable", and nothing says that v1 keeps crashing. And if an unstable v2 is damaged and fetched
    again, the log says "Restart the pump to start it", but the restart starts v1.
