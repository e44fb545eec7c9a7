# Notes

## Rules that must always hold
1. The pump never starts a damaged image.
2. Neither a download nor a cancel takes the slot that's given as running. Nor does either take the
   last firmware that could start, the only proven firmware, or the only proven firmware that isn't
   unstable. That holds for a repair too, and however often the firmware crashes.
3. New firmware that stays in a slot and never reports healthy is abandoned after 25 starts at most,
   whatever causes the boots are told, and isn't started again from either slot. Its counts can start
   again once it has gone from both. Firmware that the pump remembers as failed is never started,
   except from a slot where it's proven.
4. A power cut during any write loses nothing that was known before it, including the remembered images
   and every recorded count. No try is given back twice, and a download whose cancel is cut is either
   gone or resumes where it was.
5. As long as one slot holds intact, proven firmware, the pump has something to start, however often
   that firmware crashes.
6. Firmware only counts as proven once that very image was started and reported healthy.
7. A cancel changes nothing that the journal knows, except the download.
8. A boot never calls a download unfinished when its firmware would be refused as failed or unstable.

## Other rules
- Abandoned firmware isn't started, even when nothing else is left. The library then names no slot,
  and the bootloader has to fetch new firmware or wait for a technician.
- Each boot is told a cause: a power loss, a crash in a slot, or "other", which neither gives back a
  try nor counts a crash.
- A power loss gives back the try of the last recorded boot, if that firmware hasn't reported since,
  even a last try or one in a slot that's now damaged. No earlier try comes back, and nothing abandoned.
  A report that's refused, or is about another image, doesn't count as its report. An image that's
  remembered because it was replaced during its last try is abandoned, so that try doesn't come back.
- A try goes back to its image, and never to one that has taken its slot. An image gets twenty back at
  most, and that count is shared and kept as its tries are.
- An image that's proven in one slot still starts there after its copy fails in the other.
- An unhealthy report abandons firmware on trial at once. One about proven firmware is refused.
- A crash counts against the named slot's firmware if it's intact and proven there, and otherwise acts
  as "other". From its third, it's unstable in that slot. It's still proven, hasn't failed, and isn't
  remembered once it's replaced.
- Only a steady report clears crashes, and only in the slot that it names. It's refused unless that
  image is proven there, and gives the same reason whether or not it had any to clear. Neither another
  image nor a copy in the other slot inherits them.
- An image's five tries are shared between the slots. Its proof isn't, so a copy in the other slot has
  a trial of its own.
- Proven firmware and firmware on trial start first, then an intact image that the journal doesn't
  know, and last unstable firmware. Of two equals, the slot that last got an image starts. If the
  record can't be written, that order holds among proven firmware, counting this boot's crash, and the
  reason is that the journal can't be written.
- An unknown image starts on trial. If the journal is lost, both are unknown, and A is tried first.
- An unknown image's first boot says that the proven firmware keeps crashing if the other slot is intact
  and unstable, and otherwise that no known firmware is usable.
- A boot of unstable firmware says that it keeps crashing and there's nothing better. A boot of other
  proven firmware says that the newer firmware keeps crashing, while that's intact and unstable. Both
  come before "a download is unfinished".
- Until some intact firmware is proven, a download only goes over an image that's damaged or has
  failed. Unstable firmware counts as proven for that.
- Intact, proven firmware that isn't unstable can only be spared for a download if the other slot has
  such firmware too.
- If no slot is running, and both hold intact, proven firmware that could be spared, a download goes
  over the older. The unfinished download itself, with the same id and size, keeps its slot.
- Firmware that's intact and unstable in either slot is refused as unstable when its download begins
  or resumes, unless it's refused as already failed. Finishing its download isn't refused.
- An image has failed if it's abandoned or out of tries. Besides one image for each slot, the pump
  remembers the last two failed images that it would otherwise have forgotten, and a third pushes out
  the oldest. An image that's recorded as proven in the other slot isn't added, even if that slot is
  damaged.
- A remembered image is abandoned in every way: its download is refused, it isn't started if it arrives
  by cable, and a slot that holds it can be spared. To retry a release, publish it with a new id.
- A remembered image that's pushed out while it's intact in a slot stays abandoned, by rule 3. It
  becomes that slot's image, and the one that was recorded there is remembered if it had failed.
- Firmware whose copy has failed can be downloaded into the slot where it's proven, if that slot isn't
  running and can be spared. It goes there whichever slot would otherwise be offered, resumes as
  usual, and keeps its proof. In any other case, failed firmware is refused as already failed.
- An image that's downloaded again keeps its counts of tries, and in its own slot its proof and its
  crashes too.
- A download that finishes intact, and whose firmware is unstable in that slot, is called a last resort.
  Only its reason differs from a ready one's, and the C caller returns it as ready.
- A download resumes only for the same slot, id and size. If it fails its check, it starts again.
- A boot only reports the newer firmware's failure while that image is intact in its slot and no
  download into it is waiting to be finished.
- While resuming a download would be refused as failed or unstable, a boot gives the reason that it
  would give with no download. The download stays on record until it's cancelled or replaced.
- A cancel that can't be recorded erases nothing, logs why, and leaves the download as it was.
- The C caller refuses firmware that's larger than a slot, logs one line that says so, and writes nothing.
- If the newest record decays, the one before it counts.
- After about four billion records the journal takes no more, and only proven firmware starts.
