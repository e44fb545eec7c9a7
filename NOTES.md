# Notes

## Open questions
None.

## Rules that must always hold
1. The pump never starts a damaged image.
2. The only proven firmware is never offered to be overwritten, even for a repair.
3. New firmware that keeps failing is abandoned, even if it never reports anything, and isn't started
   again from either slot. Firmware that the pump remembers as failed is never started, except from a
   slot where it's proven.
4. A power cut during any write loses nothing that was known before it, including the remembered images.
5. As long as one slot holds intact, proven firmware, the pump has something to start.
6. Firmware only counts as proven once that very image was started and reported healthy.

## Other rules
- Abandoned firmware isn't started, even when nothing else is left. The library then names no slot,
  and the bootloader has to fetch new firmware or wait for a technician.
- A restart whose cause the library isn't told uses up a try, even if it was a power cut. So five cuts
  in a row, each before the health report, abandon firmware that may have been good.
- An image that's proven in one slot still starts there after its copy fails in the other.
- An unhealthy report abandons firmware on trial at once. One about proven firmware is refused.
- Proven firmware stays proven, however often it crashes later.
- An image's five tries are shared between the slots. Its proof isn't, so a copy in the other slot has
  a trial of its own.
- Of two usable slots, the one that last got an image starts.
- An intact image that the journal doesn't know is only started if nothing known is usable, and then
  on trial. If the journal is lost, both images are unknown, and A is tried first.
- Until some intact firmware is proven, a download only goes over an image that's damaged or has
  failed.
- An image has failed if it's abandoned or out of tries. Besides one image for each slot, the pump
  remembers the last two failed images that it would otherwise have forgotten, and a third pushes out
  the oldest. An image that's recorded as proven in the other slot isn't added, even if that slot is
  damaged.
- A remembered image is abandoned in every way: its download is refused, it isn't started if it arrives
  by cable, and a slot that holds it can be spared. To retry a release, publish it with a new id.
- A remembered image that's pushed out while it's intact in a slot stays abandoned, by rule 3. It
  becomes that slot's image, and the one that was recorded there is remembered if it had failed.
- Firmware whose copy has failed can be downloaded into the slot where it's proven, if that slot isn't
  running and can be spared. It goes there whichever slot would otherwise be offered, resumes as
  usual, and keeps its proof. In any other case, failed firmware is refused as already failed.
- An image that's downloaded again keeps its count of tries, and in its own slot its proof too.
- A download resumes only for the same slot, id and size. If it fails its check, it starts again.
- A boot only reports the newer firmware's failure while that image is intact in its slot and no
  download into it is waiting to be finished.
- When finishing a download would be refused because its firmware has failed, a boot gives the reason
  that it would give with no download. The download stays on record until another replaces it.
- The C caller refuses firmware that's larger than a slot, logs one line that says so, and writes nothing.
- If the newest record decays, the one before it counts.
- After about four billion records the journal takes no more, and only proven firmware starts.
