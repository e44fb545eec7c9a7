# Notes
README.md explains the terms, and gives most of the rules.

## Rules that must always hold
1. The pump never starts a damaged image.
2. Neither a download nor a cancel takes the slot that's given as running. Nor does either take the
   last firmware that could start, the only proven firmware, or the only proven firmware that isn't
   unstable. That holds for a repair too, and however often the firmware crashes.
3. New firmware that stays in a slot and never reports healthy is abandoned after 25 starts at most,
   whatever causes the boots are told, and isn't started again from either slot. Its counts can start
   again once it has gone from both. Firmware that the pump remembers as failed is never started,
   except from a slot where it's proven.
4. A power cut during any write loses nothing that was known before it, including the remembered images
   and every recorded count. No try is given back twice, and a download whose cancel is cut is either
   gone or resumes where it was.
5. As long as one slot holds intact, proven firmware, the pump has something to start, however often
   that firmware crashes.
6. Firmware only counts as proven once that very image was started and reported healthy.
7. A cancel changes nothing that the journal knows, except the download.
8. A boot never calls a download unfinished when its firmware would be refused as failed or unstable.

## Other rules
### Tries and reports
- A boot that's told "other" neither gives back a try nor counts a crash. A crash that doesn't count
  acts as "other".
- A power loss gives back even a last try, or one in a slot that's now damaged. A report that's refused,
  or is about another image, doesn't stop that. But an image that was replaced during its last try is
  remembered, so that try doesn't come back.
- A try goes back to its image, and never to one that has taken its slot. The count of those given back
  is shared and kept as its tries are.
- An unhealthy report about proven firmware is refused.
- A steady report gives the same reason whether or not it had any crashes to clear.

### Remembered images
- A failed image that's recorded as proven in the other slot isn't remembered, even if that slot is
  damaged.
- A remembered image that's pushed out while it's intact in a slot becomes that slot's image, and stays
  abandoned. The one that was recorded there is remembered if it had failed.
- To retry a release that has failed, publish it with a new id.

### A boot's reason
- If the record can't be written, the choice still counts this boot's crash, and the reason is that the
  journal can't be written.
- An unknown image's first boot says that no known firmware is usable, unless the other slot is intact
  and unstable.
- A boot of unstable firmware says that there's nothing better to start.
- A boot only reports the newer firmware's failure while that image is intact in its slot and no
  download into it is waiting to be finished.
- While resuming a download would be refused as failed or unstable, a boot gives the reason that it
  would give with no download. The download stays on record until it's cancelled or replaced.

### The C caller
- It returns a download that's only a last resort as ready.
- A cancel that can't be recorded erases nothing, logs why, and leaves the download as it was.
- It refuses firmware that's larger than a slot, logs one line that says so, and writes nothing.
