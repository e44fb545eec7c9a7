# Notes

## Open questions
- **Should abandoned firmware be started when nothing else is left?** The spec says that it has to be
  abandoned, with no exception, so it isn't. If the other slot is damaged or empty, the library names
  no slot, and the bootloader has to fetch new firmware or wait for a technician.
- **Should a power cut during a trial count as a failed try?** It looks the same as a crash, so it
  counts. Five cuts in a row, each before the health report, abandon firmware that may have been good.
  If it was the only image, the pump stops, and refuses that release until one with a new id is
  published. Letting a pump with nothing to start fetch it again would bend rule 3.
- **What if an image is proven in one slot, and a copy of it fails in the other?** Rules 3 and 5 pull
  apart there. The proven one still starts, since it isn't new firmware and may be all that the pump
  has. Only the copy is abandoned. But the image can't be downloaded again, even to repair the proven
  one.
- **How many abandoned images should be remembered?** One for each slot is. So a server that offers
  two bad releases in turn gets five more starts of each, every time. A record has room for two more
  ids, which would only raise that to four releases.
- **Should the pump work around worn flash?** The spec only names power cuts, so it doesn't. A stuck
  bit where a journal sector's first record goes stops every update for good. A pump with nothing to
  start keeps downloading into the older slot even if that always fails, and never tries the other.
  Both could be mended by recording the failure and moving on.
- **Can a record that reads back fade later?** It's taken to be rare. If a proof that was earned on
  the last try fades, that firmware is abandoned. If a half-written record reads back, cuts spoil the
  rest of its sector and the next write, and it then fades, the whole journal is lost. That takes two
  cuts in a row with sectors of 64 bytes, and 65 with 4 KB. Writing each record twice would help
  with the first, and a mark that's written after each record with the second.
- **Should an intact download with the wrong id ever start?** It's rejected, but stays in its slot as
  an unknown image, and gets a trial if nothing known is usable. C could erase it instead.

## Rules that must always hold
1. The pump never starts a damaged image.
2. The only proven firmware is never offered to be overwritten.
3. New firmware that keeps failing is abandoned, even if it never reports anything, and isn't started
   again from either slot.
4. A power cut during a journal write loses nothing that was known before it.
5. As long as one slot holds intact, proven firmware, the pump has something to start.
6. Firmware only counts as proven once that very image was started and reported healthy.

## Other rules
- An unhealthy report abandons firmware on trial at once. One about proven firmware is refused.
- Proven firmware stays proven, however often it crashes later.
- An image's five tries are shared between the slots. Its proof isn't, so a copy in the other slot has
  a trial of its own.
- Of two usable slots, the one that last got an image starts.
- An intact image that the journal doesn't know is only started if nothing known is usable, and then
  on trial. If the journal is lost, both images are unknown, and A is tried first.
- Until some intact firmware is proven, a download only goes over an image that's damaged or has
  failed.
- The journal remembers one image for each slot. Abandoned firmware can't be downloaded again until
  another image has been installed over each copy of it, so to retry a release, publish it with a new
  id.
- An image that's downloaded again keeps its count of tries, and in its own slot its proof too.
- A download resumes only for the same slot, id and size. If it fails its check, it starts again.
- A boot only reports the newer firmware's failure while that image is intact in its slot and no
  download into it is unfinished.
- If the newest record decays, the one before it counts.
- After about four billion records the journal takes no more, and only proven firmware starts.
