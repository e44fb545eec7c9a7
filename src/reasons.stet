// What the library tells a technician.

must not panic

// Why the library decided as it did. Callers rely on the numbers, so a new reason goes last.
pub table Reason     | text: Str {
  proven             | "The firmware is proven."
  trial              | "New firmware is on trial."
  last_try           | "New firmware is on its last try."
  unknown_image      | "No known firmware is usable, so an image with no history is on trial."
  newer_damaged      | "The newer firmware is damaged or was replaced, so the proven one is in use."
  newer_silent       | "The newer firmware used up its tries without a report, and was abandoned."
  newer_unhealthy    | "The newer firmware reported a fault, and was abandoned."
  journal_failed     | "The journal can't be written, so no update or trial is possible."
  all_damaged        | "Neither slot has an intact image. Install new firmware."
  only_abandoned     | "The only intact firmware failed its trial. Install new firmware."
  passed_trial       | "The new firmware reported that it's healthy, and is now proven."
  failed_trial       | "The new firmware reported a fault, and is abandoned. Restart the pump."
  download_started   | "The download starts from its beginning."
  download_resumed   | "The download carries on from where it stopped."
  progress_noted     | "The download's progress is noted."
  download_ready     | "The download is intact. Restart the pump to start it."
  download_damaged   | "The download is damaged or is the wrong image, and has to start again."
  download_paused    | "The firmware is proven, and a download is unfinished."
  newer_unstable     | "The newer firmware keeps crashing, so the older one is in use."
  only_unstable      | "The firmware keeps crashing, and there's nothing better to start."
  steady             | "The firmware is running steadily, so its crashes are cleared."
  download_cancelled | "The download is cancelled."
  proven_unstable    | "The proven firmware keeps crashing, so an image with no history is on trial."
  download_unstable  | "The download is intact, but that firmware keeps crashing, so it's a last resort."
}

// Why a call was refused. Nothing is to be written then, to the journal or to a slot.
pub table Refusal  | text: Str {
  bad_journal_size | "The journal has to be two equal sectors, each a multiple of 64 bytes."
  journal_worn_out | "The journal has run out of sequence numbers."
  not_on_trial     | "The report is about firmware that isn't running on trial."
  only_proven      | "The download would overwrite the only proven firmware."
  only_fallback    | "No firmware is proven, and the download would overwrite one that may work."
  image_abandoned  | "That firmware has already failed its trial on this pump."
  no_such_download | "That firmware isn't being downloaded."
  past_the_end     | "More bytes were reported than the firmware has."
  image_unstable   | "That firmware is already on this pump, and is unstable."
  not_proven       | "The steady report is about firmware that isn't proven in that slot."
}

// Returns a sentence in ASCII, which lasts as long as the program and has no zero byte after it.
export fn Reason.explain(self) -> Str {
  claim never allocates
  claim terminates

  @text
}

// Returns a sentence in ASCII, which lasts as long as the program and has no zero byte after it.
export fn Refusal.explain(self) -> Str {
  claim never allocates
  claim terminates

  @text
}
