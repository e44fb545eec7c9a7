A new pump is switched on.
  The pump boots.
    No known firmware is usable, so an image with no history is on trial.
  Slot A starts, with v1.
    The new firmware reported that it's healthy, and is now proven.
    The firmware is running steadily, so its crashes are cleared.

v2 is published, and the power fails twice.
  The pump boots.
    The firmware is proven.
  Slot A starts, with v1.
    The firmware is proven.
    The download starts from its beginning.
    The download's progress is noted.
    The download's progress is noted.
* The power fails while a slot is written.
  The pump boots.
    The firmware is proven, and a download is unfinished.
  Slot A starts, with v1.
    The firmware is proven.
* The power fails while the journal is written.
  The pump boots.
    The firmware is proven, and a download is unfinished.
  Slot A starts, with v1.
    The firmware is proven.
    The download carries on from where it stopped.
    The download's progress is noted.
    The download's progress is noted.
    The download is intact. Restart the pump to start it.
  The pump boots.
    New firmware is on trial.
  Slot B starts, with v2.
    The new firmware reported that it's healthy, and is now proven.
    The firmware is running steadily, so its crashes are cleared.

The next release crashes before it can report.
  The pump boots.
    The firmware is proven.
  Slot B starts, with v2.
    The firmware is proven.
    The download starts from its beginning.
    The download's progress is noted.
    The download's progress is noted.
    The download's progress is noted.
    The download's progress is noted.
    The download is intact. Restart the pump to start it.
  The pump boots.
    New firmware is on trial.
  Slot A starts, with firmware that crashes.
  The pump boots.
    New firmware is on trial.
  Slot A starts, with firmware that crashes.
  The pump boots.
    New firmware is on trial.
  Slot A starts, with firmware that crashes.
  The pump boots.
    New firmware is on trial.
  Slot A starts, with firmware that crashes.
  The pump boots.
    New firmware is on its last try.
  Slot A starts, with firmware that crashes.
  The pump boots.
    The newer firmware used up its tries without a report, and was abandoned.
  Slot B starts, with v2.
    The firmware is proven.
    That firmware has already failed its trial on this pump.
    The firmware is running steadily, so its crashes are cleared.

v3 is published, and is damaged on its way.
  The pump boots.
    The newer firmware used up its tries without a report, and was abandoned.
  Slot B starts, with v2.
    The firmware is proven.
    The download starts from its beginning.
    The download's progress is noted.
    The download's progress is noted.
    The download's progress is noted.
    The download's progress is noted.
    The download is damaged or is the wrong image, and has to start again.
    The download starts from its beginning.
    The download's progress is noted.
    The download's progress is noted.
    The download's progress is noted.
    The download's progress is noted.
    The download is intact. Restart the pump to start it.
  The pump boots.
    New firmware is on trial.
  Slot A starts, with v3.
    The new firmware reported that it's healthy, and is now proven.
    The firmware is running steadily, so its crashes are cleared.

The next release passes its trial, and then crashes at every start.
  The pump boots.
    The firmware is proven.
  Slot A starts, with v3.
    The firmware is proven.
    The download starts from its beginning.
    The download's progress is noted.
    The download's progress is noted.
    The download's progress is noted.
    The download's progress is noted.
    The download is intact. Restart the pump to start it.
  The pump boots.
    New firmware is on trial.
  Slot B starts, with firmware that crashes after its report.
    The new firmware reported that it's healthy, and is now proven.
  The pump boots.
    The firmware is proven.
  Slot B starts, with firmware that crashes after its report.
    The firmware is proven.
  The pump boots.
    The firmware is proven.
  Slot B starts, with firmware that crashes after its report.
    The firmware is proven.
  The pump boots.
    The newer firmware keeps crashing, so the older one is in use.
  Slot A starts, with v3.
    The firmware is proven.
    That firmware is already on this pump, and is unstable.
    The firmware is running steadily, so its crashes are cleared.
