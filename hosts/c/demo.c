// Takes a simulated pump through four updates, and prints what a technician would read.
#include <stdio.h>

#include "simulator.h"

int main(void) {
  Version running;
  sim_prints = true;

  puts("A new pump is switched on.");
  sim_new_pump();
  world.tells_causes = true;
  sim_run(NO_CUT, &running);

  puts("\nv2 is published, and the power fails twice.");
  world.published = V2;
  sim_run((Cut){.write = 10, .tear = FIRST_HALF}, &running);
  sim_run((Cut){.write = 1, .tear = RANDOM_BITS}, &running);
  sim_run(NO_CUT, &running);

  puts("\nThe next release crashes before it can report.");
  world.published = CRASHES;
  sim_run(NO_CUT, &running);

  puts("\nv3 is published, and is damaged on its way.");
  world.published = V3;
  world.garbles_next_fetch = true;
  sim_run(NO_CUT, &running);

  puts("\nThe next release passes its trial, and then crashes at every start.");
  world.published = RELAPSES;
  sim_run(NO_CUT, &running);

  return running == V3 ? 0 : 1;
}
